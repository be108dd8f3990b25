// The effect as its last finished step left it, with the steps to undo and the copy that's saved.
// editor.stet decides when a step is finished.
import json
import storage
import extra/undo { History }
import widgets/toasts
import ../rules/effect { Effect, Workable, max_particles }
import ../rules/fitting { fitted }
import ../rules/samples { Sample }
import ./editor
import ./selection

// A save that no cut would fit counts as unreadable, so that its text is set aside and not erased.
fn read_save(text: Str) -> Effect? {
  effect = try json.try_decode<Effect>(text)
  if fitted(effect) is none { none } else { effect }
}

// Only `:unsent` outlasts a browser that's killed.
live saved = storage.slot<Effect>(
  "effect",
  Sample.victory.effect(),
  from_text: read_save,
  area: :unsent,
  on.outside_change: follow_another_tab(),
)

// Earlier versions of the page saved in `:local`, and what they left stands in until an edit.
live saved_earlier = storage.slot<Effect>("effect", Sample.victory.effect(), from_text: read_save)
live has_a_save = @saved.found is not none or @saved.is_unreadable
live newest_save = if @has_a_save { @saved.value } else { @saved_earlier.value }

pub var committed: Effect = fitted(@newest_save) else panic("read_save let it through")
var steps = History<Effect>.new(max_steps: 200)

pub live can_undo = @steps.can_undo()
pub live can_redo = @steps.can_redo()

// A step that changes nothing isn't kept.
pub fn record(take finished: Effect) {
  if finished == @committed { return }
  @steps.record(replace(edit @committed, finished))
  @saved.set(@committed)
}

pub fn undo() {
  before = copy @committed
  if @steps.undo(edit @committed) { arrive_from(before) }
}

pub fn redo() {
  before = copy @committed
  if @steps.redo(edit @committed) { arrive_from(before) }
}

fn arrive_from(before: Effect) {
  @saved.set(@committed)
  selection.follow(before, @committed)
}

// The history is cleared, or Undo here would erase the other tab's work. If the saved copy has been
// erased or damaged, this tab's may be the only one left, so it stays.
fn follow_another_tab() {
  theirs = @saved.found else return
  opened = fitted(theirs) else return
  selection.follow(editor.current, opened)
  @committed = opened
  editor.drop_draft()
  @steps.clear()
  say_if_trimmed(theirs)
}

// The artist may not be looking when an effect is opened, so this notice stays until it's closed.
pub fn say_if_trimmed(original: Effect) {
  if Workable.of(original) is not none { return }
  most = max_particles.with_commas()
  toasts.show(
    "“{original.title()}” had over {most} particles, so its clips were trimmed to fit.",
    kind: :warning,
    duration: 0s,
  )
}

task report_on_the_save {
  say_if_trimmed(@newest_save)
  if @saved.is_unreadable or (not @has_a_save and @saved_earlier.is_unreadable) {
    toasts.show(
      "Your saved effect couldn't be read, so this is a sample.",
      kind: :error,
      duration: 0s,
    )
  }
}
