// The effect that's being edited, with its history and its saved copy.
//
// While a slider, a clip or an arrow key is held, its changes go into a draft, which the page shows
// at once. Letting go commits the draft as one step to undo, and saves it.
import json
import storage
import extra/undo { History }
import widgets/toasts
import ../rules/effect { Effect, Workable, max_particles }
import ../rules/fitting { fitted }
import ../rules/samples { Sample }
import ./selection

// A save that no cut would fit counts as unreadable, so that its text is set aside and not erased.
fn read_save(text: Str) -> Effect? {
  effect = try json.try_decode<Effect>(text)
  if fitted(effect) is none { none } else { effect }
}

// Only `:unsent` outlasts a browser that's killed.
live saved = storage.slot<Effect>(
  "effect",
  Sample.victory.effect(),
  from_text: read_save,
  area: :unsent,
  on.outside_change: follow_another_tab(),
)

// Earlier versions of the page saved in `:local`, and what they left stands in until an edit.
live saved_earlier = storage.slot<Effect>("effect", Sample.victory.effect(), from_text: read_save)
live has_a_save = @saved.found is not none or @saved.is_unreadable
live newest_save = if @has_a_save { @saved.value } else { @saved_earlier.value }

pub var committed: Effect = fitted(@newest_save) else panic("read_save let it through")
var draft: Effect? = none
var history = History<Effect>.new(max_steps: 200)

// Anything else that touches the effect ends a drag, and the pointer's later moves are ignored.
pub var is_dragging = false

// The key whose repeats are going into the draft.
pub var held_key: Text? = none

pub live current: Effect = @draft else @committed
pub live can_undo = @history.can_undo() or @current != @committed
pub live can_redo = @history.can_redo()

pub fn adjust(make_change: fn(edit Effect)) { propose(@current, make_change) }

pub fn begin_drag() {
  commit()
  @is_dragging = true
}

// Each move starts again from before the drag, so going too far and coming back loses nothing.
pub fn drag(make_change: fn(edit Effect)) {
  if @is_dragging { propose(@committed, make_change) }
}

pub fn cancel_drag() {
  if @is_dragging { drop_draft() }
}

fn drop_draft() {
  @draft = none
  @is_dragging = false
}

// The changed effect becomes the draft, unless it would have too many particles.
fn propose(take effect: Effect, make_change: fn(edit Effect)) {
  make_change(edit effect)
  if Workable.of(effect) is none { return say_too_many() }
  @draft = effect
}

// This comes before each press or repeat of a key that steps a control. A press begins a new step.
pub fn hold_key(key: Str, is_repeat: Bool) {
  if not is_repeat or @held_key != key { commit() }
  @held_key = key
}

pub fn end_key_hold() {
  if @held_key is not none { commit() }
}

// A control calls this after a change that a key may have made, and may be about to repeat.
pub fn commit_unless_held() {
  if @held_key is none { commit() }
}

pub fn commit() {
  @is_dragging = false
  @held_key = none
  finished = @draft.take() else return
  if finished == @committed { return }
  @history.record(replace(edit @committed, finished))
  @saved.set(@committed)
}

// Makes a change as a step of its own.
pub fn change(make_change: fn(edit Effect)) {
  commit()
  adjust(make_change)
  commit()
}

pub fn undo() {
  commit()
  before = copy @committed
  if @history.undo(edit @committed) { arrive_from(before) }
}

pub fn redo() {
  commit()
  before = copy @committed
  if @history.redo(edit @committed) { arrive_from(before) }
}

fn arrive_from(before: Effect) {
  @saved.set(@committed)
  selection.follow(before, @committed)
}

// The history is cleared, or Undo here would erase the other tab's work. If the saved copy has been
// erased or damaged, this tab's may be the only one left, so it stays.
fn follow_another_tab() {
  theirs = @saved.found else return
  opened = fitted(theirs) else return
  selection.follow(@current, opened)
  @committed = opened
  drop_draft()
  @history.clear()
  say_if_trimmed(theirs)
}

// The artist may not be looking when an effect is opened, so this notice stays until it's closed.
pub fn say_if_trimmed(original: Effect) {
  if Workable.of(original) is not none { return }
  most = max_particles.with_commas()
  toasts.show(
    "“{original.title()}” had over {most} particles, so its clips were trimmed to fit.",
    kind: :warning,
    duration: 0s,
  )
}

// A slider that's held past what fits is refused many times, and one notice is enough.
action say_too_many() {
  skip if running

  most = max_particles.with_commas()
  toasts.show("That would make over {most} particles, which is too many to edit.", kind: :warning)
  await sleep(5s)
}

task report_on_the_save {
  say_if_trimmed(@newest_save)
  if @saved.is_unreadable or (not @has_a_save and @saved_earlier.is_unreadable) {
    toasts.show(
      "Your saved effect couldn't be read, so this is a sample.",
      kind: :error,
      duration: 0s,
    )
  }
}
