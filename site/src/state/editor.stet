// The effect that's being edited, and when an edit becomes a step to undo.
//
// An edit goes into a draft, which the page shows at once. When its step ends, the draft is handed
// to history.stet, which saves it. Only this file ends a step, and a control edits in one of three
// ways:
//
// - `change` is for a button, a switch or a name. It's a whole step.
// - `adjust` is for a slider, a number, a list or an arrow key, which can pass through many values.
//   The control also `report`s what happens to it, and `ends_the_step` decides.
// - `drag` is `adjust` for a handle that follows a pointer, and can be canceled.
//
// `change`, `begin_drag`, `undo` and `redo` each first end any step that's under way.
import browser
import widgets/toasts
import ../rules/effect { Effect, Workable, max_particles }
import ./history

var draft: Effect? = none

// Anything else that touches the effect ends a drag, and the pointer's later moves are ignored.
var is_dragging = false

// The key whose repeats are going into the draft.
var pressed_key: Text? = none

pub live current: Effect = @draft else history.committed
pub live can_undo = history.can_undo or @current != history.committed
pub live can_redo = history.can_redo

// Controls report the first two, and `watch_the_window` reports the rest.
pub type Report =
  | value_chosen
  | pointer_gone
  | key_down(key: Text, is_repeat: Bool)
  | key_up(key: Text)
  | focus_lost
  | page_left

fn ends_the_step(what: Report) -> Bool {
  match what {
    // A browser's own controls call each repeat of a key a finished change.
    :value_chosen => @pressed_key is none
    :pointer_gone | :page_left => true

    // A key's step runs from its press until it's let go, or is cut short.
    :key_down(key, is_repeat) => not is_repeat or @pressed_key != key
    :key_up(key) => @pressed_key == key
    :focus_lost => @pressed_key is not none
  }
}

pub fn report(what: Report) {
  if ends_the_step(what) { end_step() }
  if what is :key_down(key, _) { @pressed_key = key }
}

fn end_step() {
  @is_dragging = false
  @pressed_key = none
  if @draft.take() is some(finished) { history.record(finished) }
}

pub fn change(make_change: fn(edit Effect)) {
  end_step()
  adjust(make_change)
  end_step()
}

pub fn adjust(make_change: fn(edit Effect)) { propose(@current, make_change) }

pub fn begin_drag() {
  end_step()
  @is_dragging = true
}

// Each move starts again from before the drag, so going too far and coming back loses nothing.
pub fn drag(make_change: fn(edit Effect)) {
  if @is_dragging { propose(history.committed, make_change) }
}

pub fn cancel_drag() {
  if @is_dragging { drop_draft() }
}

pub fn drop_draft() {
  @draft = none
  @is_dragging = false
}

pub fn undo() {
  end_step()
  history.undo()
}

pub fn redo() {
  end_step()
  history.redo()
}

// The changed effect becomes the draft, unless it would have too many particles.
fn propose(take effect: Effect, make_change: fn(edit Effect)) {
  make_change(edit effect)
  if Workable.of(effect) is none { return say_too_many() }
  @draft = effect
}

// A slider that's held past what fits is refused many times, and one notice is enough.
action say_too_many() {
  skip if running

  most = max_particles.with_commas()
  toasts.show("That would make over {most} particles, which is too many to edit.", kind: :warning)
  await sleep(5s)
}

// With `capture`, an event is heard on its way down, before any control acts on it.
task watch_the_window {
  // A Mac never reports that a key was let go while Command is down.
  window.on_keydown(
    event => if steps_a_control(event.key) and not event.meta_key {
      report(:key_down(event.key, event.repeat))
    },
    capture: true,
  )

  window.on_keyup(event => report(:key_up(event.key)), capture: true)

  // This hears both a control and the window lose the focus.
  window.on_blur(_ => report(:focus_lost), capture: true)
  document.on_visibilitychange(_ => report(:focus_lost))

  // None of the events below takes the focus, yet each can take away the field that has it.
  window.on_pointerdown(
    event => if event.target?.as<Element>()?.closest("button, [role=slider]") is not none {
      finish_typing()
    },
    capture: true,
  )

  window.on_drop(_ => finish_typing(), capture: true)
  window.on_pagehide(_ => {
    finish_typing()
    report(:page_left)
  })
}

fn steps_a_control(key: Str) -> Bool { key.starts_with("Arrow") or key is "PageUp" | "PageDown" }

// A field only reports what was typed in it when it loses the focus.
fn finish_typing() {
  if document.active_element?.as<HTMLInputElement>() is some(field) { field.blur() }
}
