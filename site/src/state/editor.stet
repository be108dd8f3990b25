// The effect that's being edited.
//
// While a slider, a clip or an arrow key is held, its changes go into a draft, which the page shows
// at once. Letting go commits the draft as one step to undo, and saves it.
import widgets/toasts
import ../rules/effect { Effect, Workable, max_particles }
import ./history

var draft: Effect? = none

// Anything else that touches the effect ends a drag, and the pointer's later moves are ignored.
pub var is_dragging = false

// The key whose repeats are going into the draft.
pub var held_key: Text? = none

pub live current: Effect = @draft else history.committed
pub live can_undo = history.can_undo or @current != history.committed
pub live can_redo = history.can_redo

pub fn adjust(make_change: fn(edit Effect)) { propose(@current, make_change) }

pub fn begin_drag() {
  commit()
  @is_dragging = true
}

// Each move starts again from before the drag, so going too far and coming back loses nothing.
pub fn drag(make_change: fn(edit Effect)) {
  if @is_dragging { propose(history.committed, make_change) }
}

pub fn cancel_drag() {
  if @is_dragging { drop_draft() }
}

pub fn drop_draft() {
  @draft = none
  @is_dragging = false
}

// The changed effect becomes the draft, unless it would have too many particles.
fn propose(take effect: Effect, make_change: fn(edit Effect)) {
  make_change(edit effect)
  if Workable.of(effect) is none { return say_too_many() }
  @draft = effect
}

// This comes before each press or repeat of a key that steps a control. A press begins a new step.
pub fn hold_key(key: Str, is_repeat: Bool) {
  if not is_repeat or @held_key != key { commit() }
  @held_key = key
}

pub fn end_key_hold() {
  if @held_key is not none { commit() }
}

// A control calls this after a change that a key may have made, and may be about to repeat.
pub fn commit_unless_held() {
  if @held_key is none { commit() }
}

pub fn commit() {
  @is_dragging = false
  @held_key = none
  if @draft.take() is some(finished) { history.record(finished) }
}

// Makes a change as a step of its own.
pub fn change(make_change: fn(edit Effect)) {
  commit()
  adjust(make_change)
  commit()
}

pub fn undo() {
  commit()
  history.undo()
}

pub fn redo() {
  commit()
  history.redo()
}

// A slider that's held past what fits is refused many times, and one notice is enough.
action say_too_many() {
  skip if running

  most = max_particles.with_commas()
  toasts.show("That would make over {most} particles, which is too many to edit.", kind: :warning)
  await sleep(5s)
}
