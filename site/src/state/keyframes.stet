// Adds and removes the selected emitter's keyframes.
import widgets/toasts
import ../rules/clip { max_keys }
import ./selection

// The new keyframe is selected. A frame that's outside the clip means the nearer end of it.
pub fn add(frame: Int) {
  emitter = copy (selection.emitter else return)
  var clip = copy emitter.clip
  position = clip.add_key(frame.clamp(clip.start, clip.end))
    else return toasts.show("A clip can have up to {max_keys} keyframes.", kind: :warning)

  selection.change(it => it.clip = copy clip)
  if selection.emitter?.clip == clip { selection.choose(emitter.id, key: position) }
}

pub fn remove(position: Int) {
  emitter = copy (selection.emitter else return)
  if emitter.clip.keys.size == 1 { return toasts.show("A clip needs at least one keyframe.") }
  selection.change(it => it.clip.remove_key(position))
  selection.choose(emitter.id)
}

pub fn remove_selected() {
  if selection.key_position is some(position) { remove(position) }
}
