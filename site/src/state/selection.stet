// Which emitter, and which of its keyframes, is being worked on.
import ../rules/effect { Emitter, EmitterId }
import ./editor

var chosen: EmitterId? = none
var chosen_key: Int? = none

// If the chosen emitter has gone, the first one stands in for it.
pub live emitter: Emitter? =
  editor.current.emitters.first_where(it => it.id == @chosen) else editor.current.emitters.first()

pub live id: EmitterId? = @emitter?.id
pub live key_position: Int? = if @id == @chosen { @chosen_key } else { none }

pub fn choose(emitter_id: EmitterId, key: Int? = none) {
  @chosen = emitter_id
  @chosen_key = key
}

pub fn clear() {
  @chosen = none
  @chosen_key = none
}

// Changes the selected emitter in the draft.
pub fn adjust(make_change: fn(edit Emitter)) {
  wanted = @id else return
  editor.adjust(effect => if edit effect.emitter(wanted) is some(found) { make_change(edit found) })
}

// Changes the selected emitter, as a step of its own.
pub fn change(make_change: fn(edit Emitter)) {
  editor.commit()
  adjust(make_change)
  editor.commit()
}
