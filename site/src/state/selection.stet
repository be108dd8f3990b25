// Which emitter is being worked on, and which of its keyframes and tabs of settings.
import browser
import ../rules/effect { Effect, Emitter, EmitterId }
import ./editor

pub table Topic | label: Str {
  timing        | "Timing"
  source        | "Source"
  particle      | "Particle"
  bursts        | "Bursts"
}

pub var topic = Topic.timing
var chosen: EmitterId? = none
var chosen_key: Int? = none

// If the chosen emitter has gone, the first one stands in for it.
pub live emitter: Emitter? =
  editor.current.emitters.first_where(it => it.id == @chosen) else editor.current.emitters.first()

pub live id: EmitterId? = @emitter?.id
pub live key_position: Int? = if @id == @chosen { @chosen_key } else { none }

pub fn choose(emitter_id: EmitterId, key: Int? = none) {
  @chosen = emitter_id
  @chosen_key = key
}

pub fn choose_topic(wanted: Topic) { @topic = wanted }

pub fn clear() {
  @chosen = none
  @chosen_key = none
}

// Another version has taken the effect's place, so the chosen keyframe may have moved in its list.
pub fn follow(before: Effect, after: Effect) {
  was_at = @chosen_key
  @chosen_key = find_chosen_key(before, after)

  // The focus stays on a place in the list, and would select whichever keyframe is there now.
  focused = document.active_element?.as<HTMLElement>() else return
  is_still_on_it = @chosen_key == was_at and focused.matches(".chosen")
  if focused.matches(".keyframe") and not is_still_on_it { focused.blur() }
}

fn find_chosen_key(before: Effect, after: Effect) -> Int? {
  (was, now) = (try before.emitter(try @chosen), try after.emitter(try @chosen))

  // Every effect uses the same few ids, so this may be another's emitter.
  if now.name != was.name or now.seed != was.seed { return none }
  now.clip.find_key(was.clip, try @chosen_key)
}

// These are the editor's `adjust` and `change`, for the selected emitter.
pub fn adjust(make_change: fn(edit Emitter)) {
  editor.adjust(effect => apply(edit effect, make_change))
}

pub fn change(make_change: fn(edit Emitter)) {
  editor.change(effect => apply(edit effect, make_change))
}

fn apply(edit effect: Effect, make_change: fn(edit Emitter)) {
  if edit effect.emitter(@id else return) is some(found) { make_change(edit found) }
}
