// The parts of an effect that can be taken hold of, and what pulling each one does. The pointer
// and the arrow keys both come through here.
import ./effect { Effect, EmitterId, max_limit, screen_height, screen_width }

pub type Part = clip | start | end | key(position: Int) | source
pub type Grip = limit | emitter(id: EmitterId, part: Part)

// The distances are in the grip's own units: frames, particles a second, pixels or particles.
pub fn pull(edit effect: Effect, grip: Grip, right: Int, up: Int) {
  :emitter(id, part) = grip else {
    effect.limit = (effect.limit + up).clamp(0, max_limit)
    return
  }

  length = effect.length()
  edit emitter = effect.emitter(id) else return
  edit clip = emitter.clip
  match part {
    :clip => clip.move_by(right, length)
    :start => clip.trim_start(clip.start + right)
    :end => clip.trim_end(clip.end + right, length)
    :key(position) => {
      key = copy (clip.keys.get(position) else return)
      clip.move_key(position, key.frame + right, key.rate + up)
    }
    :source => {
      emitter.source.x = (emitter.source.x + right).clamp(0, screen_width)
      emitter.source.y = (emitter.source.y - up).clamp(0, screen_height)
    }
  }
}
