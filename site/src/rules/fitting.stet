// An effect that has too many particles is opened with its clips cut short.
import ./clip { Frame, max_frames }
import ./effect { Effect, Emitter, Workable, max_particles }

// Ends every clip by this frame, except that each keeps its first frame.
fn cut(effect: Effect, frame: Frame) -> Effect {
  claim identical(result, Effect { ..effect, emitters: result.emitters })
  claim result.emitters.size == effect.emitters.size
  claim every place, whole in effect.emitters {
    (clip, cut_clip) = (whole.clip, result.emitters[place].clip)
    identical(result.emitters[place], Emitter { ..whole, clip: cut_clip })
      and cut_clip.start == clip.start
      and cut_clip.keys == clip.keys
      and cut_clip.end == max(min(clip.end, frame), clip.start + 1)
  }

  var shorter = effect
  for edit emitter in shorter.emitters { emitter.clip.trim_end(emitter.clip.end, frame) }
  shorter
}

// Makes the latest cut that fits. It's none if the clips' first frames alone have too many.
pub fn fitted(effect: Effect) -> Workable? {
  claim if effect.most_particles() <= max_particles { result == effect }
  claim (result is none) == every frame in 0..=max_frames { is_too_late(effect, frame) }
  claim if result is some(opened) {
    any frame in 0..=max_frames {
      opened == cut(effect, frame)
        and every later in frame + 1..=max_frames { is_too_late(effect, later) }
    }
  }

  for frame in reverse 0..=max_frames {
    if Workable.of(cut(effect, frame)) is some(opened) { return opened }
  }

  none
}

spec fn is_too_late(effect: Effect, frame: Frame) -> Bool {
  cut(effect, frame).most_particles() > max_particles
}
