// The exact area under a clip's line, which says how many particles it should send. Clip.births is
// proved to follow this, and shares no code with it.
import ./clip { Birth, Clip }

// A number of particles, with no rounding.
pub spec data Area { top: Int, bottom: Int }

pub spec fn Area.rounded_up(self) -> Int {
  require @bottom > 0

  @top.ceil_div(@bottom)
}

// The area from the first keyframe to this one, in 120ths of a particle. Each stretch's is its
// width times the mean of the rates at its two ends.
pub spec fn parts_up_to(clip: Clip, position: Int) -> Int {
  require 0 <= position < clip.keys.size

  range_list(0, position).sum(at => {
    (clip.keys[at].rate + clip.keys[at + 1].rate) * (clip.keys[at + 1].frame - clip.keys[at].frame)
  })
}

// The area up to a frame that's on the line from this keyframe to the next.
pub spec fn area_on_ramp(clip: Clip, position: Int, frame: Int) -> Area {
  require 0 <= position < clip.keys.size - 1

  (from, to) = (clip.keys[position], clip.keys[position + 1])
  (span, width) = (to.frame - from.frame, frame - from.frame)
  on_the_line = from.rate * (to.frame - frame) + to.rate * width
  Area {
    top: parts_up_to(clip, position) * span + (from.rate * span + on_the_line) * width,
    bottom: 120 * span,
  }
}

// The area under the line, from the first keyframe up to this frame. It's negative before it.
pub spec fn area_before(clip: Clip, frame: Int) -> Area {
  claim result.bottom > 0

  next = clip.keys.find_where(key => key.frame > frame) else clip.keys.size
  if 0 < next < clip.keys.size { return area_on_ramp(clip, next - 1, frame) }
  nearest = max(next - 1, 0)
  level = 2 * clip.keys[nearest].rate * (frame - clip.keys[nearest].frame)
  Area { top: parts_up_to(clip, nearest) + level, bottom: 120 }
}

// Over any stretch of a clip, what it sends is less than one particle from the area there.
pub proof fn sends_its_area(clip: Clip, from: Int, to: Int) {
  require clip.start <= from <= to <= clip.end

  spec sent = clip.births().count(birth => from <= birth.frame < to)
  spec early = area_before(clip, from)
  spec late = area_before(clip, to)
  spec one = early.bottom * late.bottom
  claim -one < sent * one - (late.top * early.bottom - early.top * late.bottom) < one

  sends_the_difference(clip, from, to)
  rounding_costs_under_one(early, late)
}

proof fn sends_the_difference(clip: Clip, from: Int, to: Int) {
  require clip.start <= from <= to <= clip.end
  decreases to - from
  claim clip.births().count(birth => from <= birth.frame < to)
    == area_before(clip, to).rounded_up() - area_before(clip, from).rounded_up()

  if from < to {
    sends_the_difference(clip, from, to - 1)
    one_more_frame(clip.births(), from, to - 1)
  }
}

proof fn one_more_frame(births: [Birth], from: Int, last: Int) {
  require from <= last
  claim births.count(birth => from <= birth.frame < last + 1)
    == births.count(birth => from <= birth.frame < last)
      + births.count(birth => birth.frame == last)
}

proof fn rounding_costs_under_one(early: Area, late: Area) {
  require early.bottom > 0, late.bottom > 0

  spec one = early.bottom * late.bottom
  spec sent = late.rounded_up() - early.rounded_up()
  claim -one < sent * one - (late.top * early.bottom - early.top * late.bottom) < one

  // Rounding adds less than one particle at each end, and the two work against each other.
  prove 0 <= (late.rounded_up() * late.bottom - late.top) * early.bottom < one
  prove 0 <= (early.rounded_up() * early.bottom - early.top) * late.bottom < one
}

pub proof fn area_never_shrinks(clip: Clip, frame: Int) {
  claim area_before(clip, frame).rounded_up() <= area_before(clip, frame + 1).rounded_up()

  next = clip.keys.find_where(key => key.frame > frame) else clip.keys.size
  if 0 < next < clip.keys.size {
    // The next frame may be a keyframe, and so be measured on the following ramp.
    ramp_holds_to_its_end(clip, next - 1, frame + 1)
    ramp_never_shrinks(clip, next - 1, frame)
  } else if next == 0 and clip.keys.size > 1 and frame + 1 == clip.keys[0].frame {
    ramp_holds_to_its_end(clip, 0, frame + 1)
  }
}

proof fn ramp_never_shrinks(clip: Clip, position: Int, frame: Int) {
  require 0 <= position < clip.keys.size - 1
  require clip.keys[position].frame <= frame < clip.keys[position + 1].frame

  spec early = area_on_ramp(clip, position, frame)
  spec late = area_on_ramp(clip, position, frame + 1)
  claim early.rounded_up() <= late.rounded_up()

  prove early.top <= late.top
}

// At a keyframe, the ramps on its two sides agree.
proof fn ramp_holds_to_its_end(clip: Clip, position: Int, frame: Int) {
  require 0 <= position < clip.keys.size - 1
  require clip.keys[position].frame <= frame <= clip.keys[position + 1].frame
  claim area_before(clip, frame).rounded_up() == area_on_ramp(clip, position, frame).rounded_up()

  (from, to) = (clip.keys[position], clip.keys[position + 1])
  if frame == to.frame {
    parts = parts_up_to(clip, position + 1)
    prove area_on_ramp(clip, position, frame).top == parts * (to.frame - from.frame)
    scaling_changes_nothing(parts, to.frame - from.frame)
    if position + 2 < clip.keys.size {
      scaling_changes_nothing(parts, clip.keys[position + 2].frame - to.frame)
    }
  }
}

proof fn scaling_changes_nothing(parts: Int, span: Int) {
  require span > 0
  claim (parts * span).ceil_div(120 * span) == parts.ceil_div(120)
}
