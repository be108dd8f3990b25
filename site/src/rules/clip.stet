// A clip says when an emitter runs, and how fast. It works like a clip of film: trimming hides a
// part of it and leaves the rest as it was, and moving it takes its keyframes along.
import json { Json }

pub const frames_per_second = 60
pub const max_frames = 600
pub const max_rate = 1200
pub const max_keys = 32

// A keyframe that's been trimmed away still moves with its clip, so it can be off the timeline.
const earliest_key = -max_frames
const latest_key = 2 * max_frames

pub type Frame = Int where 0 <= it <= max_frames
pub type KeyFrame = Int where earliest_key <= it <= latest_key

// This is in particles a second.
pub type Rate = Int where 0 <= it <= max_rate

pub data Key is Json { frame: KeyFrame, rate: Rate }

// The clip runs from `start` up to `end`, which it doesn't include.
pub data Clip is Json { start: Frame, end: Frame, keys: List<Key> }
  where start < end and 1 <= keys.size <= max_keys and are_in_order(keys)

// Particles are numbered from the first keyframe, so each keeps its number when the clip is trimmed
// or moved.
pub data Birth { frame: Frame, number: Int }

fn are_in_order(keys: [Key]) -> Bool {
  for later in 1..keys.size {
    if keys[later - 1].frame >= keys[later].frame { return false }
  }

  true
}

pub fn Clip.steady(start: Frame, end: Frame, rate: Rate) -> Clip {
  require start < end

  Clip { start, end, keys: [Key { frame: start, rate }] }
}

// The rate follows a straight line from each keyframe to the next, and is level outside them. It's
// a whole number, which is rounded toward the earlier keyframe's.
pub fn Clip.rate_at(self, frame: Int) -> Rate {
  spec last = @keys[@keys.size - 1]
  claim if frame < @keys[0].frame { result == @keys[0].rate }
  claim if frame >= last.frame { result == last.rate }
  claim every later in 1..@keys.size {
    (from, to) = (@keys[later - 1], @keys[later])
    span = to.frame - from.frame
    on_the_line = from.rate * (to.frame - frame) + to.rate * (frame - from.frame)
    lag = if to.rate >= from.rate {
      on_the_line - result * span
    } else {
      result * span - on_the_line
    }

    if from.frame <= frame < to.frame { 0 <= lag < span }
  }

  next = @keys.find_where(key => key.frame > frame) else return @keys[@keys.size - 1].rate
  if next == 0 { return @keys[0].rate }
  (before, after) = (@keys[next - 1], @keys[next])
  climb = (after.rate - before.rate) * (frame - before.frame)
  before.rate + climb / (after.frame - before.frame)
}

// A number of particles, with no rounding.
spec data Area { top: Int, bottom: Int }

spec fn Area.rounded_up(self) -> Int {
  require @bottom > 0

  @top.ceil_div(@bottom)
}

// The area under the line, from the first keyframe up to this frame. It's negative before that
// keyframe. A stretch's area is its width times the mean of the rates at its two ends.
spec fn Clip.area_before(self, frame: Int) -> Area {
  claim result.bottom > 0

  next = @keys.find_where(key => key.frame > frame) else @keys.size
  from = @keys[max(next - 1, 0)]
  twice_earlier = range_list(1, max(next, 1)).sum(later => {
    (@keys[later - 1].rate + @keys[later].rate) * (@keys[later].frame - @keys[later - 1].frame)
  })

  width = frame - from.frame
  if next == 0 or next == @keys.size {
    return Area { top: twice_earlier + 2 * from.rate * width, bottom: 2 * frames_per_second }
  }

  to = @keys[next]
  span = to.frame - from.frame
  on_the_line = from.rate * (to.frame - frame) + to.rate * width
  Area {
    top: twice_earlier * span + (from.rate * span + on_the_line) * width,
    bottom: 2 * frames_per_second * span,
  }
}

// How many particles are born on this frame.
pub spec fn Clip.due(self, frame: Int) -> Int {
  if not @start <= frame < @end { return 0 }
  @area_before(frame + 1).rounded_up() - @area_before(frame).rounded_up()
}

// Over any stretch of a clip, what it sends is less than one particle from the area there.
pub proof fn sends_its_area(clip: Clip, from: Int, to: Int) {
  require clip.start <= from <= to <= clip.end

  spec sent = clip.births().count(birth => from <= birth.frame < to)
  spec early = clip.area_before(from)
  spec late = clip.area_before(to)
  spec one = early.bottom * late.bottom
  claim -one < sent * one - (late.top * early.bottom - early.top * late.bottom) < one
}

// Each frame adds its rate to a running total, and a particle is born as the total passes each
// multiple of the frame rate.
pub fn Clip.births(self) -> List<Birth> {
  claim every frame: Int { result.count(birth => birth.frame == frame) == @due(frame) }

  var births = List<Birth>(), total = @total_before(@start)
  for frame in @start..@end {
    invariant every other: Int {
      births.count(birth => birth.frame == other) == if other < frame { @due(other) } else { 0 }
    }

    first = total.ceil_div(frames_per_second)
    total += @rate_at(frame)
    spec before = births
    for number in first..total.ceil_div(frames_per_second) {
      invariant every other: Int {
        births.count(birth => birth.frame == other)
          == before.count(birth => birth.frame == other)
            + if other == frame { number - first } else { 0 }
      }

      births.push(Birth { frame, number })
    }
  }

  births
}

pub fn Clip.birth_count(self) -> Int {
  @total_before(@end).ceil_div(frames_per_second)
    - @total_before(@start).ceil_div(frames_per_second)
}

// The total is zero at the first keyframe, and negative before it.
fn Clip.total_before(self, frame: Frame) -> Int {
  first = @keys[0]
  if frame <= first.frame { return (frame - first.frame) * first.rate }
  var total = 0
  for earlier in first.frame..frame { total += @rate_at(earlier) }
  total
}

pub fn Clip.trim_start(edit self, frame: Int) {
  claim @keys == old @keys and @end == old @end
  claim if 0 <= frame < @end { @start == frame }

  @start = frame.clamp(0, @end - 1)
}

pub fn Clip.trim_end(edit self, frame: Int, length: Frame) {
  claim @keys == old @keys and @start == old @start
  claim if @start < frame <= length { @end == frame }

  @end = max(min(frame, length), @start + 1)
}

// Moves the clip as far as it can go toward `distance`, on a timeline that has `length` frames.
pub fn Clip.move_by(edit self, distance: Int, length: Frame) {
  most_left = min(@start, @keys[0].frame - earliest_key)
  most_right = min(max(length - @end, 0), latest_key - @keys[@keys.size - 1].frame)
  step = distance.clamp(-most_left, most_right)
  keys = @keys.map(key => Key { ..key, frame: key.frame + step })

  // allow(slow-guard): A clip has only a few keyframes to check.
  self = Clip { start: @start + step, end: @end + step, keys }
}

// Returns the position of the keyframe at this frame, which is added unless there already is one.
// It's none if the clip has no room for another.
pub fn Clip.add_key(edit self, frame: Frame) -> Int? {
  if @keys.find_where(key => key.frame == frame) is some(position) { return position }
  if @keys.size == max_keys { return none }
  position = @keys.count(key => key.frame < frame)
  key = Key { frame, rate: @rate_at(frame) }
  @keys.insert(position, key)
  position
}

// A keyframe stops at its neighbors, so it keeps its position in the list. It also stops at the
// clip's ends, unless it's already outside them.
pub fn Clip.move_key(edit self, position: Int, frame: Int, rate: Int) {
  key = copy (@keys.get(position) else return)
  var earliest = min(@start, key.frame), latest = max(@end, key.frame)
  if position > 0 { earliest = max(earliest, @keys[position - 1].frame + 1) }
  if @keys.get(position + 1) is some(next) { latest = min(latest, next.frame - 1) }
  @keys[position] = Key { frame: frame.clamp(earliest, latest), rate: rate.clamp(0, max_rate) }
}

// The last keyframe stays, since the clip would have no rate without it.
pub fn Clip.remove_key(edit self, position: Int) {
  if @keys.size > 1 and 0 <= position < @keys.size { _ = @keys.remove(position) }
}
