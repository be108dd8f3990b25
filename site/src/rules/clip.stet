// A clip says when an emitter runs, and how fast. It works like a clip of film: trimming hides a
// part of it and leaves the rest as it was, and moving it takes its keyframes along.
import json { Json }
import ./area { area_before, area_never_shrinks, area_on_ramp, parts_up_to }
import ./bounds { Bounds }

pub const frames_per_second = 60
pub const max_frames = 600
pub const max_rate = 1200
pub const max_keys = 32

// A keyframe that's been trimmed away still moves with its clip, so it can be off the timeline.
const earliest_key = -max_frames
const latest_key = 2 * max_frames

pub type Frame = Int where 0 <= it <= max_frames
pub type KeyFrame = Int where earliest_key <= it <= latest_key

// This is in particles a second.
pub const rate_bounds = Bounds { least: 0, most: max_rate }
pub type Rate = Int where rate_bounds.least <= it <= rate_bounds.most

pub data Key is Json { frame: KeyFrame, rate: Rate }

// The clip runs from `start` up to `end`, which it doesn't include.
pub data Clip is Json { start: Frame, end: Frame, keys: List<Key> }
  where start < end and 1 <= keys.size <= max_keys and are_in_order(keys)

// Particles are numbered from the first keyframe, so each keeps its number when the clip is trimmed
// or moved.
pub data Birth { frame: Frame, number: Int }

fn are_in_order(keys: [Key]) -> Bool {
  for later in 1..keys.size {
    if keys[later - 1].frame >= keys[later].frame { return false }
  }

  true
}

pub fn Clip.steady(start: Frame, end: Frame, rate: Rate) -> Clip {
  require start < end

  Clip { start, end, keys: [Key { frame: start, rate }] }
}

// The rate follows a straight line from each keyframe to the next, and is level outside them.
pub fn Clip.rate_at(self, frame: Int) -> F64 {
  (before, after) = @keys_around(frame)
  if before == after { return F64(before.rate) }
  climb = (after.rate - before.rate) * (frame - before.frame)
  F64(before.rate) + F64(climb) / F64(after.frame - before.frame)
}

// Outside the keyframes, these are both the nearest one.
fn Clip.keys_around(self, frame: Int) -> (Key, Key) {
  next = @keys.find_where(key => key.frame > frame) else @keys.size
  (@keys[max(next - 1, 0)], @keys[min(next, @keys.size - 1)])
}

// The rate for a new keyframe, which is the line's rounded toward the earlier keyframe's.
fn Clip.whole_rate_at(self, frame: Int) -> Rate {
  spec last = @keys[@keys.size - 1]
  claim if frame < @keys[0].frame { result == @keys[0].rate }
  claim if frame >= last.frame { result == last.rate }
  claim every later in 1..@keys.size {
    (from, to) = (@keys[later - 1], @keys[later])
    span = to.frame - from.frame
    on_the_line = from.rate * (to.frame - frame) + to.rate * (frame - from.frame)
    lag = if to.rate >= from.rate {
      on_the_line - result * span
    } else {
      result * span - on_the_line
    }

    if from.frame <= frame < to.frame { 0 <= lag < span }
  }

  (before, after) = @keys_around(frame)
  if before == after { return before.rate }
  climb = (after.rate - before.rate) * (frame - before.frame)
  before.rate + climb / (after.frame - before.frame)
}

// How many particles are born on this frame.
pub spec fn Clip.due(self, frame: Int) -> Int {
  if not @start <= frame < @end { return 0 }
  area_before(self, frame + 1).rounded_up() - area_before(self, frame).rounded_up()
}

// A particle is born as the area passes each whole number.
pub fn Clip.births(self) -> List<Birth> {
  claim every frame: Int { result.count(birth => birth.frame == frame) == @due(frame) }

  var births = List<Birth>()
  for frame in @start..@end {
    invariant every other: Int {
      births.count(birth => birth.frame == other) == if other < frame { @due(other) } else { 0 }
    }

    proof area_never_shrinks(self, frame)
    first = @first_number(frame)
    spec before = births
    for number in first..@first_number(frame + 1) {
      invariant every other: Int {
        births.count(birth => birth.frame == other)
          == before.count(birth => birth.frame == other)
            + if other == frame { number - first } else { 0 }
      }

      births.push(Birth { frame, number })
    }
  }

  births
}

pub fn Clip.birth_count(self) -> Int { @first_number(@end) - @first_number(@start) }

// The number of the first particle that's born on this frame or later.
fn Clip.first_number(self, frame: Frame) -> Int {
  claim result == area_before(self, frame).rounded_up()

  // Up to a keyframe, the area is a whole number of these parts of a particle.
  parts = 2 * frames_per_second
  var total = 0, position = 0
  while position + 1 < @keys.size and frame >= @keys[position].frame {
    invariant 0 <= position < @keys.size and total == parts_up_to(self, position)
    invariant position == 0 or frame >= @keys[position].frame

    // This shows that the products below can't overflow.
    invariant 0 <= total <= position * 2 * max_rate * (latest_key - earliest_key)

    (from, to) = (@keys[position], @keys[position + 1])
    (span, width) = (to.frame - from.frame, frame - from.frame)
    if width < span {
      wedge = (to.rate - from.rate) * width * width
      top = (total + 2 * from.rate * width) * span + wedge
      prove top == area_on_ramp(self, position, frame).top
      return top.ceil_div(parts * span)
    }

    total += (from.rate + to.rate) * span
    position += 1
  }

  nearest = @keys[position]
  (total + 2 * nearest.rate * (frame - nearest.frame)).ceil_div(parts)
}

pub fn Clip.trim_start(edit self, frame: Int) {
  claim @keys == old @keys and @end == old @end
  claim if 0 <= frame < @end { @start == frame }

  @start = frame.clamp(0, @end - 1)
}

pub fn Clip.trim_end(edit self, frame: Int, length: Frame) {
  claim @keys == old @keys and @start == old @start
  claim if @start < frame <= length { @end == frame }

  @end = max(min(frame, length), @start + 1)
}

// Moves the clip as far as it can go toward `distance`, on a timeline that has `length` frames.
pub fn Clip.move_by(edit self, distance: Int, length: Frame) {
  most_left = min(@start, @keys[0].frame - earliest_key)
  most_right = min(max(length - @end, 0), latest_key - @keys[@keys.size - 1].frame)
  step = distance.clamp(-most_left, most_right)
  keys = @keys.map(key => Key { ..key, frame: key.frame + step })

  // allow(slow-guard): A clip has only a few keyframes to check.
  self = Clip { start: @start + step, end: @end + step, keys }
}

// Returns the position of the keyframe at this frame, which is added unless there already is one.
// It's none if the clip has no room for another.
pub fn Clip.add_key(edit self, frame: Frame) -> Int? {
  if @keys.find_where(key => key.frame == frame) is some(position) { return position }
  if @keys.size == max_keys { return none }
  position = @keys.count(key => key.frame < frame)
  key = Key { frame, rate: @whole_rate_at(frame) }
  @keys.insert(position, key)
  position
}

// A keyframe stops at its neighbors, so it keeps its position in the list. It also stops at the
// clip's ends, unless it's already outside them.
pub fn Clip.move_key(edit self, position: Int, frame: Int, rate: Int) {
  key = copy (@keys.get(position) else return)
  var earliest = min(@start, key.frame), latest = max(@end, key.frame)
  if position > 0 { earliest = max(earliest, @keys[position - 1].frame + 1) }
  if @keys.get(position + 1) is some(next) { latest = min(latest, next.frame - 1) }
  @keys[position] = Key { frame: frame.clamp(earliest, latest), rate: rate.clamp(0, max_rate) }
}

// The last keyframe stays, since the clip would have no rate without it.
pub fn Clip.remove_key(edit self, position: Int) {
  if @keys.size > 1 and 0 <= position < @keys.size { _ = @keys.remove(position) }
}

// Where an earlier version's keyframe is in this clip, if it's still here. Keyframes have no names,
// so one that has changed is only recognized if it moved alone, or along with all the others.
pub fn Clip.find_key(self, earlier: Clip, position: Int) -> Int? {
  key = try earlier.keys.get(position)
  if @keys.size == earlier.keys.size {
    step = @keys[position].frame - key.frame
    var moved_alone = true, moved_together = true
    for at, was in earlier.keys {
      if at != position and @keys[at] != was { moved_alone = false }
      if @keys[at].frame != was.frame + step or @keys[at].rate != was.rate {
        moved_together = false
      }
    }

    if moved_alone or moved_together { return position }
  }

  @keys.find(key)
}
