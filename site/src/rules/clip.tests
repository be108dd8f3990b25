fn ramp() -> Clip {
  Clip { start: 10, end: 70, keys: [Key { frame: 20, rate: 0 }, Key { frame: 60, rate: 120 }] }
}

type Edit =
  | trim_start(Frame)
  | trim_end(Frame)
  | move_by(i16)
  | add_key(Frame)
  | move_key(u8, i16, i16)
  | remove_key(u8)

fn apply(edit clip: Clip, step: Edit) {
  match step {
    :trim_start(frame) => clip.trim_start(frame)
    :trim_end(frame) => clip.trim_end(frame, max_frames)
    :move_by(distance) => clip.move_by(distance, max_frames)
    :add_key(frame) => _ = clip.add_key(frame)
    :move_key(position, frame, rate) => clip.move_key(position % 4, frame, rate)
    :remove_key(position) => clip.remove_key(position % 4)
  }
}

fn edited(edits: [Edit]) -> Clip {
  var clip = ramp()
  for step in edits { apply(edit clip, step) }
  clip
}

test "the rate is level outside the keyframes, and straight between them" {
  rates = [0, 20, 30, 50, 60, 99].map(frame => ramp().rate_at(frame))
  expect rates == [0.0, 0.0, 30.0, 90.0, 120.0, 120.0]
}

test "a steady clip spaces its particles evenly, from its first frame" {
  expect Clip.steady(5, 65, 4).births().map(birth => birth.frame) == [5, 20, 35, 50]
  expect Clip.steady(0, 2, 180).births().map(birth => birth.frame) == [0, 0, 0, 1, 1, 1]
  expect Clip.steady(0, 60, 0).births().is_empty()
}

test "a ramp emits the area under it" {
  // The slope gives 40 and the ten level frames 20.
  expect ramp().births().size == 60
}

fn sloped(from: Rate, to: Rate, end: Frame) -> Clip {
  Clip { start: 0, end, keys: [Key { frame: 0, rate: from }, Key { frame: end, rate: to }] }
}

fn birth_frames(clip: Clip) -> List<Int> { clip.births().map(birth => Int(birth.frame)) }

test "a slow ramp sends what its line shows" {
  expect birth_frames(sloped(0, 2, 300)) == [0, 134, 189, 232, 268]
  expect birth_frames(sloped(2, 0, 300)) == [0, 31, 67, 110, 165]
  expect birth_frames(sloped(0, 1, 300)) == [0, 189, 268]
  expect birth_frames(Clip.steady(0, 300, 2)) == List.filled_by(10, number => 30 * number)
}

test "a steep ramp sends no more than its line shows" {
  expect sloped(600, 0, 30).births().size == 150
}

// The line's height, as an artist would read it off the track.
fn height_at(clip: Clip, time: F64) -> F64 {
  before = clip.keys.last_where(key => F64(key.frame) <= time) else return F64(clip.keys[0].rate)
  after = clip.keys.first_where(key => F64(key.frame) > time) else return F64(before.rate)
  along = (time - F64(before.frame)) / F64(after.frame - before.frame)
  F64(before.rate) * (1.0 - along) + F64(after.rate) * along
}

test "a clip has always sent the area under its line, rounded up" (
  points: List<Key>,
  start: Frame,
  is_slow: Bool,
) {
  var keys = List<Key>()
  for point in points.sorted_by(key => key.frame) {
    if keys.size == max_keys or keys.last()?.frame == point.frame { continue }
    keys.push(Key { ..point, rate: if is_slow { point.rate % 4 } else { point.rate } })
  }

  if keys.is_empty() { return }
  clip = Clip { start: min(start, max_frames - 1), end: max_frames, keys }
  frames = birth_frames(clip)

  // A frame's mean rate is the one at its middle.
  var area = 0.0
  for frame in keys[0].frame..clip.start { area += height_at(clip, F64(frame) + 0.5) / 60.0 }
  for frame in clip.start..keys[0].frame { area -= F64(keys[0].rate) / 60.0 }

  // A true area that isn't whole is at least 1 / 216,000 from it, so this only undoes float error.
  slack = 1e-7
  before = (area - slack).ceil()
  for frame in clip.start..clip.end {
    area += height_at(clip, F64(frame) + 0.5) / 60.0
    expect before + F64(frames.partition_point(born => born <= frame)) == (area - slack).ceil()
  }
}

test "the count is the number of births, after any edits" (edits: List<Edit>) {
  clip = edited(edits)
  expect clip.birth_count() == clip.births().size
}

test "trimming only hides births" (edits: List<Edit>, start: Frame, end: Frame) {
  var whole = edited(edits)
  whole.trim_start(0)
  whole.trim_end(max_frames, max_frames)
  var trimmed = copy whole
  trimmed.trim_start(start)
  trimmed.trim_end(end, max_frames)
  expect trimmed.births() == whole.births().filter(it => trimmed.start <= it.frame < trimmed.end)
}

test "moving a clip moves each birth with it" (edits: List<Edit>, distance: i16) {
  before = edited(edits)
  var after = copy before
  after.move_by(distance, max_frames)
  step = after.start - before.start
  expect after.births() == before.births().map(it => Birth { ..it, frame: it.frame + step })
}

test "a clip stops at the ends of the timeline, and keeps at least a frame" {
  var clip = ramp()
  clip.move_by(500, 120)
  expect (clip.start, clip.end, clip.keys[0].frame) == (60, 120, 70)
  clip.move_by(-500, 120)
  expect (clip.start, clip.end, clip.keys[0].frame) == (0, 60, 10)
  clip.trim_start(99)
  clip.trim_end(3, 120)
  expect (clip.start, clip.end) == (59, 60)
}

test "a new keyframe lies on the line, and isn't added twice" {
  var clip = ramp()
  expect clip.add_key(30) == 1
  expect clip.add_key(30) == 1
  expect clip.keys.map(key => (key.frame, key.rate)) == [(20, 0), (30, 30), (60, 120)]
}

test "a full clip takes no more keyframes" {
  var clip = Clip.steady(0, 100, 5)
  for frame in 1..max_keys { expect clip.add_key(frame) == frame }
  expect clip.add_key(50) is none
}

test "a keyframe stops at its neighbor and at the clip's end, and the last one stays" {
  var clip = ramp()
  clip.move_key(0, 99, -5)
  clip.move_key(1, 99, 9999)
  expect clip.keys == [Key { frame: 59, rate: 0 }, Key { frame: 70, rate: max_rate }]
  clip.remove_key(0)
  clip.remove_key(0)
  expect clip.keys == [Key { frame: 70, rate: max_rate }]
}

test "each keyframe is followed through any edit, and back" (edits: List<Edit>, step: Edit) {
  before = edited(edits)
  var after = copy before
  apply(edit after, step)

  // For each keyframe after the edit, this has its position before, or -1 if it's new.
  var origins = List.filled_by(before.keys.size, at => at)
  if after.keys.size != before.keys.size {
    if step is :add_key(frame) {
      origins.insert(before.keys.count(key => key.frame < frame), -1)
    }

    if step is :remove_key(position) { _ = origins.remove(position % 4) }
  }

  for at in 0..before.keys.size { expect after.find_key(before, at) == origins.find(at) }
  for at, origin in origins { expect (before.find_key(after, at) else -1) == origin }
}
