// Turns counts into SVG points, in a drawing whose x is the frame and whose y is the count.
import ../rules/census { Census }
import ../rules/clip { Clip }
import ../rules/effect { Emitter, EmitterId }

pub data Band { key emitter: EmitterId, color: Literal, points: Text }

// The last count holds until the end of its frame.
pub fn line(counts: [Int]) -> Text {
  points = List.filled_by(counts.size, frame => "{frame},{counts[frame]}")
  "{points.join(" ")} {counts.size},{counts.last() else 0}"
}

// Stacks the emitters with the most important at the bottom, so that what sticks out above the
// limit is what's first to go.
pub fn bands(census: Census, emitters: [Emitter]) -> List<Band> {
  var bands = List<Band>()
  var floor = List.filled(census.alive.size, 0)
  for emitter in emitters.sorted_by(emitter => -emitter.importance) {
    counts = census.by_emitter[emitter.id]
    ceiling = List.filled_by(floor.size, frame => floor[frame] + counts[frame])
    points = "{line(ceiling)} {backward(line(floor))}"
    bands.push(Band { emitter: emitter.id, color: emitter.spray.palette.main, points })
    floor = ceiling
  }

  bands
}

fn backward(points: Str) -> Text { points.split(' ').list().reversed().join(" ") }

// A clip's rate is a straight line between its ends and the keyframes that are inside it.
pub fn rate_line(clip: Clip) -> Text {
  inside = clip.keys.map(key => Int(key.frame)).filter(frame => clip.start < frame < clip.end)
  frames = [Int(clip.start)] + inside + [Int(clip.end)]
  frames.map(frame => "{frame},{clip.rate_at(frame)}").join(" ")
}

pub fn percent(part: Int, whole: Int) -> F64 { 100.0 * F64(part) / F64(whole) }
