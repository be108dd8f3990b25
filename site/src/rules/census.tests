import ./bake { bake }
import ./helpers { Sketch, effect_of, plain_burst, plain_emitter, sketched, thinned }
import ./pair { Pair }

test "each frame's count is the number of sprites drawn on it" (sketch: Sketch) {
  pair = Pair.of(sketched(sketch))
  for version in [pair.original, pair.held, pair.lighter] {
    expect Census.of(version, 40).alive == List.filled_by(40, frame => version.sprites(frame).size)
  }
}

test "two blasts make two crowded spans, and the drizzle is thinned around both" {
  drizzle = plain_emitter(5, end: 180, life: 2, importance: 1)
  first = plain_emitter(1, start: 20, end: 21, rate: 600, life: 10)
  second = plain_emitter(2, start: 175, end: 176, rate: 540, life: 30)
  original = Version.whole(bake(effect_of([drizzle, first, second])))
  lighter = thinned([drizzle, first, second], 10)
  (before, after) = (Census.of(original, 180), Census.of(lighter, 180))
  expect (before.peak(), before.busiest_frame(), before.frames_over(10)) == (12, 20, 15)
  expect before.spans_over(10) == [Span { start: 20, end: 30 }, Span { start: 175, end: 180 }]
  expect before.spans_over(11) == [Span { start: 20, end: 30 }]
  expect after.peak() == 10 and after.thinned_spans(before, 1).is_empty()

  spans = after.thinned_spans(before, 5)
  expect spans[0] == Span { start: 19, end: 31 } and spans[1].start >= 174
}

test "a tally tells a particle that was crowded out from one that lost its parent" {
  rocket = plain_emitter(0, end: 1, life: 20, importance: 1, bursts: [plain_burst(3, 5)])
  blast = plain_emitter(1, end: 1, rate: 300, life: 2)
  lighter = thinned([rocket, blast], 5)
  expect Tally.of(lighter, emitter: 0) == Tally { crowded_out: 1, orphaned: 3 }
  expect Tally.of(lighter) == Tally { kept: 5, crowded_out: 1, orphaned: 3 }
  expect Tally.of(lighter).percent_kept() == 55
}

test "only a tally that has lost nothing says 100%" {
  expect Tally { kept: 9999, crowded_out: 1 }.percent_kept() == 99
  expect Tally {}.percent_kept() == 100
}

test "each of eight emitters is counted by itself" {
  emitters = List.filled_by(8, id => plain_emitter(id, end: 1, rate: 60 * (id + 1)))
  census = Census.of(Version.whole(bake(effect_of(emitters))), 40)
  expect census.by_emitter.map(counts => counts[0]) == [1, 2, 3, 4, 5, 6, 7, 8]
}

fn census_of(counts: List<Int>) -> Census { Census { alive: counts, by_emitter: [counts] } }

test "the lowest share is found before it's rounded, among the frames that have particles" {
  original = census_of([0, 4, 300, 0, 3, 6, 2])
  expect census_of([0, 4, 101, 0, 1, 2, 1]).lowest_share(original, 0)
    == Share { frame: 4, percent: 33 }
  expect original.lowest_share(original, 0) == Share { frame: 1, percent: 100 }
  expect census_of([0, 0]).lowest_share(census_of([0, 0]), 0) is none
}

test "a frame is short by its minimum rounded up, and an empty one never is" {
  emitter = Emitter { ..plain_emitter(0), minimum: 26 }
  spans = census_of([5, 5, 6, 0, 13, 0]).short_spans(census_of([20, 20, 20, 0, 50, 1]), emitter)
  expect spans == [Span { start: 0, end: 2 }, Span { start: 5, end: 6 }]
}

test "the lowest share is the least on any frame, and is under the minimum just when it's short" (
  sketch: Sketch,
) {
  pair = Pair.of(sketched(sketch))
  (all, kept) = (Census.of(pair.original, 60), Census.of(pair.lighter, 60))
  for emitter in pair.effect.emitters {
    (whole, left) = (all.by_emitter[emitter.id], kept.by_emitter[emitter.id])
    frames = List.filled_by(60, frame => frame).filter(frame => whole[frame] > 0)
    first = frames.min_by(frame => 1_000_000_000 * left[frame] / whole[frame])
    lowest = kept.lowest_share(all, emitter.id)
    expect lowest?.frame == first
    expect lowest?.percent == frames.map(frame => 100 * left[frame] / whole[frame]).min()
    expect kept.short_spans(all, emitter).is_empty()
      == ((lowest?.percent else 100) >= emitter.minimum)
  }
}
