import ./census { Tally }
import ./effect { BurstSize, Effect, Emitter, Percent, Seconds, Seed, family_size }
import ./helpers { Few, Sketch, effect_of, plain_burst, plain_emitter, sketched, thinned }
import ./pair { Pair }

// The frames on which an emitter's surviving particles are born.
fn survivors(emitters: List<Emitter>, limit: Limit, id: Int) -> List<Int> {
  lighter = thinned(emitters, limit)
  var frames = List<Int>()
  for at, particle in lighter.swarm.particles {
    if lighter.is_kept[at] and particle.emitter == id { frames.push(particle.born) }
  }

  frames
}

test "the less important emitter gives way, and only around the crowded moment" {
  drizzle = plain_emitter(0, end: 100, life: 5, importance: 1)
  blast = plain_emitter(1, start: 50, end: 51, rate: 600, life: 10, importance: 2)
  emitters = if each(true, false) { [drizzle, blast] } else { [blast, drizzle] }
  expect survivors(emitters, 10, 1).size == 10
  expect survivors(emitters, 10, 0) == List.filled_by(100, n => n).filter(n => n < 46 or n >= 60)
}

test "equally important emitters share the room" {
  emitters = [0, 1].map(id => plain_emitter(id, end: 10, rate: 600, life: 100))
  expect 48 <= survivors(emitters, 100, 0).size <= 52
}

test "a stream is thinned evenly, and isn't just cut short" {
  frames = survivors([plain_emitter(0, life: 100)], 20, 0)
  expect frames.size == 20
  expect frames[0] < 5 and frames[19] >= 55
  for later in 1..20 { expect frames[later] - frames[later - 1] <= 5 }
}

test "a rocket that's removed never bursts, though there'd be room for its sparks" {
  rocket = plain_emitter(0, end: 1, life: 20, importance: 1, bursts: [plain_burst(3, 5)])
  blast = plain_emitter(1, end: 1, rate: 300, life: 2)
  expect survivors([rocket, blast], 5, 0).is_empty()
  expect survivors([rocket, blast], 6, 0) == [0, 20, 20, 20]
}

test "a limit of zero leaves nothing" { expect survivors([plain_emitter(0)], 0, 0).is_empty() }

test "no frame is over the limit, and nothing outlives a removed parent" (sketch: Sketch) {
  effect = sketched(sketch)
  lighter = Pair.of(effect).lighter
  (swarm, is_kept) = (lighter.swarm, lighter.is_kept)
  var alive = List.filled(horizon, 0)
  for id, particle in swarm.particles {
    if not is_kept[id] { continue }
    for frame in particle.born..particle.dies { alive[frame] += 1 }
    if particle.parent is some(parent) { expect is_kept[parent] }
  }

  expect alive.all(count => count <= effect.limit)
}

test "a dense stream loses about the same share on every frame" {
  frames = survivors([plain_emitter(0, end: 10, rate: 1200, life: 100)], 100, 0)
  for frame in 0..10 { expect 9 <= frames.count(born => born == frame) <= 11 }
}

test "a burst is thinned all around its ring, and isn't cut to an arc" {
  var rocket = plain_emitter(0, end: 1, bursts: [plain_burst(60, 5)])
  rocket.seed = each(0..20)
  is_kept = thinned([rocket], 20).is_kept
  for sixth in is_kept[1..].chunks(10) { expect 2 <= sixth.count(kept => kept) <= 5 }
}

test "a burst's own bursts are thinned alike, all around its ring" (
  seed: Seed,
  sparks: BurstSize,
  share: Few,
) {
  bursts = [plain_burst(sparks, 5), plain_burst(12, 5)]
  rocket = Emitter { ..plain_emitter(0, end: 1, bursts: bursts), seed }
  is_kept = thinned([rocket], sparks * share).is_kept
  for family in is_kept[1..].chunks(13) { expect family.count(kept => kept) == 1 + share }
}

// How many points apart two tracks' "% kept" are, at worst, whichever of them is first.
fn gap(one: Emitter, other: Emitter, seconds: Seconds, limit: Limit) -> Int {
  var widest = 0
  for order in [[one, other], [other, one]] {
    lighter = Pair.of(Effect { ..effect_of(order.list()), seconds, limit }).lighter
    shares = order.map(it => Tally.of(lighter, emitter: it.id).percent_kept())
    widest = max(widest, (shares[0] - shares[1]).abs())
  }

  widest
}

test "of two like streams, the one that bursts keeps no larger a share" {
  (rate, burst, limit) = each((100, plain_burst(8, 5), 100), (60, plain_burst(26, 2), 60))
  plain = plain_emitter(0, rate: rate, life: 60)
  expect gap(plain, plain_emitter(1, rate: rate, life: 60, bursts: [burst]), 5, limit) <= 15
}

test "slow rockets keep about the same share as a dense stream" {
  stream = plain_emitter(0, end: 480, rate: 300, life: 60)
  rockets = plain_emitter(1, end: 480, rate: 12, life: 30, bursts: [plain_burst(26, 60)])
  expect gap(stream, rockets, 10, each(160, 320, 480)) <= 15
}

// README.md gives these figures as the limit of sharing.
test "short-lived particles keep more than their equals, by filling the gaps between bursts" {
  stream = plain_emitter(0, end: 240, rate: 600, life: 10)
  rockets = plain_emitter(1, end: 240, rate: 12, life: 30, bursts: [plain_burst(26, 60)])
  lighter = Pair.of(Effect { ..effect_of([stream, rockets]), seconds: 5, limit: 200 }).lighter
  expect [0, 1].map(id => Tally.of(lighter, emitter: id).percent_kept()) == [64, 43]
}

test "rockets are thinned evenly along their stream, and those that stay keep their bursts" {
  rockets = plain_emitter(0, life: 60, bursts: [plain_burst(10, 60)])
  frames = survivors([rockets], 200, 0).filter(born => born >= 60)
  bursts = Set.of(frames).keys()
  expect frames.size == 200 and bursts.size <= 21
  for later in 1..bursts.size { expect bursts[later] - bursts[later - 1] <= 5 }
}

type Stream = Int where 60 <= it <= 120

// A dense stream whose generations all live as long, so that they meet the same crowd. Its bursts
// are small beside that crowd, and so leave no great gaps for another emitter to fill.
fn long_stream(id: Int, seed: Seed, rate: Stream, burst: (Few, Bool)?) -> Emitter {
  var emitter = Emitter { ..plain_emitter(id, end: 480, rate: rate, life: 40), seed }
  (count, bursts_again) = burst else return emitter
  emitter.bursts.push(plain_burst(count, 40))
  if bursts_again { emitter.bursts.push(plain_burst(2, 40)) }
  emitter
}

test "equals in one long crowd keep about the same share, whatever their bursts" (
  seeds: (Seed, Seed),
  rates: (Stream, Stream),
  bursts: ((Few, Bool)?, (Few, Bool)?),
  room: Percent,
) {
  set_time_limit(120s)
  one = long_stream(0, seeds.0, rates.0, bursts.0)
  other = long_stream(1, seeds.1, rates.1, bursts.1)
  peak = (rates.0 * family_size(one.bursts) + rates.1 * family_size(other.bursts)) * 40 / 60
  expect gap(one, other, 10, peak * room / 100) <= 15
}

// With so few, whole rockets are too coarse a measure.
test "a few rockets keep about the same share as a flash that's as long as their sparks" (
  seed: Seed,
  rockets: Few,
  sparks: BurstSize,
  room: Percent,
) {
  count = max(sparks, 20)
  volley = plain_emitter(0, end: 1, rate: 60 * rockets, life: 10, bursts: [plain_burst(count, 30)])
  flash = plain_emitter(1, start: 10, end: 15, rate: 1200)
  expect gap(Emitter { ..volley, seed }, flash, 3, (rockets * count + 100) * room / 100) <= 10
}
