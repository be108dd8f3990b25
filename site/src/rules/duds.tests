// What the "No duds" switch does to the lighter version.
import ./census { Census, Tally }
import ./clip { Clip }
import ./effect { Effect, Emitter, Limit, Seed }
import ./helpers {
  Display, barred_duds, displayed, kept, plain_burst, plain_emitter, rocket_and_coins,
  rocket_coins_and_dust,
}
import ./pair { Pair }
import ./samples { Sample }
import ./spray { Lives }

fn rocket_tally(effect: Effect) -> (Int, Int, Int) {
  tally = Tally.of(Pair.of(effect).lighter, emitter: 0)
  (tally.kept, tally.crowded_out, tally.orphaned)
}

fn switched(effect: Effect, has_no_duds: Bool) -> Effect {
  Effect { ..effect, emitters: effect.emitters.map(it => Emitter { ..it, has_no_duds }) }
}

test "a dud is left out, even from quiet frames, and one spark is enough to keep it" {
  (is_on, limit, tally) = each(
    (false, 20, (1, 20, 0)),
    (true, 20, (0, 1, 20)),
    (true, 21, (2, 19, 0)),
    (true, 25, (6, 15, 0)),
    (true, 40, (21, 0, 0)),
  )

  effect = Effect { ..rocket_and_coins(is_on), limit }
  expect rocket_tally(effect) == tally and kept(effect, frame: 30)[1] == 20
}

test "a dud's room goes to others" {
  (is_on, counts) = each((false, [1, 0, 19]), (true, [0, 0, 20]))
  var effect = rocket_and_coins(is_on)
  effect.emitters.push(plain_emitter(2, end: 1, rate: 1200, importance: 1))
  expect kept(effect, frame: 10) == counts
}

test "a spark may lose all of its own burst" {
  var effect = rocket_and_coins(true)
  effect.emitters[0].bursts.push(plain_burst(2, 20))
  effect.emitters[1].clip = Clip.steady(60, 61, 1200)
  expect rocket_tally(effect) == (21, 40, 0)
}

test "a rocket that lasts to the end never bursts, and is kept" {
  var effect = rocket_and_coins(true)
  effect.emitters[0].clip = Clip.steady(270, 271, 60)
  expect rocket_tally(effect) == (1, 0, 0)
}

test "each emitter has its own switch, and two rockets can't count on one place" {
  var effect = rocket_and_coins(false)
  _ = effect.add(Emitter { ..effect.emitters[0], seed: each(0..5), has_no_duds: true })
  expect kept(effect, frame: 10) == [0, 1, 0] and kept(effect, frame: 30) == [0, 0, 20]

  both = Effect { ..switched(effect, true), limit: 21 }
  expect kept(both, frame: 10)[..2].sum() == 1
    and kept(both, frame: 30)[..2] == kept(both, frame: 10)[..2]
}

test "a rocket doesn't lose its turn to an equal's crowd while it waits for a spark" {
  var effect = rocket_and_coins(true)
  effect.emitters[1] = plain_emitter(1, end: 25, rate: 1200, life: 5)
  effect.limit = 2
  expect rocket_tally(effect) == (3, 18, 0)
}

// The sparks live from 1 to 60 frames. Coins fill the limit just after the first of them has died.
fn one_spark_fits(seed: Seed) -> Effect {
  var effect = rocket_and_coins(true)
  effect.emitters[0].seed = seed
  effect.emitters[0].bursts[0].spray.life = Lives { low: 1, high: 60 }
  sparks = Pair.of(effect).original.swarm.particles.filter(it => it.generation == 1)
  start = sparks.map(it => it.dies).min() else panic("it has sparks")
  effect.emitters[1].clip = Clip.steady(start, start + 1, 1200)
  effect
}

test "a rocket is kept if only its briefest spark has room, whether or not it's held" (seed: Seed) {
  var effect = one_spark_fits(seed)
  effect.emitters[0].minimum = each(0, 1)
  effect.emitters[1].minimum = 100
  expect kept(effect, frame: 10) == [1, 0] and kept(effect, frame: 30)[0] >= 1
  expect rocket_tally(effect) == rocket_tally(switched(effect, false))
}

test "of the sparks that aren't held, only a stand-in takes a held particle's room" (seed: Seed) {
  var effect = one_spark_fits(seed)
  effect.emitters.push(plain_emitter(2, start: 30, end: 31, rate: 1200, life: 1, importance: 1))
  for id, minimum in [1, 100, 100] { effect.emitters[id].minimum = minimum }
  expect kept(effect, frame: 10) == [1, 0, 0] and kept(effect, frame: 30) == [1, 0, 19]
}

test "a held rocket is left out if more important held particles leave no room for a spark" {
  var effect = rocket_and_coins(true)
  for id, minimum in [25, 100] { effect.emitters[id].minimum = minimum }
  expect rocket_tally(effect) == (0, 1, 20)
}

fn duds_in(pair: Pair) -> Int {
  barred_duds(pair.lighter.swarm.particles, pair.lighter.is_kept, switched(pair.effect, true)).size
}

fn is_any_short(pair: Pair) -> Bool {
  length = pair.effect.length()
  (all, left) = (Census.of(pair.original, length), Census.of(pair.lighter, length))
  pair.effect.emitters.any(emitter => not left.short_spans(all, emitter).is_empty())
}

// How many particles each emitter keeps in all.
fn totals(effect: Effect) -> List<Int> {
  lighter = Pair.of(effect).lighter
  effect.emitters.map(it => Int(Tally.of(lighter, emitter: it.id).kept))
}

test "a held rocket stays with its other sparks, when its held ones have no room" {
  var effect = rocket_coins_and_dust(each(false, true))
  expect Census.of(Pair.of(effect).held, 300).peak() == 21
  expect totals(effect) == [11, 20, 19]
  effect.emitters[2].importance = 4
  effect.emitters[2].minimum = 0
  expect totals(effect) == [11, 20, 19]
}

test "just one spark stands in, ahead of less important held particles" {
  var effect = rocket_coins_and_dust(true)
  effect.emitters[2].clip = Clip.steady(30, 31, 1200)
  expect totals(effect) == [2, 20, 19]
}

test "a held rocket still goes if there's no room for its climb, or for any spark" {
  var effect = rocket_coins_and_dust(true)
  if each(true, false) {
    effect.emitters[2].importance = 5
  } else {
    effect.emitters[0].bursts[0].spray.life.low = 40
  }

  expect totals(effect) == [0, 20, 20]
}

test "no spark has to stand in at the limit that the minimums need" {
  effect = Effect { ..rocket_coins_and_dust(true), limit: 21 }
  expect totals(effect) == [12, 20, 20] and not is_any_short(Pair.of(effect))
}

test "“Fireworks finale” loses its three duds, one of them held, and nothing is short" {
  expect duds_in(Pair.of(Sample.finale.effect())) == 3
  pair = Pair.of(switched(Sample.finale.effect(), true))
  expect duds_in(pair) == 0 and not is_any_short(pair)
}

test "at the limit that the minimums need, nothing is short and there's no dud" (display: Display) {
  effect = displayed(display)
  pair = Pair.of(Effect { ..effect, limit: Census.of(Pair.of(effect).held, 60).peak() })
  expect not is_any_short(pair)
  expect barred_duds(pair.lighter.swarm.particles, pair.lighter.is_kept, effect).is_empty()
}

test "no dud is kept, and no rocket that's left out would fit with a spark" (display: Display) {
  set_time_limit(120s)
  effect = displayed(display)
  lighter = Pair.of(effect).lighter
  (particles, is_kept) = (lighter.swarm.particles, lighter.is_kept)
  expect barred_duds(particles, is_kept, effect).is_empty()

  alive = Census.of(lighter, 120).alive
  expect alive.all(count => count <= effect.limit)
  for spark in particles {
    if spark.generation == 1 and spark.parent is some(rocket) and not is_kept[rocket] {
      expect alive[particles[rocket].born..spark.dies].has(effect.limit)
    }
  }
}

test "the switch never changes the original, and what fits loses nothing" (display: Display) {
  effect = displayed(display)
  original = Pair.of(switched(effect, false)).original
  pair = Pair.of(Effect { ..effect, limit: Census.of(original, 60).peak() })
  expect pair.original.swarm == original.swarm and not pair.lighter.is_kept.has(false)
}

// How thinning went before there was a switch, for an effect with no minimums. It's told which
// particles not to launch.
fn thinned_without(left_out: [Int], particles: [Particle], limit: Limit) -> List<Bool> {
  order = List
    .filled_by(particles.size, id => id)
    .sorted_by(id => (-particles[id].importance, particles[id].turn.rank))
  var is_kept = List.filled(particles.size, false), alive = List.filled(120, 0)
  for id in order {
    (born, dies) = (particles[id].born, particles[id].dies)
    has_parent = particles[id].parent.map(parent => is_kept[parent]) else true
    is_kept[id] = has_parent and not left_out.has(id) and alive[born..dies].all(it => it < limit)
    for frame in born..dies { alive[frame] += Int(is_kept[id]) }
  }

  is_kept
}

// Between equals, a rocket's spark asks sooner than it used to, so this leaves them out.
test "it's just as if the artist had struck out the first dud until none was left" (
  display: Display,
) {
  set_time_limit(120s)
  var effect = displayed(display)
  for edit emitter in effect.emitters {
    emitter.importance = 1 + emitter.id
    emitter.minimum = 0
  }

  lighter = Pair.of(effect).lighter
  particles = lighter.swarm.particles
  var left_out = List<Int>()
  loop {
    is_kept = thinned_without(left_out, particles, effect.limit)
    duds = barred_duds(particles, is_kept, effect)
    left_out.push(
      duds.min_by(id => (-particles[id].importance, particles[id].turn.rank)) else break
    )
  }

  expect lighter.is_kept == thinned_without(left_out, particles, effect.limit)
}

// These sums of the survivors' ids are from the program as it was before there was a switch.
test "with every switch off, the samples are thinned as before, whether or not minimums fit" {
  (sample, limit, sum) = each(
    (Sample.victory, 100, 585_995),
    (Sample.victory, 500, 2_020_144),
    (Sample.finale, 100, 796_407),
    (Sample.finale, 350, 2_523_624),
    (Sample.sweetheart, 100, 201_489),
    (Sample.sweetheart, 200, 284_541),
  )

  is_kept = Pair.of(Effect { ..sample.effect(), limit }).lighter.is_kept
  expect List.filled_by(is_kept.size, id => id * Int(is_kept[id])).sum() == sum
}
