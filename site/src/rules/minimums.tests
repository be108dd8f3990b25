// What minimums do to the lighter version.
import ./bake { bake }
import ./census { Census }
import ./clip { Clip }
import ./effect { Effect, Emitter, Limit, Seed }
import ./helpers { Sketch, coins_and_confetti, kept, plain_burst, plain_emitter, sketched }
import ./pair { Pair }
import ./samples { Sample }
import ./swarm { horizon }

fn needed(effect: Effect) -> Int { Census.of(Pair.of(effect).held, effect.length()).peak() }

fn with_limit(effect: Effect, limit: Limit) -> Effect { Effect { ..effect, limit } }

test "a minimum takes room from a more important emitter, and is never a cap" {
  (minimum, limit, coins, confetti) = each(
    (0, 20, 20, 0),
    (25, 20, 15, 5),
    (26, 20, 14, 6),
    (100, 20, 0, 20),
    (25, 30, 20, 10),
    (25, 40, 20, 20),
  )

  expect kept(with_limit(coins_and_confetti((0, minimum)), limit)) == [coins, confetti]
}

test "when the minimums don't fit, the more important emitter's comes first" {
  effect = coins_and_confetti((75, 50))
  expect kept(effect) == [15, 5] and needed(effect) == 25
  expect kept(with_limit(effect, 25)) == [15, 10]
  expect kept(with_limit(effect, 0)) == [0, 0] and needed(with_limit(effect, 0)) == 25
  expect kept(coins_and_confetti((75, 50), importances: (1, 5))) == [10, 10]
}

test "equals whose minimums don't fit get the same share of what they hold" {
  expect kept(coins_and_confetti((100, 100), importances: (3, 3))) == [10, 10]
  expect kept(coins_and_confetti((75, 50), importances: (3, 3))) == [12, 8]
}

// Each lone rocket has to be held, however late its turn, while a stream holds only early turns.
test "lone rockets get their share beside an equal's stream" (seed: Seed) {
  bursts = [plain_burst(60, 20)]
  rockets = plain_emitter(0, start: 60, end: 420, rate: 2, life: 1, bursts: bursts)
  stream = plain_emitter(1, end: 480, rate: 600, life: 6)
  emitters = [rockets, stream].map(it => Emitter { ..it, seed, minimum: 20 })
  pair = Pair.of(Effect { name: "Test", seconds: 8, limit: 12, emitters })
  sparks = Census.of(pair.lighter, 480).by_emitter[0]
  expect List.filled_by(12, rocket => sparks[70 + 30 * rocket]).count(it => it >= 6) >= 5
}

test "a muted emitter's minimum takes no room" {
  var effect = coins_and_confetti((75, 50))
  effect.emitters[0].is_muted = true
  expect kept(effect) == [0, 20] and needed(effect) == 10
}

test "a minimum keeps a rocket, and sparks from all around its ring" (seed: Seed) {
  var effect = coins_and_confetti((0, 0))
  effect.emitters[1] = Emitter {
    ..plain_emitter(1, end: 1, importance: 1, bursts: [plain_burst(20, 30)]),
    seed,
  }

  expect kept(effect) == [20, 0] and kept(effect, frame: 30) == [20, 0]

  effect.emitters[1].minimum = 25
  expect kept(effect) == [15, 1] and kept(effect, frame: 30) == [15, 5] and needed(effect) == 5

  // There is a spark in every arc of just under half the ring.
  ring = copy Pair.of(effect).lighter.is_kept[1..21]
  for start in 0..20 { expect (ring + ring)[start..start + 9].has(true) }
}

test "a steady stream keeps its minimum and little more" (seeds: (Seed, Seed)) {
  var effect = with_limit(coins_and_confetti((0, 0)), 300)
  for edit emitter in effect.emitters { emitter.clip = Clip.steady(0, 240, 300) }
  effect.emitters[0].seed = seeds.0
  effect.emitters[1].seed = seeds.1
  expect Census.of(Pair.of(effect).lighter, 300).by_emitter[1].sum() == 0

  effect.emitters[1].minimum = 20
  pair = Pair.of(effect)
  (all, left) = (Census.of(pair.original, 300).by_emitter, Census.of(pair.lighter, 300).by_emitter)
  for frame in 0..300 { expect 5 * left[1][frame] >= all[1][frame] }
  for frame in 59..=239 { expect 60 <= left[1][frame] <= 70 and left[0][frame] >= 220 }
}

test "a few coins buy back the confetti and the twinkles in “Level cleared”" {
  var effect = without_minimums(with_limit(Sample.victory.effect(), 250))
  expect kept(effect, frame: 145) == [0, 124, 98, 7, 0]

  for id, minimum in [0, 0, 20, 20, 10] { effect.emitters[id].minimum = minimum }
  left = kept(effect, frame: 145)
  expect left[1] >= 80 and left[2] >= 51 and left[3] >= 58 and left[4] >= 13
  expect needed(effect) <= 250
}

fn without_minimums(effect: Effect) -> Effect {
  Effect { ..effect, emitters: effect.emitters.map(it => Emitter { ..it, minimum: 0 }) }
}

test "minimums never change the original, and the limit never changes what they hold" (
  sketch: Sketch,
  limit: Limit,
) {
  effect = sketched(sketch)
  pair = Pair.of(effect)
  expect Pair.of(without_minimums(effect)).original.swarm == pair.original.swarm
  expect Pair.of(with_limit(effect, limit)).held.is_kept == pair.held.is_kept
}

// How thinning went before there were minimums.
fn by_importance_alone(effect: Effect) -> List<Bool> {
  particles = bake(effect).particles
  order = List
    .filled_by(particles.size, id => id)
    .sorted_by(id => (-particles[id].importance, particles[id].turn.rank))
  var is_kept = List.filled(particles.size, false), alive = List.filled(horizon, 0)
  for id in order {
    (born, dies) = (particles[id].born, particles[id].dies)
    has_parent = particles[id].parent.map(parent => is_kept[parent]) else true
    is_kept[id] = has_parent and alive[born..dies].all(count => count < effect.limit)
    for frame in born..dies { alive[frame] += Int(is_kept[id]) }
  }

  is_kept
}

test "with no minimums, importance alone decides" (sketch: Sketch) {
  effect = without_minimums(sketched(sketch))
  expect Pair.of(effect).lighter.is_kept == by_importance_alone(effect)
}
