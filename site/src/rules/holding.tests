// Which particles a minimum holds. minimums.tests has what that does to the lighter version.
import ./bake { bake }
import ./effect { BurstSize, Emitter, Seed }
import ./helpers {
  Display, Sketch, barred_duds, displayed, effect_of, plain_burst, plain_emitter, sketched,
}

fn held_in(effect: Effect) -> Version { hold(Version.whole(bake(effect)), effect) }

fn held_alone(emitter: Emitter, minimum: Percent) -> Version {
  held_in(Effect { ..effect_of([Emitter { ..emitter, minimum }]), seconds: 5 })
}

fn births(held: Version) -> List<Int> {
  var frames = List<Int>()
  for id, particle in held.swarm.particles {
    if held.is_kept[id] { frames.push(particle.born) }
  }

  frames
}

test "a minimum is rounded up" {
  (minimum, count) = each((0, 0), (1, 1), (25, 5), (26, 6), (100, 20))
  expect births(held_alone(plain_emitter(0, end: 1, rate: 1200), minimum)).size == count
}

test "a muted emitter holds nothing" {
  expect births(held_alone(Emitter { ..plain_emitter(0), is_muted: true }, 100)).is_empty()
}

test "a stream is held evenly" (seed: Seed) {
  stream = Emitter { ..plain_emitter(0, end: 240, rate: 300, life: 60), seed }
  frames = births(held_alone(stream, 20))
  for start in 0..=220 {
    expect 16 <= frames.count(born => start <= born < start + 20) <= 26
  }
}

test "a burst is held all around its ring, along with its rocket" (seed: Seed) {
  rocket = Emitter { ..plain_emitter(0, end: 1, bursts: [plain_burst(60, 30)]), seed }
  is_held = held_alone(rocket, 33).is_kept
  expect is_held[0] and is_held.count(it => it) == 21
  for sixth in is_held[1..].chunks(10) { expect 2 <= sixth.count(it => it) <= 5 }
}

// Whether holding these would do, worked out slowly: every minimum is met on every frame, and every
// held particle's parent is held.
fn would_do(particles: [Particle], is_held: [Bool], effect: Effect) -> Bool {
  for id, particle in particles {
    if is_held[id] and particle.parent is some(parent) and not is_held[parent] { return false }
  }

  for emitter in effect.emitters {
    var all = List.filled(effect.length(), 0), held = List.filled(effect.length(), 0)
    for id, particle in particles {
      if particle.emitter != emitter.id { continue }
      for frame in particle.born..min(particle.dies, effect.length()) {
        all[frame] += 1
        if is_held[id] { held[frame] += 1 }
      }
    }

    for frame in 0..all.size {
      if 100 * held[frame] < emitter.minimum * all[frame] { return false }
    }
  }

  true
}

test "what's held meets every minimum, and wouldn't without any one particle" (sketch: Sketch) {
  set_time_limit(120s)
  effect = Effect { ..sketched(sketch), seconds: 1 }
  held = held_in(effect)
  particles = held.swarm.particles
  expect would_do(particles, held.is_kept, effect)
  for id in 0..particles.size {
    if not held.is_kept[id] { continue }
    var fewer = copy held.is_kept
    fewer[id] = false
    expect not would_do(particles, fewer, effect)
  }
}

test "with No duds, a held rocket holds one spark, though its minimum has enough without" {
  // The second rocket is still climbing while the first one's sparks are alive.
  var rockets = plain_emitter(0, end: 40, rate: 3, bursts: [plain_burst(20, 5)])
  expect births(held_alone(rockets, 1)) == [0, 20, 50]
  rockets.has_no_duds = true
  expect births(held_alone(rockets, 1)) == [0, 30, 20, 50]
}

test "with No duds, a rocket that isn't needed goes with its last spark" {
  volley = plain_emitter(0, end: 1, rate: 600, bursts: [plain_burst(20, 5)])
  expect births(held_alone(Emitter { ..volley, has_no_duds: true }, 10)).size == 21
}

test "what's held has no duds, and wouldn't do without a particle and the dud that it leaves" (
  display: Display,
) {
  set_time_limit(120s)
  effect = displayed(display)
  held = held_in(effect)
  particles = held.swarm.particles
  expect would_do(particles, held.is_kept, effect)
  expect barred_duds(particles, held.is_kept, effect).is_empty()
  for id in 0..particles.size {
    if not held.is_kept[id] { continue }
    var fewer = copy held.is_kept
    fewer[id] = false
    for dud in barred_duds(particles, fewer, effect) { fewer[dud] = false }
    expect not would_do(particles, fewer, effect)
  }
}

test "frames after the effect's end need nothing" {
  // On the last frame all 60 are alive. Later, each would in turn be the only one.
  late = plain_emitter(0, start: 240, end: 300, life: 240)
  frames = births(held_alone(late, 1))
  expect frames == [240]
}

// README.md gives these figures as the limit of the rule.
test "a stream holds little over its share, and whole rockets hold a good deal more" {
  stream = plain_emitter(0, end: 240, rate: 300, life: 60)
  rockets = plain_emitter(0, end: 240, rate: 12, life: 30, bursts: [plain_burst(26, 60)])
  expect [100, 20].map(share => Census.of(held_alone(stream, share), 300).peak()) == [300, 63]
  expect [100, 20].map(share => Census.of(held_alone(rockets, share), 300).peak()) == [318, 106]
}
