import ./clip { Key }
import ./effect { Source }
import ./helpers { effect_of, plain_burst, plain_emitter }
import ./spray { Lives, Speeds }

fn rocket(start: Frame = 0) -> Emitter {
  bursts = [plain_burst(3, 20), plain_burst(2, 5)]
  plain_emitter(0, start: start, end: start + 1, life: 10, bursts: bursts)
}

fn flights(effect: Effect, id: Int) -> List<Flight> {
  bake(effect).particles.filter(it => it.emitter == id).map(it => it.flight)
}

test "each generation is born as the one before dies, and knows its parent" {
  particles = bake(effect_of([rocket()])).particles
  expect particles.map(it => it.parent else -1) == [-1, 0, 1, 1, 0, 4, 4, 0, 7, 7]
  expect particles[..3].map(it => (it.born, it.dies)) == [(0, 10), (10, 30), (30, 35)]
}

test "a child starts where its parent died, and in its color if it's asked to" {
  var emitter = rocket()
  emitter.bursts[0].spray.palette = :ice
  emitter.bursts[1] = Burst { ..emitter.bursts[0], keeps_color: false }
  particles = bake(effect_of([emitter])).particles
  expect particles[1].flight.start == particles[0].flight.position(10.0 / 60.0)
  expect particles[2].flight.start == particles[1].flight.position(20.0 / 60.0)
  expect particles[1].look.color == particles[0].look.color
  expect emitter.bursts[1].spray.palette.colors().has(particles[2].look.color)
}

test "nothing is born after the effect ends, or from a muted emitter" {
  expect bake(effect_of([rocket(start: 149)])).particles.size == 10
  expect bake(effect_of([rocket(start: 150)])).particles.size == 4
  expect bake(effect_of([rocket(start: 180)])).particles.is_empty()
  expect bake(effect_of([Emitter { ..rocket(), is_muted: true }])).particles.is_empty()
}

test "particles keep to their emitter's box, direction, speeds and lives" {
  var emitter = plain_emitter(0, rate: 600)
  emitter.source = Source { x: 100, y: 50, width: 40, height: 10, direction: 90, spread: 60 }
  emitter.spray.speed = Speeds { low: 100, high: 200 }
  emitter.spray.life = Lives { low: 5, high: 7 }
  particles = bake(effect_of([emitter])).particles
  for particle in particles {
    (start, velocity) = (particle.flight.start, particle.flight.velocity)
    expect 80.0 <= start.x <= 120.0 and 45.0 <= start.y <= 55.0
    speed = velocity.x.hypot(velocity.y)
    expect 99.999 < speed < 200.001 and velocity.x > 0.0 and velocity.y.abs() <= speed / 2.0
  }

  expect Set.of(particles.map(it => it.dies - it.born)) == Set.of([5, 6, 7])
}

test "an emitter's paths don't depend on the other emitters" {
  alone = effect_of([plain_emitter(1)])
  expect flights(effect_of([rocket(), plain_emitter(1), plain_emitter(2)]), 1) == flights(alone, 1)
}

test "trimming or moving a clip leaves its particles' paths alone, but a new seed doesn't" {
  whole = flights(effect_of([plain_emitter(1)]), 1)
  var emitter = plain_emitter(1)
  emitter.clip.trim_start(20)
  emitter.clip.move_by(33, 180)
  expect flights(effect_of([emitter]), 1) == whole[20..]
  emitter.seed += 1
  expect flights(effect_of([emitter]), 1).all(flight => not whole.has(flight))
}

test "a slow ramp that's trimmed sends the rest of its particles on the same paths" {
  var effect = Effect { ..effect_of([plain_emitter(1, end: 300)]), seconds: 5 }
  effect.emitters[0].clip.keys = [Key { frame: 0, rate: 0 }, Key { frame: 300, rate: 2 }]
  whole = flights(effect, 1)
  effect.emitters[0].clip.trim_start(150)
  expect bake(effect).particles.map(it => Int(it.born)) == [189, 232, 268]
  expect flights(effect, 1) == whole[2..]
}

// Where the emitter's first particle is after some frames, measured from where it started.
fn traveled(emitter: Emitter, frames: Int) -> Point {
  flight = bake(effect_of([emitter])).particles[0].flight
  at = flight.position(seconds_in(frames))
  Point { x: at.x - flight.start.x, y: at.y - flight.start.y }
}

fn aimed(direction: Int, speed: Int) -> Emitter {
  var emitter = plain_emitter(0, end: 1, life: 120)
  emitter.source = Source { x: 320, y: 180, direction, spread: 0 }
  emitter.spray.speed = Speeds { low: speed, high: speed }
  emitter
}

test "a direction of 0 is up the screen, and 90 is to the right" {
  (direction, x, y) = each((0, 0.0, -60.0), (90, 60.0, 0.0), (-90, -60.0, 0.0), (180, 0.0, 60.0))
  moved = traveled(aimed(direction, 60), 60)
  expect moved.x.is_near(x, 1e-9) and moved.y.is_near(y, 1e-9)
}

test "gravity pulls down the screen, unless it's negative" {
  (gravity, fallen) = each((200, 100.0), (-50, -25.0))
  var emitter = aimed(0, 0)
  emitter.spray.gravity = gravity
  expect traveled(emitter, 60) == Point { x: 0.0, y: fallen }
}

test "a drag of 10 takes 63% of the speed in a second" {
  var emitter = aimed(90, 100)
  emitter.spray.drag = 10

  // At this drag, the distance that it has covered is equal to the speed that it has lost.
  expect traveled(emitter, 60).x.is_near(63.212, 0.001)
}

test "a particle sways from side to side, as far each way as it's told to" {
  var emitter = aimed(0, 0)
  emitter.spray.sway = 15
  path = List.filled_by(120, frame => traveled(emitter, frame))
  var across = path.map(it => it.x)
  across.sort_with((a, b) => a < b)
  expect (across[119] - across[0]).is_near(30.0, 0.05)
  expect path.all(it => it.y == 0.0)
}

test "each generation looks and moves as its own spray says" {
  var emitter = rocket()
  emitter.spray = Spray { ..emitter.spray, shape: :star, size: 40, gravity: 300, drag: 5, sway: 1 }
  var first = copy emitter.spray, second = copy emitter.spray
  first = Spray { ..first, shape: :spark, size: 16, gravity: -20, drag: 25, sway: 2 }
  second = Spray { ..second, shape: :glow, size: 4, gravity: 70, drag: 80, sway: 3 }
  first.speed = Speeds { low: 200, high: 200 }
  second.speed = Speeds { low: 7, high: 7 }

  emitter.bursts = [Burst { count: 1, spray: first }, Burst { count: 1, spray: second }]

  line = bake(effect_of([emitter])).particles[..3]
  expect line.map(it => it.look.shape) == [:star, :spark, :glow]
  expect line.map(it => (it.flight.gravity, it.flight.drag, it.flight.sway))
    == [(300.0, 0.5, 1.0), (-20.0, 2.5, 2.0), (70.0, 8.0, 3.0)]
  expect line.map(it => it.flight.velocity.x.hypot(it.flight.velocity.y).round())
    == [60.0, 200.0, 7.0]
  expect 30.0 <= line[0].look.size <= 50.0 and 12.0 <= line[1].look.size <= 20.0
  expect 3.0 <= line[2].look.size <= 5.0
}

// Whether the numbers stay between the two ends, and come within a twentieth of each.
fn fills(numbers: [F64], low: F64, high: F64) -> Bool {
  margin = (high - low) / 20.0
  numbers.all(it => low - 1e-9 <= it <= high + 1e-9)
    and numbers.any(it => it < low + margin)
    and numbers.any(it => it > high - margin)
}

test "particles use the whole of their box, spread, speeds, sizes and palette" {
  var emitter = plain_emitter(0, rate: 600)
  emitter.source = Source { x: 100, y: 50, width: 40, height: 10, direction: 30, spread: 100 }
  emitter.spray = Spray { ..emitter.spray, palette: :party, speed: Speeds { low: 100, high: 200 } }
  particles = bake(effect_of([emitter])).particles
  velocities = particles.map(it => it.flight.velocity)
  expect fills(particles.map(it => it.flight.start.x), 80.0, 120.0)
  expect fills(particles.map(it => it.flight.start.y), 45.0, 55.0)
  expect fills(velocities.map(it => it.x.atan2(-it.y).to_degrees()), -20.0, 80.0)
  expect fills(velocities.map(it => it.x.hypot(it.y)), 100.0, 200.0)
  expect fills(particles.map(it => it.flight.phase), 0.0, tau)
  expect fills(particles.map(it => it.look.size), 7.5, 12.5)
  expect Set.of(particles.map(it => "{it.look.color}"))
    == Set.of(["#ff6fae", "#4fd8ff", "#ffe14d", "#7dff9b"].map(it => "{it}"))
}

test "a burst's particles leave all around a circle, and each has its own luck" {
  var emitter = plain_emitter(0, end: 1, bursts: [plain_burst(12, 5)])
  emitter.bursts[0].spray.life = Lives { low: 5, high: 7 }
  children = bake(effect_of([emitter])).particles[1..]
  var angles = children.map(it => it.flight.velocity.x.atan2(it.flight.velocity.y).to_degrees())
  angles.sort_with((a, b) => a < b)
  angles.push(angles[0] + 360.0)

  // They're 30° apart, and each may be up to 18° late.
  for later in 1..=12 { expect 12.0 <= angles[later] - angles[later - 1] <= 48.0 }
  expect Set.of(children.map(it => it.dies - it.born)) == Set.of([5, 6, 7])
}

test "no two particles share their luck, in any generation" {
  bursts = [plain_burst(3, 20), plain_burst(3, 5)]
  effect = effect_of([0, 1].map(id => plain_emitter(id, end: 2, rate: 120, bursts: bursts)))
  phases = bake(effect).particles.map(it => it.flight.phase)
  expect phases.size == 104 and phases.all(phase => phases.count(other => other == phase) == 1)
}

test "a color is handed down through both generations" {
  var emitter = rocket()
  for edit burst in emitter.bursts { burst.spray.palette = :ice }
  particles = bake(effect_of([emitter])).particles
  expect particles.all(it => it.look.color == particles[0].look.color)
}
