import ./effect { Source }
import ./helpers { effect_of, plain_burst, plain_emitter }
import ./spray { Lives, Speeds }

fn rocket(start: Frame = 0) -> Emitter {
  bursts = [plain_burst(3, 20), plain_burst(2, 5)]
  plain_emitter(0, start: start, end: start + 1, life: 10, bursts: bursts)
}

fn flights(effect: Effect, id: Int) -> List<Flight> {
  bake(effect).particles.filter(it => it.emitter == id).map(it => it.flight)
}

test "each generation is born as the one before dies, and knows its parent" {
  particles = bake(effect_of([rocket()])).particles
  expect particles.map(it => it.parent else -1) == [-1, 0, 1, 1, 0, 4, 4, 0, 7, 7]
  expect particles[..3].map(it => (it.born, it.dies)) == [(0, 10), (10, 30), (30, 35)]
}

test "a child starts where its parent died, and in its color if it's asked to" {
  var emitter = rocket()
  emitter.bursts[0].spray.palette = :ice
  emitter.bursts[1] = Burst { ..emitter.bursts[0], keeps_color: false }
  particles = bake(effect_of([emitter])).particles
  expect particles[1].flight.start == particles[0].flight.position(10.0 / 60.0)
  expect particles[2].flight.start == particles[1].flight.position(20.0 / 60.0)
  expect particles[1].look.color == particles[0].look.color
  expect emitter.bursts[1].spray.palette.colors().has(particles[2].look.color)
}

test "nothing is born after the effect ends, or from a muted emitter" {
  expect bake(effect_of([rocket(start: 149)])).particles.size == 10
  expect bake(effect_of([rocket(start: 150)])).particles.size == 4
  expect bake(effect_of([rocket(start: 180)])).particles.is_empty()
  expect bake(effect_of([Emitter { ..rocket(), is_muted: true }])).particles.is_empty()
}

test "particles keep to their emitter's box, direction, speeds and lives" {
  var emitter = plain_emitter(0, rate: 600)
  emitter.source = Source { x: 100, y: 50, width: 40, height: 10, direction: 90, spread: 60 }
  emitter.spray.speed = Speeds { low: 100, high: 200 }
  emitter.spray.life = Lives { low: 5, high: 7 }
  particles = bake(effect_of([emitter])).particles
  for particle in particles {
    (start, velocity) = (particle.flight.start, particle.flight.velocity)
    expect 80.0 <= start.x <= 120.0 and 45.0 <= start.y <= 55.0
    speed = velocity.x.hypot(velocity.y)
    expect 99.999 < speed < 200.001 and velocity.x > 0.0 and velocity.y.abs() <= speed / 2.0
  }

  expect Set.of(particles.map(it => it.dies - it.born)) == Set.of([5, 6, 7])
}

test "an emitter's paths don't depend on the other emitters" {
  alone = effect_of([plain_emitter(1)])
  expect flights(effect_of([rocket(), plain_emitter(1), plain_emitter(2)]), 1) == flights(alone, 1)
}

test "trimming or moving a clip leaves its particles' paths alone, but a new seed doesn't" {
  whole = flights(effect_of([plain_emitter(1)]), 1)
  var emitter = plain_emitter(1)
  emitter.clip.trim_start(20)
  emitter.clip.move_by(33, 180)
  expect flights(effect_of([emitter]), 1) == whole[20..]
  emitter.seed += 1
  expect flights(effect_of([emitter]), 1).all(flight => not whole.has(flight))
}
