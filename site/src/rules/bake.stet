// Baking turns an effect into its swarm. It knows nothing of the playhead or of the limit.
import math { tau }
import ./clip { Birth, Frame }
import ./dice { Dice }
import ./effect { Burst, Effect, Emitter, family_size }
import ./flight { Flight, Point, seconds_in }
import ./recipe { children, comes_from, is_complete, obeys }
import ./spray { Spray }
import ./swarm { Look, Particle, Swarm }

// Emitters are baked from back to front, which is the order that their particles are drawn in.
pub fn bake(effect: Effect) -> Swarm {
  claim every id in 0..result.particles.size {
    any emitter in effect.emitters {
      not emitter.is_muted and is_complete(result.particles, id, emitter, effect.length())
    }
  }

  var swarm = Swarm()
  for emitter in reverse effect.emitters {
    invariant every id in 0..swarm.particles.size {
      any source in effect.emitters {
        not source.is_muted and is_complete(swarm.particles, id, source, effect.length())
      }
    }

    if emitter.is_muted { continue }
    for birth in emitter.clip.births() {
      invariant every id in 0..swarm.particles.size {
        any source in effect.emitters {
          not source.is_muted and is_complete(swarm.particles, id, source, effect.length())
        }
      }

      if birth.frame >= effect.length() { break }
      dice = Dice(emitter.seed).branch(birth.number)
      add_family(edit swarm, emitted(emitter, birth, dice), emitter, dice, effect.length())
    }
  }

  swarm
}

fn add_family(edit swarm: Swarm, particle: Particle, emitter: Emitter, dice: Dice, length: Frame) {
  proved require particle.can_join(swarm.particles)
  proved require comes_from(particle, emitter) and particle.born < length
  spec before = old swarm.particles
  claim swarm.particles.size > before.size and identical(swarm.particles[..before.size], before)
  claim every id in before.size..swarm.particles.size {
    is_complete(swarm.particles, id, emitter, length)
  }

  claim every other in 0..before.size {
    children(swarm.particles, other)
      == children(before, other) + Int(particle.parent is some(parent) and parent == other)
  }

  id = swarm.add(particle)
  bursts = emitter.bursts[particle.generation..]
  prove children(before, id) == 0
  if bursts.is_empty() or particle.dies >= length { return }
  for number in 0..bursts[0].count {
    invariant swarm.particles.size > id and identical(swarm.particles[..id], before)
    invariant identical(swarm.particles[id], particle) and children(swarm.particles, id) == number
    invariant every member in id + 1..swarm.particles.size {
      is_complete(swarm.particles, member, emitter, length)
    }

    invariant every other in 0..id {
      children(swarm.particles, other)
        == children(before, other) + Int(particle.parent is some(parent) and parent == other)
    }

    own_dice = dice.branch(number)
    child = spawned(particle, id, bursts, number, own_dice)
    add_family(edit swarm, child, emitter, own_dice, length)
  }
}

fn emitted(emitter: Emitter, birth: Birth, own_dice: Dice) -> Particle {
  claim result.parent is none and result.generation == 0 and result.born == birth.frame
  claim comes_from(result, emitter)

  var dice = own_dice
  (source, spray) = (emitter.source, emitter.spray)
  x = F64(source.x) + dice.around(source.width)
  y = F64(source.y) + dice.around(source.height)
  angle = (F64(source.direction) + dice.around(source.spread)).to_radians()
  Particle {
    emitter: emitter.id,
    importance: emitter.importance,
    rank: rank_of(birth.number + emitter.seed, emitter.bursts),
    parent: none,
    generation: 0,
    born: birth.frame,
    dies: birth.frame + dice.between(spray.life.low, spray.life.high),
    flight: launch(spray, Point { x, y }, angle, edit dice),
    look: pick_look(spray, edit dice),
  }
}

// A burst's particles leave from where their parent died, spread around a circle.
fn spawned(
  parent: Particle,
  parent_id: Size,
  bursts: [Burst],
  number: Int,
  own_dice: Dice,
) -> Particle {
  proved require bursts.size > 0
  claim result.parent == parent_id and result.follows(parent) and obeys(result, bursts[0].spray)

  var dice = own_dice
  burst = bursts[0]
  start = parent.flight.position(seconds_in(parent.dies - parent.born))
  angle = parent.flight.phase + tau * (F64(number) + 0.6 * dice.roll()) / F64(burst.count)
  var look = pick_look(burst.spray, edit dice)
  if burst.keeps_color { look.color = parent.look.color }
  Particle {
    emitter: parent.emitter,
    importance: parent.importance,
    rank: max(parent.rank, rank_of(number + parent.rank, bursts[1..])),
    parent: parent_id,
    generation: parent.generation + 1,
    born: parent.dies,
    dies: parent.dies + dice.between(burst.spray.life.low, burst.spray.life.high),
    flight: launch(burst.spray, start, angle, edit dice),
    look,
  }
}

// Stepping by the golden ratio spreads the low ranks evenly, so a thinned stream or ring has no
// clumps or holes. A particle that leads to many others ranks lower, since they all depend on it.
fn rank_of(number: Int, bursts: [Burst]) -> u16 {
  u16((u16.wrap(number) *% 40_503) / family_size(bursts))
}

fn launch(spray: Spray, start: Point, angle: F64, edit dice: Dice) -> Flight {
  speed = F64(dice.between(spray.speed.low, spray.speed.high))
  Flight {
    start,
    velocity: Point { x: speed * angle.sin(), y: -speed * angle.cos() },
    gravity: F64(spray.gravity),
    drag: F64(spray.drag) / 10.0,
    sway: F64(spray.sway),
    phase: tau * dice.roll(),
  }
}

fn pick_look(spray: Spray, edit dice: Dice) -> Look {
  color = spray.palette.colors()[dice.between(0, 3)]
  Look { shape: spray.shape, color, size: F64(spray.size) * (0.75 + 0.5 * dice.roll()) }
}
