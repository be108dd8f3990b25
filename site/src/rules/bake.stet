// Baking turns an effect into its swarm. It knows nothing of the playhead or of the limit.
import math { tau }
import ./clip { Birth, Frame, max_frames }
import ./dice { Dice }
import ./effect { Burst, Effect, Emitter, ids_differ, max_bursts }
import ./flight { Flight, Point, seconds_in }
import ./recipe { belongs, born_on, children, comes_from, due, founders, is_complete, obeys }
import ./spray { Spray }
import ./swarm { Look, Particle, Swarm }
import ./turns { Turn, stream_turns }

// Emitters are baked from back to front, which is the order that their particles are drawn in.
pub fn bake(effect: Effect) -> Swarm {
  // Each particle obeys its settings, and is named as the parent of every particle in its burst.
  claim every id in 0..result.particles.size { belongs(result.particles, id, effect) }

  // The particles with no parent are just those that the clips send out, so no spawned one can
  // pass for one of them.
  claim every emitter in effect.emitters {
    every frame: Int {
      born_on(founders(result.particles), emitter.id, frame) == due(emitter, frame, effect.length())
    }
  }

  proof ids_differ(effect)
  length = effect.length()
  var swarm = Swarm()
  for place, emitter in reverse effect.emitters {
    invariant every other, source in effect.emitters {
      every frame: Int {
        born_on(founders(swarm.particles), source.id, frame)
          == if other >= place { due(source, frame, length) } else { 0 }
      }
    }

    if not emitter.is_muted { add_emitter(edit swarm, emitter, length) }
  }

  swarm
}

fn add_emitter(edit swarm: Swarm, emitter: Emitter, length: Frame) {
  proved require not emitter.is_muted
  spec before = old swarm.particles
  claim adds_families(before, swarm.particles, emitter, length)
  claim every source: Int {
    every frame: Int {
      born_on(founders(swarm.particles), source, frame)
        == born_on(founders(before), source, frame)
          + if source == emitter.id { due(emitter, frame, length) } else { 0 }
    }
  }

  births = emitter.clip.births()
  first_number = births.first()?.number else 0
  turns = stream_turns(births.size, emitter.bursts, first_number +% emitter.seed)
  for done, birth in births {
    invariant every source: Int {
      every frame: Int {
        born_on(founders(swarm.particles), source, frame)
          == born_on(founders(before), source, frame)
            + if source == emitter.id and frame < length {
              births[..done].count(it => it.frame == frame)
            } else {
              0
            }
      }
    }

    if birth.frame >= length { continue }
    dice = Dice(emitter.seed).branch(birth.number)
    add_family(edit swarm, emitted(emitter, birth, turns[done], dice), emitter, dice, length)
  }
}

// The earlier particles are as they were, and the new ones are whole families of this emitter's.
spec fn adds_families(
  before: [Particle],
  after: [Particle],
  emitter: Emitter,
  length: Int,
) -> Bool {
  before.size <= after.size
    and identical(after[..before.size], before)
    and every id in 0..before.size { children(after, id) == children(before, id) }
    and every id in before.size..after.size { is_complete(after, id, emitter, length) }
}

// Adds a particle and all that it leads to. Of the earlier ones, only its parent gains a child.
fn add_family(edit swarm: Swarm, particle: Particle, emitter: Emitter, dice: Dice, length: Frame) {
  proved require particle.can_join(swarm.particles)
  proved require comes_from(particle, emitter) and particle.born < length
  proved require particle.turn.has_room_for(emitter.bursts[particle.generation..])
  spec before = old swarm.particles
  claim swarm.particles.size > before.size and identical(swarm.particles[..before.size], before)
  claim every id in before.size..swarm.particles.size {
    is_complete(swarm.particles, id, emitter, length)
  }

  claim every other in 0..before.size {
    children(swarm.particles, other)
      == children(before, other) + Int(particle.parent is some(parent) and parent == other)
  }

  claim identical(founders(swarm.particles), founders(before) + founders([particle]))

  id = swarm.add(particle)
  bursts = emitter.bursts[particle.generation..]
  if bursts.is_empty() or particle.dies >= length { return }
  turns = particle.turn.burst_turns(bursts, emitter.seed)
  for number in 0..bursts[0].count {
    invariant identical(swarm.particles[id], particle) and children(swarm.particles, id) == number
    invariant every member in id + 1..swarm.particles.size {
      is_complete(swarm.particles, member, emitter, length)
    }

    own_dice = dice.branch(number)
    child = spawned(particle, id, bursts, number, turns[number], own_dice)
    add_family(edit swarm, child, emitter, own_dice, length)
  }
}

fn emitted(emitter: Emitter, birth: Birth, turn: Turn, own_dice: Dice) -> Particle {
  claim result.parent is none and result.generation == 0 and result.born == birth.frame
  claim comes_from(result, emitter)

  var dice = own_dice
  (source, spray) = (emitter.source, emitter.spray)
  x = F64(source.x) + dice.around(source.width)
  y = F64(source.y) + dice.around(source.height)
  angle = (F64(source.direction) + dice.around(source.spread)).to_radians()
  Particle {
    emitter: emitter.id,
    importance: emitter.importance,
    turn,
    parent: none,
    generation: 0,
    born: birth.frame,
    dies: birth.frame + dice.between(spray.life.low, spray.life.high),
    flight: launch(spray, Point { x, y }, angle, edit dice),
    look: pick_look(spray, edit dice),
  }
}

// A burst's particles leave from where their parent died, spread around a circle.
fn spawned(
  parent: Particle,
  parent_id: Size,
  bursts: [Burst],
  number: Int,
  turn: Turn,
  own_dice: Dice,
) -> Particle {
  proved require 1 <= bursts.size <= max_bursts - parent.generation and parent.dies < max_frames
  proved require turn.rank >= parent.turn.rank
  claim result.parent == parent_id and result.follows(parent) and obeys(result, bursts[0].spray)

  var dice = own_dice
  burst = bursts[0]
  start = parent.flight.position(seconds_in(parent.dies - parent.born))
  angle = parent.flight.phase + tau * (F64(number) + 0.6 * dice.roll()) / F64(burst.count)
  var look = pick_look(burst.spray, edit dice)
  if burst.keeps_color { look.color = parent.look.color }
  Particle {
    emitter: parent.emitter,
    importance: parent.importance,
    turn,
    parent: parent_id,
    generation: parent.generation + 1,
    born: parent.dies,
    dies: parent.dies + dice.between(burst.spray.life.low, burst.spray.life.high),
    flight: launch(burst.spray, start, angle, edit dice),
    look,
  }
}

fn launch(spray: Spray, start: Point, angle: F64, edit dice: Dice) -> Flight {
  speed = F64(dice.between(spray.speed.low, spray.speed.high))
  Flight {
    start,
    velocity: Point { x: speed * angle.sin(), y: -speed * angle.cos() },
    gravity: F64(spray.gravity),
    drag: F64(spray.drag) / 10.0,
    sway: F64(spray.sway),
    phase: tau * dice.roll(),
  }
}

fn pick_look(spray: Spray, edit dice: Dice) -> Look {
  color = spray.palette.colors()[dice.between(0, 3)]
  Look { shape: spray.shape, color, size: F64(spray.size) * (0.75 + 0.5 * dice.roll()) }
}
