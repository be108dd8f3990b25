// What an effect asks of its particles, in the artist's terms. Baking is proved to follow this.
import ./effect { Effect, Emitter }
import ./spray { Spray }
import ./swarm { Particle }

// Gravity is downward, as y is, and drag is set in tenths.
pub spec fn obeys(particle: Particle, spray: Spray) -> Bool {
  particle.look.shape == spray.shape
    and 0.75 * F64(spray.size) <= particle.look.size <= 1.25 * F64(spray.size)
    and spray.life.low <= particle.dies - particle.born <= spray.life.high
    and particle.flight.gravity == F64(spray.gravity)
    and particle.flight.drag == F64(spray.drag) / 10.0
    and particle.flight.sway == F64(spray.sway)
}

// The particle has this emitter's importance, and obeys the spray for its own generation.
pub spec fn comes_from(particle: Particle, emitter: Emitter) -> Bool {
  generation = particle.generation
  particle.emitter == emitter.id
    and particle.importance == emitter.importance
    and generation <= emitter.bursts.size
    and obeys(
      particle,
      if generation == 0 { emitter.spray } else { emitter.bursts[generation - 1].spray },
    )
}

// How many particles name this one as their parent.
pub spec fn children(particles: [Particle], id: Int) -> Int {
  particles.count(particle => particle.parent is some(parent) and parent == id)
}

// How many particles this one dies into. Nothing is born once the effect has ended.
pub spec fn burst_size(particle: Particle, emitter: Emitter, length: Int) -> Int {
  burst = emitter.bursts.get(particle.generation) else return 0
  if particle.dies < length { burst.count } else { 0 }
}

// The particle is this emitter's, and the whole of its burst names it as their parent.
pub spec fn is_complete(particles: [Particle], id: Int, emitter: Emitter, length: Int) -> Bool {
  require 0 <= id < particles.size

  comes_from(particles[id], emitter)
    and particles[id].born < length
    and children(particles, id) == burst_size(particles[id], emitter, length)
}

// The same, for one of the effect's emitters that's playing.
pub spec fn belongs(particles: [Particle], id: Int, effect: Effect) -> Bool {
  require 0 <= id < particles.size

  any emitter in effect.emitters {
    not emitter.is_muted and is_complete(particles, id, emitter, effect.length())
  }
}

// The particles that name no parent.
pub spec fn founders(particles: [Particle]) -> [Particle] {
  particles.filter(it => it.parent is none)
}

pub spec fn born_on(particles: [Particle], emitter: Int, frame: Int) -> Int {
  particles.count(it => it.emitter == emitter and it.born == frame)
}

// How many the emitter itself sends out on this frame.
pub spec fn due(emitter: Emitter, frame: Int, length: Int) -> Int {
  if emitter.is_muted or frame >= length { 0 } else { emitter.clip.due(frame) }
}
