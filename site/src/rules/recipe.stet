// What an effect asks of its particles, in the artist's terms. Baking is proved to follow this.
import ./effect { Effect, Emitter }
import ./spray { Spray }
import ./swarm { Particle }

// Gravity is downward, as y is, and drag is set in tenths.
pub spec fn obeys(particle: Particle, spray: Spray) -> Bool {
  particle.look.shape == spray.shape
    and 0.75 * F64(spray.size) <= particle.look.size <= 1.25 * F64(spray.size)
    and spray.life.low <= particle.dies - particle.born <= spray.life.high
    and particle.flight.gravity == F64(spray.gravity)
    and particle.flight.drag == F64(spray.drag) / 10.0
    and particle.flight.sway == F64(spray.sway)
}

// The particle has this emitter's importance, and obeys the spray for its own generation.
pub spec fn comes_from(particle: Particle, emitter: Emitter) -> Bool {
  generation = particle.generation
  particle.emitter == emitter.id
    and particle.importance == emitter.importance
    and generation <= emitter.bursts.size
    and obeys(
      particle,
      if generation == 0 { emitter.spray } else { emitter.bursts[generation - 1].spray },
    )
}
