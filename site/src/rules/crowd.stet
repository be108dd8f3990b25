// The words that claims use about a choice of a swarm's particles. None of this runs.
import ./swarm { Particle }

// How many of the kept particles are alive at this frame.
pub spec fn crowd(particles: [Particle], is_kept: [Bool], frame: Int) -> Int {
  require is_kept.size == particles.size

  range_list(0, particles.size).count(id => is_kept[id] and particles[id].is_alive_at(frame))
}

// How many of those are this emitter's.
pub spec fn crowd_from(emitter: Int, particles: [Particle], is_kept: [Bool], frame: Int) -> Int {
  require is_kept.size == particles.size

  range_list(0, particles.size).count(id => {
    is_kept[id] and particles[id].is_alive_at(frame) and particles[id].emitter == emitter
  })
}

pub spec fn lost_its_parent(particle: Particle, is_kept: [Bool]) -> Bool {
  particle.parent is some(parent) and parent < is_kept.size and not is_kept[parent]
}
