// Thinning decides which particles fit a limit. They ask for room in turn, the most important
// first, and each gets it if its parent did and there's space on every frame of its life.
import ./effect { Limit, least_importance }
import ./swarm { Particle, Swarm, horizon }

// How many of the kept particles are alive at this frame, and are at least this important.
pub spec fn crowd(particles: [Particle], is_kept: [Bool], frame: Int, importance: Int) -> Int {
  require is_kept.size == particles.size

  range_list(0, particles.size).count(id => {
    is_kept[id] and particles[id].is_alive_at(frame) and particles[id].importance >= importance
  })
}

pub spec fn lost_its_parent(particle: Particle, is_kept: [Bool]) -> Bool {
  particle.parent is some(parent) and parent < is_kept.size and not is_kept[parent]
}

// At some moment of its life, the limit is used up by particles that are at least as important.
pub spec fn is_crowded_out(id: Int, particles: [Particle], is_kept: [Bool], limit: Int) -> Bool {
  require is_kept.size == particles.size, 0 <= id < particles.size

  particle = particles[id]
  any frame in particle.born..particle.dies {
    crowd(particles, is_kept, frame, particle.importance) >= limit
  }
}

// The particle is kept, or there's a good reason why not.
pub spec fn is_settled(id: Int, particles: [Particle], is_kept: [Bool], limit: Int) -> Bool {
  require is_kept.size == particles.size, 0 <= id < particles.size

  is_kept[id]
    or lost_its_parent(particles[id], is_kept)
    or is_crowded_out(id, particles, is_kept, limit)
}

// Says whether each of the swarm's particles is kept.
pub fn thin(swarm: Swarm, limit: Limit) -> List<Bool> {
  claim result.size == swarm.particles.size
  claim every frame: Int {
    crowd(swarm.particles, result, frame, least_importance) <= limit
  }

  // A particle is removed if its parent is, or if it's crowded out, and for no other reason.
  claim every id, particle in swarm.particles {
    if lost_its_parent(particle, result) { not result[id] }
  }

  claim every id in 0..result.size { is_settled(id, swarm.particles, result, limit) }

  particles = swarm.particles
  order = turns(particles)
  var is_kept = List.filled(particles.size, false)
  var alive = List.filled(horizon, 0)
  for turn, id in order {
    invariant is_kept.size == particles.size and alive.size == horizon
    invariant every frame in 0..horizon {
      alive[frame] == crowd(particles, is_kept, frame, least_importance)
    }

    invariant every frame: Int { crowd(particles, is_kept, frame, least_importance) <= limit }
    invariant every other in 0..particles.size {
      if is_kept[other] {
        order[..turn].has(other) and not lost_its_parent(particles[other], is_kept)
      }
    }

    invariant every other in order[..turn] { is_settled(other, particles, is_kept, limit) }

    particle = particles[id]
    if particle.parent is some(parent) and not is_kept[parent] { continue }
    if alive[particle.born..particle.dies].any(count => count >= limit) {
      proof all_are_as_important(particles, is_kept, particle.importance)
      continue
    }

    proof keeping_adds_one(particles, is_kept, id)
    is_kept[id] = true
    for frame in particle.born..particle.dies { alive[frame] += 1 }
  }

  is_kept
}

// The order in which particles ask for room. A parent's turn comes before its children's.
fn turns(particles: [Particle]) -> List<Int> {
  claim every id in result { 0 <= id < particles.size }
  claim every id in 0..particles.size { result.has(id) }
  claim every later in 0..result.size {
    every earlier in 0..later {
      place(particles, result[earlier]) < place(particles, result[later])
    }
  }

  var ids = List.filled_by(particles.size, id => id)
  ids.sort_by(id => place(particles, id))
  ids
}

fn place(particles: [Particle], id: Int) -> (Int, Int, Int) {
  (-particles[id].importance, particles[id].turn.rank, id)
}

proof fn keeping_adds_one(particles: [Particle], is_kept: [Bool], id: Int) {
  require is_kept.size == particles.size, 0 <= id < particles.size, not is_kept[id]
  claim every frame: Int {
    every importance: Int {
      crowd(particles, is_kept.with_item_at(id, true), frame, importance)
        == crowd(particles, is_kept, frame, importance)
          + Int(particles[id].is_alive_at(frame) and particles[id].importance >= importance)
    }
  }
}

proof fn all_are_as_important(particles: [Particle], is_kept: [Bool], importance: Int) {
  require is_kept.size == particles.size
  require every id, particle in particles {
    if is_kept[id] { particle.importance >= importance }
  }

  claim every frame: Int {
    crowd(particles, is_kept, frame, importance)
      == crowd(particles, is_kept, frame, least_importance)
  }
}
