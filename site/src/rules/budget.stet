// Thinning decides which particles fit a limit. They ask for room in turn, the held ones and
// then the rest, each from the most important. A particle gets room if its parent did and there's
// space on every frame of its life. A rocket that mustn't be a dud only gets room with a spark.
import ./duds { vital_sparks }
import ./effect { EmitterId, Limit, max_emitters }
import ./swarm { Particle, Swarm, horizon }
import ./turns { paced }

// How many of the kept particles are alive at this frame.
pub spec fn crowd(particles: [Particle], is_kept: [Bool], frame: Int) -> Int {
  require is_kept.size == particles.size

  range_list(0, particles.size).count(id => is_kept[id] and particles[id].is_alive_at(frame))
}

// How many of those are this emitter's.
pub spec fn crowd_from(emitter: Int, particles: [Particle], is_kept: [Bool], frame: Int) -> Int {
  require is_kept.size == particles.size

  range_list(0, particles.size).count(id => {
    is_kept[id] and particles[id].is_alive_at(frame) and particles[id].emitter == emitter
  })
}

pub spec fn lost_its_parent(particle: Particle, is_kept: [Bool]) -> Bool {
  particle.parent is some(parent) and parent < is_kept.size and not is_kept[parent]
}

// Whether the first of these particles may take room that the second needs.
pub spec fn is_rival(other: Int, id: Int, particles: [Particle], is_held: [Bool]) -> Bool {
  require is_held.size == particles.size, 0 <= other < particles.size, 0 <= id < particles.size

  is_as_important = particles[other].importance >= particles[id].importance
  if is_held[id] { is_held[other] and is_as_important } else { is_held[other] or is_as_important }
}

// How many of a particle's rivals are kept, and alive at this frame.
pub spec fn rivals(
  id: Int,
  particles: [Particle],
  is_held: [Bool],
  is_kept: [Bool],
  frame: Int,
) -> Int {
  require is_held.size == is_kept.size == particles.size, 0 <= id < particles.size

  range_list(0, particles.size).count(other => {
    is_kept[other]
      and particles[other].is_alive_at(frame)
      and is_rival(other, id, particles, is_held)
  })
}

// The particle is kept, or its parent isn't, or at some moment of its life its rivals use up the
// limit.
pub spec fn is_settled(
  id: Int,
  particles: [Particle],
  is_held: [Bool],
  is_kept: [Bool],
  limit: Int,
) -> Bool {
  require is_held.size == is_kept.size == particles.size, 0 <= id < particles.size

  is_kept[id]
    or lost_its_parent(particles[id], is_kept)
    or any frame in particles[id].born..particles[id].dies {
      rivals(id, particles, is_held, is_kept, frame) >= limit
    }
}

// Says whether each of the swarm's particles is kept.
pub fn thin(swarm: Swarm, is_held: [Bool], limit: Limit, dudless: [EmitterId]) -> List<Bool> {
  proved require is_held.size == swarm.particles.size
  proved require every id, particle in swarm.particles {
    if lost_its_parent(particle, is_held) { not is_held[id] }
  }

  claim result.size == swarm.particles.size
  claim every frame: Int { crowd(swarm.particles, result, frame) <= limit }

  // A particle is removed if its parent is, or if it's crowded out, and for no other reason.
  claim every id, particle in swarm.particles {
    if lost_its_parent(particle, result) { not result[id] }
  }

  claim every id in 0..result.size { is_settled(id, swarm.particles, is_held, result, limit) }

  particles = swarm.particles
  order = turns(particles, is_held, ranks_given(swarm, is_held))
  sparks = vital_sparks(swarm, dudless)
  var is_kept = List.filled(particles.size, false)
  var alive = List.filled(horizon, 0)
  for turn, id in order {
    invariant is_kept.size == particles.size and alive.size == horizon
    invariant every frame in 0..horizon { alive[frame] == crowd(particles, is_kept, frame) }

    invariant every frame: Int { crowd(particles, is_kept, frame) <= limit }
    invariant every other in 0..particles.size {
      if is_kept[other] {
        order[..turn].has(other) and not lost_its_parent(particles[other], is_kept)
      }
    }

    invariant every other in order[..turn] { is_settled(other, particles, is_held, is_kept, limit) }

    particle = particles[id]
    if is_kept[id] { continue }
    if particle.parent is some(parent) and not is_kept[parent] {
      // A held rocket that had no room for a held spark may still be kept with another.
      if sparks[parent].is_empty() { continue }
      if not has_room(particle, alive, limit) or not has_room(particles[parent], alive, limit) {
        continue
      }

      keep(parent, particles, edit is_kept, edit alive)
    } else if not has_room(particle, alive, limit) {
      continue
    } else if not sparks[id].is_empty() {
      // Only a held spark may take room ahead of held particles.
      spark = sparks[id].first_where(
        it => is_held[it] == is_held[id] and has_room(particles[it], alive, limit)
      ) else continue
      keep(spark, particles, edit is_kept, edit alive)
    }

    keep(id, particles, edit is_kept, edit alive)
  }

  is_kept
}

fn has_room(particle: Particle, alive: [Int], limit: Int) -> Bool {
  alive[particle.born..particle.dies].all(count => count < limit)
}

fn keep(id: Int, particles: [Particle], edit is_kept: List<Bool>, edit alive: List<Int>) {
  is_kept[id] = true
  for frame in particles[id].born..particles[id].dies { alive[frame] += 1 }
}

// The order in which particles ask for room. A parent's turn comes before its children's.
fn turns(particles: [Particle], is_held: [Bool], ranks: [Int]) -> List<Int> {
  proved require is_held.size == particles.size == ranks.size
  claim every id in result { 0 <= id < particles.size }
  claim every id in 0..particles.size { result.has(id) }
  claim every later in 0..result.size {
    every earlier in 0..later {
      place(particles, is_held, ranks, result[earlier])
        < place(particles, is_held, ranks, result[later])
    }
  }

  var ids = List.filled_by(particles.size, id => id)
  ids.sort_by(id => place(particles, is_held, ranks, id))
  ids
}

fn place(particles: [Particle], is_held: [Bool], ranks: [Int], id: Int) -> (Int, Int, Int, Int) {
  (-Int(is_held[id]), -particles[id].importance, ranks[id], id)
}

// An emitter's held particles may have any few of its ranks, so they're spread over all of them
// again. Then equals ask for what they hold at the same pace.
fn ranks_given(swarm: Swarm, is_held: [Bool]) -> List<Int> {
  proved require is_held.size == swarm.particles.size
  claim result.size == swarm.particles.size
  claim every id, particle in swarm.particles {
    if particle.parent is some(parent) and is_held[parent] == is_held[id] {
      result[parent] <= result[id]
    }
  }

  claim never panics

  particles = swarm.particles
  var lines = List.filled(max_emitters, List<Int>())
  for id, particle in particles {
    if is_held[id] { lines[particle.emitter].push(particle.turn.rank) }
  }

  for edit line in lines { line.sort() }
  List.filled_by(particles.size, id => {
    rank = particles[id].turn.rank
    if is_held[id] { paced(rank, lines[particles[id].emitter]) } else { rank }
  })
}

proof fn keeping_adds_one(id: Int, particles: [Particle], is_held: [Bool], is_kept: [Bool]) {
  require is_held.size == is_kept.size == particles.size, 0 <= id < particles.size, not is_kept[id]

  spec after = is_kept.with_item_at(id, true)
  claim every frame: Int {
    crowd(particles, after, frame)
      == crowd(particles, is_kept, frame) + Int(particles[id].is_alive_at(frame))
  }

  claim every other in 0..particles.size {
    every frame: Int {
      rivals(other, particles, is_held, after, frame)
        >= rivals(other, particles, is_held, is_kept, frame)
    }
  }
}

proof fn all_are_rivals(id: Int, particles: [Particle], is_held: [Bool], is_kept: [Bool]) {
  require is_held.size == is_kept.size == particles.size, 0 <= id < particles.size
  require every other in 0..particles.size {
    if is_kept[other] { is_rival(other, id, particles, is_held) }
  }

  claim every frame: Int {
    rivals(id, particles, is_held, is_kept, frame) == crowd(particles, is_kept, frame)
  }
}
