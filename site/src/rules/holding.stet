// Chooses the particles that the minimums hold. It knows nothing of the limit.
//
// An emitter with a minimum starts by holding all of its particles. From its last turn to its
// first, it then lets go of each one that it can do without. The early turns are spread evenly, and
// so is what's left. A rocket that mustn't be a dud goes with its last spark, or else both stay.
import ./budget { crowd_from }
import ./census { Census }
import ./duds { vital_sparks }
import ./effect { Effect, EmitterId, Percent, max_emitters }
import ./swarm { Particle }
import ./version { Version }

// What an emitter's minimum asks for on this frame, which is its share rounded up.
pub spec fn need(emitter: EmitterId, original: Version, effect: Effect, frame: Int) -> Int {
  all = crowd_from(emitter, original.swarm.particles, original.is_kept, frame)
  (all * effect.minimum_of(emitter) + 99) / 100
}

// Every emitter has what its minimum asks for, on every frame of the timeline.
pub spec fn meets_the_minimums(is_kept: [Bool], original: Version, effect: Effect) -> Bool {
  require is_kept.size == original.is_kept.size

  every emitter: EmitterId {
    every frame in 0..effect.length() {
      crowd_from(emitter, original.swarm.particles, is_kept, frame)
        >= need(emitter, original, effect, frame)
    }
  }
}

// Without this particle, a held one would have no parent, or its emitter would be short on a frame.
pub spec fn is_needed(id: Int, is_held: [Bool], original: Version, effect: Effect) -> Bool {
  require is_held.size == original.is_kept.size, 0 <= id < is_held.size

  particles = original.swarm.particles
  emitter = particles[id].emitter
  any child in 0..particles.size { is_held[child] and particles[child].parent == id }
    or any frame in particles[id].born..min(particles[id].dies, effect.length()) {
      crowd_from(emitter, particles, is_held, frame) == need(emitter, original, effect, frame)
    }
}

pub fn hold(original: Version, effect: Effect) -> Version {
  proved require not original.is_kept.has(false)
  proved require every particle in original.swarm.particles { particle.born < effect.length() }
  claim identical(result.swarm, original.swarm)
  claim meets_the_minimums(result.is_kept, original, effect)
  claim every id, particle in original.swarm.particles {
    if result.is_kept[id] {
      effect.minimum_of(particle.emitter) > 0 and is_needed(id, result.is_kept, original, effect)
    }
  }

  (particles, length) = (original.swarm.particles, effect.length())
  var is_held = particles.map(particle => effect.minimum_of(particle.emitter) > 0)
  var spare = spare_counts(original.only(is_held), effect)
  var has_held_child = List.filled(particles.size, false)
  sparks = vital_sparks(original.swarm, effect.dudless())
  order = last_turn_first(particles, is_held)
  for turn, id in order {
    invariant is_held.size == has_held_child.size == particles.size
    invariant spare.size == max_emitters and spare.all(counts => counts.size == length)
    invariant every emitter: EmitterId {
      every frame in 0..length {
        0
          <= spare[emitter][frame]
          == crowd_from(emitter, particles, is_held, frame) - need(emitter, original, effect, frame)
      }
    }

    invariant every other in 0..particles.size {
      if is_held[other] { order.has(other) }
    }

    invariant every later in turn..order.size { is_held[order[later]] }
    invariant every other in 0..particles.size {
      if is_held[other] and particles[other].parent is some(parent) { is_held[parent] }
    }

    invariant every other in 0..particles.size {
      has_held_child[other] == any earlier in 0..turn {
        is_held[order[earlier]] and particles[order[earlier]].parent == other
      }
    }

    invariant every earlier in 0..turn {
      other = order[earlier]
      if is_held[other] {
        has_held_child[other]
          or any frame in particles[other].born..min(particles[other].dies, length) {
            spare[particles[other].emitter][frame] == 0
          }
      }
    }

    if not is_held[id] { continue }
    particle = particles[id]
    first = if particle.parent is some(rocket) and is_last_held(id, sparks[rocket], is_held) {
      rocket
    } else {
      id
    }

    (start, end) = (particles[first].born, min(particle.dies, length))
    if has_held_child[id] or spare[particle.emitter][start..end].has(0) {
      if particle.parent is some(parent) { has_held_child[parent] = true }
      continue
    }

    proof letting_go_takes_one(id, particles, is_held)
    is_held[id] = false
    is_held[first] = false
    spec before = spare
    use_spare(edit spare[particle.emitter], start, end)
    prove identical(spare, before.with_item_at(particle.emitter, spare[particle.emitter]))
    prove every emitter: EmitterId {
      every frame in 0..length {
        0
          <= spare[emitter][frame]
          == before[emitter][frame]
            - Int(particle.is_alive_at(frame) and particle.emitter == emitter)
      }
    }
  }

  original.only(is_held)
}

fn is_last_held(id: Int, sparks: [Int], is_held: [Bool]) -> Bool {
  not sparks.is_empty() and sparks.all(spark => spark == id or not is_held[spark])
}

// For each emitter's id and each frame, how many particles are alive beyond its minimum.
fn spare_counts(version: Version, effect: Effect) -> List<List<Int>> {
  alive = Census.of(version, effect.length()).by_emitter
  List.filled_by(max_emitters, id => {
    minimum = effect.minimum_of(id)
    alive[id].map(count => count - share_of(count, minimum))
  })
}

fn use_spare(edit counts: List<Int>, start: Size, end: Size) {
  proved require end <= counts.size and every frame in start..end { counts[frame] > 0 }
  claim counts.size == old counts.size
  claim every frame in 0..counts.size {
    counts[frame] == (old counts)[frame] - Int(start <= frame < end)
  }

  for frame in start..end { counts[frame] -= 1 }
}

fn share_of(count: Int, minimum: Percent) -> Int { (count * minimum).ceil_div(100) }

// Children come before their parent.
fn last_turn_first(particles: [Particle], is_held: [Bool]) -> List<Int> {
  proved require is_held.size == particles.size
  claim every id in result { 0 <= id < particles.size and is_held[id] }
  claim every id in 0..particles.size {
    if is_held[id] { result.has(id) }
  }

  claim every later in 0..result.size {
    every earlier in 0..later {
      place(particles, result[earlier]) < place(particles, result[later])
    }
  }

  var ids = List.filled_by(particles.size, id => id).filter(id => is_held[id])
  ids.sort_by(id => place(particles, id))
  ids
}

fn place(particles: [Particle], id: Int) -> (Int, Int) { (-particles[id].turn.rank, -id) }

proof fn letting_go_takes_one(id: Int, particles: [Particle], is_held: [Bool]) {
  require is_held.size == particles.size, 0 <= id < particles.size, is_held[id]
  claim every emitter: Int {
    every frame: Int {
      crowd_from(emitter, particles, is_held.with_item_at(id, false), frame)
        == crowd_from(emitter, particles, is_held, frame)
          - Int(particles[id].is_alive_at(frame) and particles[id].emitter == emitter)
    }
  }
}
