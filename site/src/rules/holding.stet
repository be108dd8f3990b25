// Chooses the particles that the minimums hold. It knows nothing of the limit.
//
// An emitter with a minimum starts by holding all of its particles. From its last turn to its
// first, it then lets go of each one that it can do without. The early turns are spread evenly, and
// so is what's left.
import ./census { Census }
import ./effect { Effect, Percent, max_emitters }
import ./swarm { Particle }
import ./version { Version }

pub fn hold(original: Version, effect: Effect) -> Version {
  (particles, length) = (original.swarm.particles, effect.length())
  var is_held = particles.map(particle => effect.minimum_of(particle.emitter) > 0)
  var spare = spare_counts(original.only(is_held), effect)
  var has_held_child = List.filled(particles.size, false)
  for id in last_turn_first(particles, is_held) {
    particle = particles[id]
    end = min(particle.dies, length)
    if has_held_child[id] or spare[particle.emitter][particle.born..end].has(0) {
      if particle.parent is some(parent) { has_held_child[parent] = true }
      continue
    }

    is_held[id] = false
    for frame in particle.born..end { spare[particle.emitter][frame] -= 1 }
  }

  original.only(is_held)
}

// For each emitter's id and each frame, how many particles are alive beyond its minimum.
fn spare_counts(version: Version, effect: Effect) -> List<List<Int>> {
  alive = Census.of(version, effect.length()).by_emitter
  List.filled_by(max_emitters, id => {
    minimum = effect.minimum_of(id)
    alive[id].map(count => count - share_of(count, minimum))
  })
}

fn share_of(count: Int, minimum: Percent) -> Int { (count * minimum).ceil_div(100) }

// Children come before their parent.
fn last_turn_first(particles: [Particle], is_held: [Bool]) -> List<Int> {
  var ids = List.filled_by(particles.size, id => id).filter(id => is_held[id])
  ids.sort_by(id => (-particles[id].turn.rank, -id))
  ids
}
