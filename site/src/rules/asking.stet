// The order in which particles ask for room: the held ones and then the rest, each from the most
// important, and equals by the ranks in turns.stet.
import ./crowd { lost_its_parent }
import ./effect { max_emitters }
import ./fairness { is_rival }
import ./swarm { Particle, Swarm }
import ./turns { paced }

// Each particle has one turn. None comes before its parent, or one with a better right to room.
pub spec fn is_fair_order(order: [Int], particles: [Particle], is_held: [Bool]) -> Bool {
  is_held.size == particles.size
    and every id in order { 0 <= id < particles.size }
    and every id in 0..particles.size { order.has(id) }
    and every later in 0..order.size {
      every earlier in 0..later {
        order[earlier] != order[later]
          and particles[order[earlier]].parent != order[later]
          and is_rival(order[earlier], order[later], particles, is_held)
      }
    }
}

pub fn asking_order(swarm: Swarm, is_held: [Bool]) -> List<Int> {
  proved require is_held.size == swarm.particles.size
  proved require every id, particle in swarm.particles {
    if lost_its_parent(particle, is_held) { not is_held[id] }
  }

  claim is_fair_order(result, swarm.particles, is_held)

  particles = swarm.particles
  ranks = ranks_given(swarm, is_held)

  // A parent is held if its child is, is as important, has no later rank, and wins a tie by its id.
  prove every id in 0..particles.size {
    if particles[id].parent is some(parent) {
      asking_place(particles, is_held, ranks, parent) < asking_place(particles, is_held, ranks, id)
    }
  }

  in_order(particles, is_held, ranks)
}

fn in_order(particles: [Particle], is_held: [Bool], ranks: [Int]) -> List<Int> {
  proved require is_held.size == particles.size == ranks.size
  claim every id in result { 0 <= id < particles.size }
  claim every id in 0..particles.size { result.has(id) }
  claim every later in 0..result.size {
    every earlier in 0..later {
      asking_place(particles, is_held, ranks, result[earlier])
        < asking_place(particles, is_held, ranks, result[later])
    }
  }

  var ids = List.filled_by(particles.size, id => id)
  ids.sort_by(id => asking_place(particles, is_held, ranks, id))
  ids
}

fn asking_place(
  particles: [Particle],
  is_held: [Bool],
  ranks: [Int],
  id: Int,
) -> (Int, Int, Int, Int) {
  (-Int(is_held[id]), -particles[id].importance, ranks[id], id)
}

// An emitter's held particles may have any few of its ranks, so they're spread over all of them
// again. Then equals ask for what they hold at the same pace.
fn ranks_given(swarm: Swarm, is_held: [Bool]) -> List<Int> {
  proved require is_held.size == swarm.particles.size
  claim result.size == swarm.particles.size
  claim every id, particle in swarm.particles {
    if particle.parent is some(parent) and is_held[parent] == is_held[id] {
      result[parent] <= result[id]
    }
  }

  claim never panics

  particles = swarm.particles
  var lines = List.filled(max_emitters, List<Int>())
  for id, particle in particles {
    if is_held[id] { lines[particle.emitter].push(particle.turn.rank) }
  }

  for edit line in lines { line.sort() }
  List.filled_by(particles.size, id => {
    rank = particles[id].turn.rank
    if is_held[id] { paced(rank, lines[particles[id].emitter]) } else { rank }
  })
}
