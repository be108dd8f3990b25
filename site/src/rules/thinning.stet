// Thinning decides which particles fit a limit. They ask for room in turn, the held ones and
// then the rest, each from the most important. A particle gets room if its parent did and there's
// space on every frame of its life. A rocket that mustn't be a dud only gets room with a spark,
// which has the rocket's own right to it. fairness.stet defines the words in the claims.
import ./asking { asking_order }
import ./crowd { crowd, lost_its_parent }
import ./duds { has_no_duds, vital_sparks }
import ./effect { EmitterId, Limit }
import ./fairness { is_all_settled, keeps_the_held_if_they_fit }
import ./swarm { Particle, Swarm, horizon }
import ./thinning_proof {
  counts_the_kept, favored_after, is_due, is_on_course, keeping_adds_one, turn_is_fair,
}

// What a particle gets in its turn.
pub type Room = refused | alone | with_spark(Int)

// Says whether each of the swarm's particles is kept.
pub fn thin(swarm: Swarm, is_held: [Bool], limit: Limit, dudless: [EmitterId]) -> List<Bool> {
  proved require is_held.size == swarm.particles.size
  proved require every id, particle in swarm.particles {
    if lost_its_parent(particle, is_held) { not is_held[id] }
  }

  claim result.size == swarm.particles.size
  claim every frame: Int { crowd(swarm.particles, result, frame) <= limit }

  // A particle is removed if its parent is, or if it's crowded out or a dud, and for no other
  // reason.
  claim every id, particle in swarm.particles {
    if lost_its_parent(particle, result) { not result[id] }
  }

  claim is_all_settled(swarm.particles, is_held, result, limit, dudless)
  claim has_no_duds(swarm.particles, result, dudless)
  claim keeps_the_held_if_they_fit(swarm.particles, is_held, result, limit, dudless)

  particles = swarm.particles
  order = asking_order(swarm, is_held)
  sparks = vital_sparks(swarm, dudless)
  var is_kept = List.filled(particles.size, false)
  var alive = List.filled(horizon, 0)
  spec var is_favored = is_held
  for turn, id in order {
    // thinning_proof.stet says what these mean, and why each turn keeps them true.
    invariant counts_the_kept(alive, particles, is_kept)
    invariant is_on_course(turn, order, particles, is_held, is_favored, is_kept, limit, dudless)

    // A spark may have had room already, in its rocket's turn.
    if is_kept[id] { continue }
    room = room_for(id, swarm, sparks[id], is_held, is_kept, alive, limit)
    proof turn_is_fair(
      turn, order, room, swarm, sparks, is_held, is_favored, is_kept, limit, dudless,
    )
    spec is_favored = favored_after(room, id, is_held, is_favored)
    if room != :refused { keep(id, particles, edit is_kept, edit alive) }
    if room is :with_spark(spark) { keep(spark, particles, edit is_kept, edit alive) }
  }

  is_kept
}

// `sparks` are those that the particle needs one of, if it's a rocket that mustn't be a dud.
fn room_for(
  id: Int,
  swarm: Swarm,
  sparks: [Int],
  is_held: [Bool],
  is_kept: [Bool],
  alive: [Int],
  limit: Int,
) -> Room {
  spec all = swarm.particles

  proved require is_held.size == all.size and counts_the_kept(alive, all, is_kept)
  proved require 0 <= id < all.size and every spark in sparks { 0 <= spark < all.size }
  claim is_due(result, id, all, sparks, is_held, is_kept, limit)

  particles = swarm.particles
  if particles[id].parent is some(parent) and not is_kept[parent] { return :refused }
  if not has_room(particles[id], alive, limit) { return :refused }
  if sparks.is_empty() { return :alone }

  // If no held spark has room, another stands in.
  spark = sparks.first_where(it => is_held[it] and has_room(particles[it], alive, limit))
    else sparks.first_where(it => has_room(particles[it], alive, limit))
    else return :refused
  :with_spark(spark)
}

fn has_room(particle: Particle, alive: [Int], limit: Int) -> Bool {
  claim result == every frame in particle.born..particle.dies { alive[frame] < limit }

  alive[particle.born..particle.dies].all(count => count < limit)
}

fn keep(id: Int, particles: [Particle], edit is_kept: List<Bool>, edit alive: List<Int>) {
  proved require counts_the_kept(alive, particles, is_kept),
    0 <= id < particles.size,
    not is_kept[id]
  claim identical(is_kept, (old is_kept).with_item_at(id, true))
  claim counts_the_kept(alive, particles, is_kept)
  claim every frame: Int {
    crowd(particles, is_kept, frame)
      == crowd(particles, old is_kept, frame) + Int(particles[id].is_alive_at(frame))
  }

  proof keeping_adds_one(id, particles, is_kept)
  is_kept[id] = true
  for frame in particles[id].born..particles[id].dies { alive[frame] += 1 }
}
