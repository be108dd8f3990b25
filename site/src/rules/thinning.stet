// Thinning decides which particles fit a limit. They ask for room in turn, the held ones and
// then the rest, each from the most important. A particle gets room if its parent did and there's
// space on every frame of its life. A rocket that mustn't be a dud only gets room with a spark,
// which has the rocket's own right to it.
import ./asking { asking_place, in_order, ranks_given }
import ./crowd { crowd, lost_its_parent }
import ./duds { has_no_duds, is_vital, needs_a_spark, sparks_are_alike, vital_sparks }
import ./effect { EmitterId, Limit }
import ./fairness {
  all_fit, favors_only_stand_ins, is_all_settled, is_crowded_out, is_rival, is_settled,
  keeps_the_held_if_they_fit,
}
import ./swarm { Particle, Swarm, horizon }
import ./thinning_proof {
  all_are_rivals, held_leave_room, keeping_adds_one, rivals_only_grow, standing_in_is_fair,
}

// Says whether each of the swarm's particles is kept.
pub fn thin(swarm: Swarm, is_held: [Bool], limit: Limit, dudless: [EmitterId]) -> List<Bool> {
  proved require is_held.size == swarm.particles.size
  proved require every id, particle in swarm.particles {
    if lost_its_parent(particle, is_held) { not is_held[id] }
  }

  claim result.size == swarm.particles.size
  claim every frame: Int { crowd(swarm.particles, result, frame) <= limit }

  // A particle is removed if its parent is, or if it's crowded out or a dud, and for no other
  // reason.
  claim every id, particle in swarm.particles {
    if lost_its_parent(particle, result) { not result[id] }
  }

  claim is_all_settled(swarm.particles, is_held, result, limit, dudless)
  claim has_no_duds(swarm.particles, result, dudless)
  claim keeps_the_held_if_they_fit(swarm.particles, is_held, result, limit, dudless)

  particles = swarm.particles
  ranks = ranks_given(swarm, is_held)
  order = in_order(particles, is_held, ranks)
  prove every id in 0..particles.size {
    if particles[id].parent is some(parent) {
      asking_place(particles, is_held, ranks, parent) < asking_place(particles, is_held, ranks, id)
    }
  }

  sparks = vital_sparks(swarm, dudless)
  var is_kept = List.filled(particles.size, false)
  var alive = List.filled(horizon, 0)
  spec var is_favored = is_held
  spec fits = all_fit(particles, is_held, limit, dudless)
  for turn, id in order {
    invariant every frame in 0..horizon { alive[frame] == crowd(particles, is_kept, frame) }

    // No turn leaves a frame over the limit, or a dud for a later turn to mend.
    invariant every frame: Int { crowd(particles, is_kept, frame) <= limit }
    invariant has_no_duds(particles, is_kept, dudless)
    invariant every other in 0..particles.size {
      if is_kept[other] { not lost_its_parent(particles[other], is_kept) }
    }

    invariant favors_only_stand_ins(particles, is_held, is_favored, is_kept, limit, dudless)

    // If the held particles all fit, nothing has to stand in.
    invariant if fits {
      every other in 0..particles.size { is_favored[other] == is_held[other] }
    }

    invariant every other in 0..particles.size {
      if is_kept[other] {
        every later in turn..order.size {
          is_kept[order[later]] or is_rival(other, order[later], particles, is_favored)
        }
      }
    }

    invariant every earlier in 0..turn {
      is_settled(order[earlier], particles, is_favored, is_kept, limit, dudless)
    }

    invariant if fits {
      every earlier in 0..turn {
        if is_held[order[earlier]] { is_kept[order[earlier]] }
      }
    }

    if is_kept[id] { continue }
    proof if fits and is_held[id] { held_leave_room(particles, is_held, is_kept) }
    proof all_are_rivals(id, particles, is_favored, is_kept)
    proof sparks_are_alike(id, sparks, swarm, dudless)
    partner = partner_for(id, swarm, sparks, is_held, is_kept, alive, limit) else {
      prove lost_its_parent(particles[id], is_kept)
        or is_crowded_out(id, particles[id], particles, is_favored, is_kept, limit)
        or (not sparks[id].is_empty() and every spark in sparks[id] {
          is_crowded_out(id, particles[spark], particles, is_favored, is_kept, limit)
        })

      prove is_settled(id, particles, is_favored, is_kept, limit, dudless)
      continue
    }

    proof sparks_are_alike(partner, sparks, swarm, dudless)

    // A partner is one of the rocket's sparks, and hasn't been kept yet.
    prove not lost_its_parent(particles[id], is_kept)
    prove if partner == id {
      not needs_a_spark(id, particles, dudless)
    } else {
      not is_kept[partner]
        and particles[partner].parent == id
        and is_vital(particles[partner], dudless)
    }

    prove every earlier in 0..turn {
      asking_place(particles, is_held, ranks, order[earlier])
        < asking_place(particles, is_held, ranks, id)
    }

    prove every earlier in 0..turn {
      particles[order[earlier]].parent != id and particles[order[earlier]].parent != partner
    }

    // A spark only stands in if each held one would outlive it, and meet a full frame then.
    prove if is_held[id] and not is_held[partner] {
      every other in 0..particles.size {
        if is_held[other] and particles[other].parent == id {
          any frame in particles[partner].dies..particles[other].dies {
            crowd(particles, is_kept, frame) >= limit
          }
        }
      }
    }

    prove if fits { is_held[partner] == is_held[id] }
    proof standing_in_is_fair(id, partner, swarm, is_held, is_favored, is_kept, limit, dudless)
    spec was_kept = is_kept
    spec was_favored = is_favored
    spec is_favored = is_favored.with_item_at(partner, is_held[id])
    keep(id, particles, edit is_kept, edit alive)
    if partner != id { keep(partner, particles, edit is_kept, edit alive) }
    proof rivals_only_grow(particles, was_favored, was_kept, is_favored, is_kept)
  }

  is_kept
}

// The spark that this particle gets room along with, or itself if it needs none. It's none if it
// gets no room.
fn partner_for(
  id: Int,
  swarm: Swarm,
  sparks: [List<Int>],
  is_held: [Bool],
  is_kept: [Bool],
  alive: [Int],
  limit: Int,
) -> Int? {
  particles = swarm.particles
  if particles[id].parent is some(parent) and not is_kept[parent] { return none }
  if not has_room(particles[id], alive, limit) { return none }
  if sparks[id].is_empty() { return id }

  // If no held spark has room, another stands in.
  sparks[id].first_where(it => is_held[it] and has_room(particles[it], alive, limit))
    else sparks[id].first_where(it => has_room(particles[it], alive, limit))
}

fn has_room(particle: Particle, alive: [Int], limit: Int) -> Bool {
  claim result == every frame in particle.born..particle.dies { alive[frame] < limit }

  alive[particle.born..particle.dies].all(count => count < limit)
}

fn keep(id: Int, particles: [Particle], edit is_kept: List<Bool>, edit alive: List<Int>) {
  proved require is_kept.size == particles.size, 0 <= id < particles.size, not is_kept[id]
  proved require alive.size == horizon
    and every frame in 0..horizon { alive[frame] == crowd(particles, is_kept, frame) }
  claim identical(is_kept, (old is_kept).with_item_at(id, true)) and alive.size == horizon
  claim every frame in 0..horizon { alive[frame] == crowd(particles, is_kept, frame) }
  claim every frame: Int {
    crowd(particles, is_kept, frame)
      == crowd(particles, old is_kept, frame) + Int(particles[id].is_alive_at(frame))
  }

  proof keeping_adds_one(id, particles, is_kept)
  is_kept[id] = true
  for frame in particles[id].born..particles[id].dies { alive[frame] += 1 }
}
