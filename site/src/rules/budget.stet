// Thinning decides which particles fit a limit. They ask for room in turn, the held ones and
// then the rest, each from the most important. A particle gets room if its parent did and there's
// space on every frame of its life. A rocket that mustn't be a dud only gets room with a spark,
// which has the rocket's own right to it.
import ./duds { has_no_duds, is_vital, needs_a_spark, sparks_are_alike, vital_sparks }
import ./effect { EmitterId, Limit, max_emitters }
import ./swarm { Particle, Swarm, horizon }
import ./turns { paced }

// How many of the kept particles are alive at this frame.
pub spec fn crowd(particles: [Particle], is_kept: [Bool], frame: Int) -> Int {
  require is_kept.size == particles.size

  range_list(0, particles.size).count(id => is_kept[id] and particles[id].is_alive_at(frame))
}

// How many of those are this emitter's.
pub spec fn crowd_from(emitter: Int, particles: [Particle], is_kept: [Bool], frame: Int) -> Int {
  require is_kept.size == particles.size

  range_list(0, particles.size).count(id => {
    is_kept[id] and particles[id].is_alive_at(frame) and particles[id].emitter == emitter
  })
}

pub spec fn lost_its_parent(particle: Particle, is_kept: [Bool]) -> Bool {
  particle.parent is some(parent) and parent < is_kept.size and not is_kept[parent]
}

// Whether the first of these particles may take room that the second needs. The favored ones are
// those that are held, or that stand in for a held spark.
pub spec fn is_rival(other: Int, id: Int, particles: [Particle], is_favored: [Bool]) -> Bool {
  require is_favored.size == particles.size, 0 <= other < particles.size, 0 <= id < particles.size

  is_as_important = particles[other].importance >= particles[id].importance
  if is_favored[id] {
    is_favored[other] and is_as_important
  } else {
    is_favored[other] or is_as_important
  }
}

// How many of a particle's rivals are kept, and alive at this frame.
pub spec fn rivals(
  id: Int,
  particles: [Particle],
  is_favored: [Bool],
  is_kept: [Bool],
  frame: Int,
) -> Int {
  require is_favored.size == is_kept.size == particles.size, 0 <= id < particles.size

  range_list(0, particles.size).count(other => {
    is_kept[other]
      and particles[other].is_alive_at(frame)
      and is_rival(other, id, particles, is_favored)
  })
}

// At some moment in the life of `during`, the particle's rivals use up the limit.
pub spec fn is_crowded_out(
  id: Int,
  during: Particle,
  particles: [Particle],
  is_favored: [Bool],
  is_kept: [Bool],
  limit: Int,
) -> Bool {
  require is_favored.size == is_kept.size == particles.size, 0 <= id < particles.size

  any frame in during.born..during.dies {
    rivals(id, particles, is_favored, is_kept, frame) >= limit
  }
}

// The rocket's own rivals leave no room for any of its sparks, whether or not those are held.
pub spec fn has_no_room_to_burst(
  id: Int,
  particles: [Particle],
  is_favored: [Bool],
  is_kept: [Bool],
  limit: Int,
) -> Bool {
  require is_favored.size == is_kept.size == particles.size, 0 <= id < particles.size

  every spark in 0..particles.size {
    if particles[spark].parent == id {
      is_crowded_out(id, particles[spark], particles, is_favored, is_kept, limit)
    }
  }
}

// The particle is kept, or its parent isn't, or it's crowded out, or it would be a dud.
pub spec fn is_settled(
  id: Int,
  particles: [Particle],
  is_favored: [Bool],
  is_kept: [Bool],
  limit: Int,
  dudless: [EmitterId],
) -> Bool {
  require is_favored.size == is_kept.size == particles.size, 0 <= id < particles.size

  is_kept[id]
    or lost_its_parent(particles[id], is_kept)
    or is_crowded_out(id, particles[id], particles, is_favored, is_kept, limit)
    or (needs_a_spark(id, particles, dudless)
      and has_no_room_to_burst(id, particles, is_favored, is_kept, limit))
}

// A stand-in is a kept spark of a held rocket that mustn't be a dud. Every other favored spark of
// that rocket is a held one that's left out, and that would have had no room without it either.
spec fn stands_in(
  id: Int,
  particles: [Particle],
  is_held: [Bool],
  is_favored: [Bool],
  is_kept: [Bool],
  limit: Int,
  dudless: [EmitterId],
) -> Bool {
  require is_held.size == is_favored.size == is_kept.size == particles.size,
    0 <= id < particles.size

  is_kept[id]
    and is_vital(particles[id], dudless)
    and particles[id].parent is some(rocket)
    and rocket < is_held.size
    and is_held[rocket]
    and every other in 0..particles.size {
      if other != id and is_favored[other] and particles[other].parent == rocket {
        is_held[other]
          and not is_kept[other]
          and any frame in particles[id].dies..particles[other].dies {
            rivals(other, particles, is_favored, is_kept, frame) >= limit
          }
      }
    }
}

spec fn favors_only_stand_ins(
  particles: [Particle],
  is_held: [Bool],
  is_favored: [Bool],
  is_kept: [Bool],
  limit: Int,
  dudless: [EmitterId],
) -> Bool {
  is_held.size == is_favored.size == is_kept.size == particles.size
    and every id in 0..particles.size {
      if is_held[id] {
        is_favored[id]
      } else {
        not is_favored[id] or stands_in(id, particles, is_held, is_favored, is_kept, limit, dudless)
      }
    }
}

// Whatever is left out has a reason, given which sparks stood in.
pub spec fn is_all_settled(
  particles: [Particle],
  is_held: [Bool],
  is_kept: [Bool],
  limit: Int,
  dudless: [EmitterId],
) -> Bool {
  any is_favored: List<Bool> {
    favors_only_stand_ins(particles, is_held, is_favored, is_kept, limit, dudless)
      and every id in 0..particles.size {
        is_settled(id, particles, is_favored, is_kept, limit, dudless)
      }
  }
}

// The held particles need no more than the limit, and none of them is a dud.
pub spec fn all_fit(
  particles: [Particle],
  is_held: [Bool],
  limit: Int,
  dudless: [EmitterId],
) -> Bool {
  require is_held.size == particles.size

  has_no_duds(particles, is_held, dudless)
    and every frame: Int { crowd(particles, is_held, frame) <= limit }
}

// Says whether each of the swarm's particles is kept.
pub fn thin(swarm: Swarm, is_held: [Bool], limit: Limit, dudless: [EmitterId]) -> List<Bool> {
  proved require is_held.size == swarm.particles.size
  proved require every id, particle in swarm.particles {
    if lost_its_parent(particle, is_held) { not is_held[id] }
  }

  claim result.size == swarm.particles.size
  claim every frame: Int { crowd(swarm.particles, result, frame) <= limit }

  // A particle is removed if its parent is, or if it's crowded out or a dud, and for no other
  // reason.
  claim every id, particle in swarm.particles {
    if lost_its_parent(particle, result) { not result[id] }
  }

  claim is_all_settled(swarm.particles, is_held, result, limit, dudless)
  claim has_no_duds(swarm.particles, result, dudless)
  claim if all_fit(swarm.particles, is_held, limit, dudless) {
    every id in 0..result.size {
      if is_held[id] { result[id] }
    }
  }

  particles = swarm.particles
  ranks = ranks_given(swarm, is_held)
  order = turns(particles, is_held, ranks)
  prove every id in 0..particles.size {
    if particles[id].parent is some(parent) {
      place(particles, is_held, ranks, parent) < place(particles, is_held, ranks, id)
    }
  }

  sparks = vital_sparks(swarm, dudless)
  var is_kept = List.filled(particles.size, false)
  var alive = List.filled(horizon, 0)
  spec var is_favored = is_held
  spec fits = all_fit(particles, is_held, limit, dudless)
  for turn, id in order {
    invariant every frame in 0..horizon { alive[frame] == crowd(particles, is_kept, frame) }

    // No turn leaves a frame over the limit, or a dud for a later turn to mend.
    invariant every frame: Int { crowd(particles, is_kept, frame) <= limit }
    invariant has_no_duds(particles, is_kept, dudless)
    invariant every other in 0..particles.size {
      if is_kept[other] { not lost_its_parent(particles[other], is_kept) }
    }

    invariant favors_only_stand_ins(particles, is_held, is_favored, is_kept, limit, dudless)

    // If the held particles all fit, nothing has to stand in.
    invariant if fits {
      every other in 0..particles.size { is_favored[other] == is_held[other] }
    }

    invariant every other in 0..particles.size {
      if is_kept[other] {
        every later in turn..order.size {
          is_kept[order[later]] or is_rival(other, order[later], particles, is_favored)
        }
      }
    }

    invariant every earlier in 0..turn {
      is_settled(order[earlier], particles, is_favored, is_kept, limit, dudless)
    }

    invariant if fits {
      every earlier in 0..turn {
        if is_held[order[earlier]] { is_kept[order[earlier]] }
      }
    }

    if is_kept[id] { continue }
    proof if fits and is_held[id] { held_leave_room(particles, is_held, is_kept) }
    proof all_are_rivals(id, particles, is_favored, is_kept)
    proof sparks_are_alike(id, sparks, swarm, dudless)
    partner = partner_for(id, swarm, sparks, is_held, is_kept, alive, limit) else {
      prove lost_its_parent(particles[id], is_kept)
        or is_crowded_out(id, particles[id], particles, is_favored, is_kept, limit)
        or (not sparks[id].is_empty() and every spark in sparks[id] {
          is_crowded_out(id, particles[spark], particles, is_favored, is_kept, limit)
        })

      prove is_settled(id, particles, is_favored, is_kept, limit, dudless)
      continue
    }

    proof sparks_are_alike(partner, sparks, swarm, dudless)

    // A partner is one of the rocket's sparks, and hasn't been kept yet.
    prove not lost_its_parent(particles[id], is_kept)
    prove if partner == id {
      not needs_a_spark(id, particles, dudless)
    } else {
      not is_kept[partner]
        and particles[partner].parent == id
        and is_vital(particles[partner], dudless)
    }

    prove every earlier in 0..turn {
      place(particles, is_held, ranks, order[earlier]) < place(particles, is_held, ranks, id)
    }

    prove every earlier in 0..turn {
      particles[order[earlier]].parent != id and particles[order[earlier]].parent != partner
    }

    // A spark only stands in if each held one would outlive it, and meet a full frame then.
    prove if is_held[id] and not is_held[partner] {
      every other in 0..particles.size {
        if is_held[other] and particles[other].parent == id {
          any frame in particles[partner].dies..particles[other].dies {
            crowd(particles, is_kept, frame) >= limit
          }
        }
      }
    }

    prove if fits { is_held[partner] == is_held[id] }
    proof standing_in_is_fair(id, partner, swarm, is_held, is_favored, is_kept, limit, dudless)
    spec was_kept = is_kept
    spec was_favored = is_favored
    spec is_favored = is_favored.with_item_at(partner, is_held[id])
    keep(id, particles, edit is_kept, edit alive)
    if partner != id { keep(partner, particles, edit is_kept, edit alive) }
    proof rivals_only_grow(particles, was_favored, was_kept, is_favored, is_kept)
  }

  is_kept
}

// The spark that this particle gets room along with, or itself if it needs none. It's none if it
// gets no room.
fn partner_for(
  id: Int,
  swarm: Swarm,
  sparks: [List<Int>],
  is_held: [Bool],
  is_kept: [Bool],
  alive: [Int],
  limit: Int,
) -> Int? {
  particles = swarm.particles
  if particles[id].parent is some(parent) and not is_kept[parent] { return none }
  if not has_room(particles[id], alive, limit) { return none }
  if sparks[id].is_empty() { return id }

  // If no held spark has room, another stands in.
  sparks[id].first_where(it => is_held[it] and has_room(particles[it], alive, limit))
    else sparks[id].first_where(it => has_room(particles[it], alive, limit))
}

fn has_room(particle: Particle, alive: [Int], limit: Int) -> Bool {
  claim result == every frame in particle.born..particle.dies { alive[frame] < limit }

  alive[particle.born..particle.dies].all(count => count < limit)
}

fn keep(id: Int, particles: [Particle], edit is_kept: List<Bool>, edit alive: List<Int>) {
  proved require is_kept.size == particles.size, 0 <= id < particles.size, not is_kept[id]
  proved require alive.size == horizon
    and every frame in 0..horizon { alive[frame] == crowd(particles, is_kept, frame) }
  claim identical(is_kept, (old is_kept).with_item_at(id, true)) and alive.size == horizon
  claim every frame in 0..horizon { alive[frame] == crowd(particles, is_kept, frame) }
  claim every frame: Int {
    crowd(particles, is_kept, frame)
      == crowd(particles, old is_kept, frame) + Int(particles[id].is_alive_at(frame))
  }

  proof keeping_adds_one(id, particles, is_kept)
  is_kept[id] = true
  for frame in particles[id].born..particles[id].dies { alive[frame] += 1 }
}

// The order in which particles ask for room. A parent's turn comes before its children's.
fn turns(particles: [Particle], is_held: [Bool], ranks: [Int]) -> List<Int> {
  proved require is_held.size == particles.size == ranks.size
  claim every id in result { 0 <= id < particles.size }
  claim every id in 0..particles.size { result.has(id) }
  claim every later in 0..result.size {
    every earlier in 0..later {
      place(particles, is_held, ranks, result[earlier])
        < place(particles, is_held, ranks, result[later])
    }
  }

  var ids = List.filled_by(particles.size, id => id)
  ids.sort_by(id => place(particles, is_held, ranks, id))
  ids
}

fn place(particles: [Particle], is_held: [Bool], ranks: [Int], id: Int) -> (Int, Int, Int, Int) {
  (-Int(is_held[id]), -particles[id].importance, ranks[id], id)
}

// An emitter's held particles may have any few of its ranks, so they're spread over all of them
// again. Then equals ask for what they hold at the same pace.
fn ranks_given(swarm: Swarm, is_held: [Bool]) -> List<Int> {
  proved require is_held.size == swarm.particles.size
  claim result.size == swarm.particles.size
  claim every id, particle in swarm.particles {
    if particle.parent is some(parent) and is_held[parent] == is_held[id] {
      result[parent] <= result[id]
    }
  }

  claim never panics

  particles = swarm.particles
  var lines = List.filled(max_emitters, List<Int>())
  for id, particle in particles {
    if is_held[id] { lines[particle.emitter].push(particle.turn.rank) }
  }

  for edit line in lines { line.sort() }
  List.filled_by(particles.size, id => {
    rank = particles[id].turn.rank
    if is_held[id] { paced(rank, lines[particles[id].emitter]) } else { rank }
  })
}

proof fn keeping_adds_one(id: Int, particles: [Particle], is_kept: [Bool]) {
  require is_kept.size == particles.size, 0 <= id < particles.size, not is_kept[id]
  claim every frame: Int {
    crowd(particles, is_kept.with_item_at(id, true), frame)
      == crowd(particles, is_kept, frame) + Int(particles[id].is_alive_at(frame))
  }
}

// Keeping a particle and its partner leaves the stand-ins as they were, and may add the partner.
proof fn standing_in_is_fair(
  id: Int,
  partner: Int,
  swarm: Swarm,
  is_held: [Bool],
  is_favored: [Bool],
  is_kept: [Bool],
  limit: Int,
  dudless: [EmitterId],
) {
  spec particles = swarm.particles

  require favors_only_stand_ins(particles, is_held, is_favored, is_kept, limit, dudless)
  require 0 <= id < particles.size,
    0 <= partner < particles.size,
    not is_kept[id],
    not is_kept[partner]
  require partner == id
    or (particles[partner].parent == id and is_vital(particles[partner], dudless))
  require if is_held[partner] { is_held[id] }
  require every other in 0..particles.size {
    if is_kept[other] {
      not lost_its_parent(particles[other], is_kept) and is_rival(other, id, particles, is_favored)
    }
  }

  require every frame in particles[id].born..particles[id].dies {
    crowd(particles, is_kept, frame) < limit
  }

  require if is_held[id] and not is_held[partner] {
    every other in 0..particles.size {
      if is_held[other] and particles[other].parent == id {
        any frame in particles[partner].dies..particles[other].dies {
          crowd(particles, is_kept, frame) >= limit
        }
      }
    }
  }

  spec favored = is_favored.with_item_at(partner, is_held[id])
  spec kept = is_kept.with_item_at(id, true).with_item_at(partner, true)
  claim favors_only_stand_ins(particles, is_held, favored, kept, limit, dudless)

  rivals_only_grow(particles, is_favored, is_kept, favored, kept)
  prove every frame: Int {
    rivals(id, particles, is_favored, is_kept, frame) <= crowd(particles, is_kept, frame)
  }

  prove every other in 0..particles.size {
    if is_favored[other] and not is_held[other] {
      stands_in(other, particles, is_held, favored, kept, limit, dudless)
    }
  }

  if is_held[id] and not is_held[partner] {
    prove every other in 0..particles.size {
      if is_held[other] and particles[other].parent == id {
        every frame: Int {
          rivals(other, particles, is_favored, is_kept, frame) == crowd(particles, is_kept, frame)
        }
      }
    } by {
      if is_held[other] and particles[other].parent == id {
        all_are_rivals(other, particles, is_favored, is_kept)
      }
    }
  }
}

proof fn rivals_only_grow(
  particles: [Particle],
  was_favored: [Bool],
  was_kept: [Bool],
  is_favored: [Bool],
  is_kept: [Bool],
) {
  require was_favored.size == was_kept.size == is_favored.size == is_kept.size == particles.size
  require every id in 0..particles.size {
    if was_kept[id] { is_kept[id] and is_favored[id] == was_favored[id] }
  }

  claim every id in 0..particles.size {
    every frame: Int {
      if is_favored[id] == was_favored[id] {
        rivals(id, particles, was_favored, was_kept, frame)
          <= rivals(id, particles, is_favored, is_kept, frame)
      }
    }
  }
}

proof fn all_are_rivals(id: Int, particles: [Particle], is_favored: [Bool], is_kept: [Bool]) {
  require is_favored.size == is_kept.size == particles.size, 0 <= id < particles.size
  require every other in 0..particles.size {
    if is_kept[other] { is_rival(other, id, particles, is_favored) }
  }

  claim every frame: Int {
    rivals(id, particles, is_favored, is_kept, frame) == crowd(particles, is_kept, frame)
  }
}

// While only held particles are kept, one that isn't kept yet has left its place free.
proof fn held_leave_room(particles: [Particle], is_held: [Bool], is_kept: [Bool]) {
  require is_held.size == is_kept.size == particles.size
  require every id in 0..particles.size {
    if is_kept[id] { is_held[id] }
  }

  claim every id in 0..particles.size {
    every frame in particles[id].born..particles[id].dies {
      if is_held[id] and not is_kept[id] {
        crowd(particles, is_kept, frame) < crowd(particles, is_held, frame)
      }
    }
  }
}
