// Why `thin` keeps its claims: what's true before each turn, and that each turn keeps it true. None
// of this runs, and the claims don't depend on its wording.
import ./asking { is_fair_order }
import ./crowd { crowd, lost_its_parent }
import ./duds { has_no_duds, is_vital, lists_vital_sparks, sparks_are_alike }
import ./effect { EmitterId }
import ./fairness {
  all_fit, favors_only_stand_ins, is_crowded_out, is_rival, is_settled, rivals, stands_in,
}
import ./swarm { Particle, Swarm, horizon }
import ./thinning { Room }

pub spec fn counts_the_kept(alive: [Int], particles: [Particle], is_kept: [Bool]) -> Bool {
  is_kept.size == particles.size
    and alive.size == horizon
    and every frame in 0..horizon { alive[frame] == crowd(particles, is_kept, frame) }
}

// What's true once this many turns are over.
pub spec fn is_on_course(
  turn: Int,
  order: [Int],
  particles: [Particle],
  is_held: [Bool],
  is_favored: [Bool],
  is_kept: [Bool],
  limit: Int,
  dudless: [EmitterId],
) -> Bool {
  require is_fair_order(order, particles, is_held), 0 <= turn <= order.size

  favors_only_stand_ins(particles, is_held, is_favored, is_kept, limit, dudless)
    // No turn leaves a frame over the limit, or a dud or an orphan for a later turn to mend.
    and every frame: Int { crowd(particles, is_kept, frame) <= limit }
    and has_no_duds(particles, is_kept, dudless)
    and every id in 0..particles.size {
      if is_kept[id] { not lost_its_parent(particles[id], is_kept) }
    }
    // Whatever is kept is a rival of all that are still to ask, and those that asked are settled.
    and every id in 0..particles.size {
      if is_kept[id] {
        every later in turn..order.size {
          is_kept[order[later]] or is_rival(id, order[later], particles, is_favored)
        }
      }
    }
    and every earlier in 0..turn {
      is_settled(order[earlier], particles, is_favored, is_kept, limit, dudless)
    }
    // If the held particles all fit, nothing has to stand in, and each is kept in its turn.
    and if all_fit(particles, is_held, limit, dudless) {
      every id in 0..particles.size { is_favored[id] == is_held[id] } and every earlier in 0..turn {
        if is_held[order[earlier]] { is_kept[order[earlier]] }
      }
    }
}

spec fn fits(particle: Particle, particles: [Particle], is_kept: [Bool], limit: Int) -> Bool {
  require is_kept.size == particles.size

  every frame in particle.born..particle.dies { crowd(particles, is_kept, frame) < limit }
}

// This is the room that the particle should get, given what's been kept so far.
pub spec fn is_due(
  room: Room,
  id: Int,
  particles: [Particle],
  sparks: [Int],
  is_held: [Bool],
  is_kept: [Bool],
  limit: Int,
) -> Bool {
  require is_held.size == is_kept.size == particles.size, 0 <= id < particles.size
  require every spark in sparks { 0 <= spark < particles.size }

  can_start =
    not lost_its_parent(particles[id], is_kept) and fits(particles[id], particles, is_kept, limit)
  match room {
    :refused => not can_start
      or (not sparks.is_empty()
        and every spark in sparks { not fits(particles[spark], particles, is_kept, limit) })
    :alone => can_start and sparks.is_empty()
    :with_spark(spark) => can_start
      and sparks.has(spark)
      and fits(particles[spark], particles, is_kept, limit)
      and (is_held[spark] or every other in sparks {
        not is_held[other] or not fits(particles[other], particles, is_kept, limit)
      })
  }
}

spec fn kept_after(room: Room, id: Int, is_kept: [Bool]) -> [Bool] {
  require 0 <= id < is_kept.size, if room is :with_spark(spark) { 0 <= spark < is_kept.size }

  match room {
    :refused => is_kept
    :alone => is_kept.with_item_at(id, true)
    :with_spark(spark) => is_kept.with_item_at(id, true).with_item_at(spark, true)
  }
}

// A spark that gets room in its rocket's turn has the rocket's right to it.
pub spec fn favored_after(room: Room, id: Int, is_held: [Bool], is_favored: [Bool]) -> [Bool] {
  require 0 <= id < is_held.size, if room is :with_spark(spark) { 0 <= spark < is_favored.size }

  if room is :with_spark(spark) { is_favored.with_item_at(spark, is_held[id]) } else { is_favored }
}

pub proof fn turn_is_fair(
  turn: Int,
  order: [Int],
  room: Room,
  swarm: Swarm,
  sparks: [List<Int>],
  is_held: [Bool],
  is_favored: [Bool],
  is_kept: [Bool],
  limit: Int,
  dudless: [EmitterId],
) {
  spec particles = swarm.particles

  require is_fair_order(order, particles, is_held), 0 <= turn < order.size
  require lists_vital_sparks(sparks, particles, dudless)
  require every other, particle in particles {
    if lost_its_parent(particle, is_held) { not is_held[other] }
  }

  require is_on_course(turn, order, particles, is_held, is_favored, is_kept, limit, dudless)

  spec id = order[turn]

  require not is_kept[id], is_due(room, id, particles, sparks[id], is_held, is_kept, limit)

  spec favored = favored_after(room, id, is_held, is_favored)
  spec kept = kept_after(room, id, is_kept)
  claim if room is :with_spark(spark) { spark != id and not is_kept[spark] }
  claim is_on_course(turn + 1, order, particles, is_held, favored, kept, limit, dudless)

  sparks_are_alike(id, sparks, swarm, dudless)

  // If the held particles all fit, none is refused. Its parent has been kept, and its place is
  // free.
  if all_fit(particles, is_held, limit, dudless) and is_held[id] {
    held_leave_room(particles, is_held, is_kept)
    if particles[id].parent is some(parent) { prove order.has(parent) and is_held[parent] }
    prove every spark in sparks[id] {
      if is_held[spark] { fits(particles[spark], particles, is_kept, limit) }
    }

    prove room != :refused
  }

  // All that's kept so far is this particle's rival, so a full frame crowds it out.
  all_are_rivals(id, particles, is_favored, is_kept)
  if room == :refused {
    prove lost_its_parent(particles[id], is_kept)
      or is_crowded_out(id, particles[id], particles, is_favored, is_kept, limit)
      or (not sparks[id].is_empty() and every spark in sparks[id] {
        is_crowded_out(id, particles[spark], particles, is_favored, is_kept, limit)
      })

    prove is_settled(id, particles, is_favored, is_kept, limit, dudless)
    return
  }

  keeping_adds_one(id, particles, is_kept)
  if room is :with_spark(spark) {
    sparks_are_alike(spark, sparks, swarm, dudless)
    prove not is_kept[spark]
      and particles[spark].parent == id
      and is_vital(particles[spark], dudless)
    prove every earlier in 0..turn { particles[order[earlier]].parent != spark }

    // A spark only stands in if each held one would outlive it, and meet a full frame then.
    prove if is_held[id] and not is_held[spark] {
      every other in 0..particles.size {
        if is_held[other] and particles[other].parent == id {
          any frame in particles[spark].dies..particles[other].dies {
            crowd(particles, is_kept, frame) >= limit
          }
        }
      }
    }

    prove if all_fit(particles, is_held, limit, dudless) { is_held[spark] == is_held[id] }
    keeping_adds_one(spark, particles, is_kept.with_item_at(id, true))
  }

  standing_in_is_fair(room, id, swarm, is_held, is_favored, is_kept, limit, dudless)
  rivals_only_grow(particles, is_favored, is_kept, favored, kept)
}

// Giving a particle room leaves the stand-ins as they were, and may add its spark.
proof fn standing_in_is_fair(
  room: Room,
  id: Int,
  swarm: Swarm,
  is_held: [Bool],
  is_favored: [Bool],
  is_kept: [Bool],
  limit: Int,
  dudless: [EmitterId],
) {
  spec particles = swarm.particles

  require favors_only_stand_ins(particles, is_held, is_favored, is_kept, limit, dudless)
  require 0 <= id < particles.size, not is_kept[id], fits(particles[id], particles, is_kept, limit)
  require every other in 0..particles.size {
    if is_kept[other] {
      not lost_its_parent(particles[other], is_kept) and is_rival(other, id, particles, is_favored)
    }
  }

  require if room is :with_spark(spark) {
    0 <= spark < particles.size
      and not is_kept[spark]
      and particles[spark].parent == id
      and is_vital(particles[spark], dudless)
      and if is_held[spark] { is_held[id] }
  }

  require if room is :with_spark(spark) and is_held[id] and not is_held[spark] {
    every other in 0..particles.size {
      if is_held[other] and particles[other].parent == id {
        any frame in particles[spark].dies..particles[other].dies {
          crowd(particles, is_kept, frame) >= limit
        }
      }
    }
  }

  spec favored = favored_after(room, id, is_held, is_favored)
  spec kept = kept_after(room, id, is_kept)
  claim favors_only_stand_ins(particles, is_held, favored, kept, limit, dudless)

  rivals_only_grow(particles, is_favored, is_kept, favored, kept)
  prove every frame: Int {
    rivals(id, particles, is_favored, is_kept, frame) <= crowd(particles, is_kept, frame)
  }

  prove every other in 0..particles.size {
    if is_favored[other] and not is_held[other] {
      stands_in(other, particles, is_held, favored, kept, limit, dudless)
    }
  }

  if room is :with_spark(spark) and is_held[id] and not is_held[spark] {
    prove every other in 0..particles.size {
      if is_held[other] and particles[other].parent == id {
        every frame: Int {
          rivals(other, particles, is_favored, is_kept, frame) == crowd(particles, is_kept, frame)
        }
      }
    } by {
      if is_held[other] and particles[other].parent == id {
        all_are_rivals(other, particles, is_favored, is_kept)
      }
    }
  }
}

pub proof fn keeping_adds_one(id: Int, particles: [Particle], is_kept: [Bool]) {
  require is_kept.size == particles.size, 0 <= id < particles.size, not is_kept[id]
  claim every frame: Int {
    crowd(particles, is_kept.with_item_at(id, true), frame)
      == crowd(particles, is_kept, frame) + Int(particles[id].is_alive_at(frame))
  }
}

proof fn rivals_only_grow(
  particles: [Particle],
  was_favored: [Bool],
  was_kept: [Bool],
  is_favored: [Bool],
  is_kept: [Bool],
) {
  require was_favored.size == was_kept.size == is_favored.size == is_kept.size == particles.size
  require every id in 0..particles.size {
    if was_kept[id] { is_kept[id] and is_favored[id] == was_favored[id] }
  }

  claim every id in 0..particles.size {
    every frame: Int {
      if is_favored[id] == was_favored[id] {
        rivals(id, particles, was_favored, was_kept, frame)
          <= rivals(id, particles, is_favored, is_kept, frame)
      }
    }
  }
}

proof fn all_are_rivals(id: Int, particles: [Particle], is_favored: [Bool], is_kept: [Bool]) {
  require is_favored.size == is_kept.size == particles.size, 0 <= id < particles.size
  require every other in 0..particles.size {
    if is_kept[other] { is_rival(other, id, particles, is_favored) }
  }

  claim every frame: Int {
    rivals(id, particles, is_favored, is_kept, frame) == crowd(particles, is_kept, frame)
  }
}

// While only held particles are kept, one that isn't kept yet has left its place free.
proof fn held_leave_room(particles: [Particle], is_held: [Bool], is_kept: [Bool]) {
  require is_held.size == is_kept.size == particles.size
  require every id in 0..particles.size {
    if is_kept[id] { is_held[id] }
  }

  claim every id in 0..particles.size {
    every frame in particles[id].born..particles[id].dies {
      if is_held[id] and not is_kept[id] {
        crowd(particles, is_kept, frame) < crowd(particles, is_held, frame)
      }
    }
  }
}
