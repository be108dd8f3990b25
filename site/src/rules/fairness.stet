// The rules of thinning: what counts as a reason to leave a particle out. None of this runs, and
// thinning.stet is proved to follow it.
import ./crowd { crowd, lost_its_parent }
import ./duds { has_no_duds, is_vital, needs_a_spark }
import ./effect { EmitterId }
import ./swarm { Particle }

// Whether the first of these particles may take room that the second needs. The favored ones are
// those that are held, or that stand in for a held spark.
pub spec fn is_rival(other: Int, id: Int, particles: [Particle], is_favored: [Bool]) -> Bool {
  require is_favored.size == particles.size, 0 <= other < particles.size, 0 <= id < particles.size

  is_as_important = particles[other].importance >= particles[id].importance
  if is_favored[id] {
    is_favored[other] and is_as_important
  } else {
    is_favored[other] or is_as_important
  }
}

// How many of a particle's rivals are kept, and alive at this frame.
pub spec fn rivals(
  id: Int,
  particles: [Particle],
  is_favored: [Bool],
  is_kept: [Bool],
  frame: Int,
) -> Int {
  require is_favored.size == is_kept.size == particles.size, 0 <= id < particles.size

  range_list(0, particles.size).count(other => {
    is_kept[other]
      and particles[other].is_alive_at(frame)
      and is_rival(other, id, particles, is_favored)
  })
}

// At some moment in the life of `during`, the particle's rivals use up the limit.
pub spec fn is_crowded_out(
  id: Int,
  during: Particle,
  particles: [Particle],
  is_favored: [Bool],
  is_kept: [Bool],
  limit: Int,
) -> Bool {
  require is_favored.size == is_kept.size == particles.size, 0 <= id < particles.size

  any frame in during.born..during.dies {
    rivals(id, particles, is_favored, is_kept, frame) >= limit
  }
}

// The rocket's own rivals leave no room for any of its sparks, whether or not those are held.
pub spec fn has_no_room_to_burst(
  id: Int,
  particles: [Particle],
  is_favored: [Bool],
  is_kept: [Bool],
  limit: Int,
) -> Bool {
  require is_favored.size == is_kept.size == particles.size, 0 <= id < particles.size

  every spark in 0..particles.size {
    if particles[spark].parent == id {
      is_crowded_out(id, particles[spark], particles, is_favored, is_kept, limit)
    }
  }
}

// The particle is kept, or its parent isn't, or it's crowded out, or it would be a dud.
pub spec fn is_settled(
  id: Int,
  particles: [Particle],
  is_favored: [Bool],
  is_kept: [Bool],
  limit: Int,
  dudless: [EmitterId],
) -> Bool {
  require is_favored.size == is_kept.size == particles.size, 0 <= id < particles.size

  is_kept[id]
    or lost_its_parent(particles[id], is_kept)
    or is_crowded_out(id, particles[id], particles, is_favored, is_kept, limit)
    or (needs_a_spark(id, particles, dudless)
      and has_no_room_to_burst(id, particles, is_favored, is_kept, limit))
}

// A stand-in is a kept spark of a held rocket that mustn't be a dud. Every other favored spark of
// that rocket is a held one that's left out, and that would have had no room without it either.
pub spec fn stands_in(
  id: Int,
  particles: [Particle],
  is_held: [Bool],
  is_favored: [Bool],
  is_kept: [Bool],
  limit: Int,
  dudless: [EmitterId],
) -> Bool {
  require is_held.size == is_favored.size == is_kept.size == particles.size,
    0 <= id < particles.size

  is_kept[id]
    and is_vital(particles[id], dudless)
    and particles[id].parent is some(rocket)
    and rocket < is_held.size
    and is_held[rocket]
    and every other in 0..particles.size {
      if other != id and is_favored[other] and particles[other].parent == rocket {
        is_held[other]
          and not is_kept[other]
          and any frame in particles[id].dies..particles[other].dies {
            rivals(other, particles, is_favored, is_kept, frame) >= limit
          }
      }
    }
}

pub spec fn favors_only_stand_ins(
  particles: [Particle],
  is_held: [Bool],
  is_favored: [Bool],
  is_kept: [Bool],
  limit: Int,
  dudless: [EmitterId],
) -> Bool {
  is_held.size == is_favored.size == is_kept.size == particles.size
    and every id in 0..particles.size {
      if is_held[id] {
        is_favored[id]
      } else {
        not is_favored[id] or stands_in(id, particles, is_held, is_favored, is_kept, limit, dudless)
      }
    }
}

// Whatever is left out has a reason, given which sparks stood in.
pub spec fn is_all_settled(
  particles: [Particle],
  is_held: [Bool],
  is_kept: [Bool],
  limit: Int,
  dudless: [EmitterId],
) -> Bool {
  any is_favored: List<Bool> {
    favors_only_stand_ins(particles, is_held, is_favored, is_kept, limit, dudless)
      and every id in 0..particles.size {
        is_settled(id, particles, is_favored, is_kept, limit, dudless)
      }
  }
}

// The held particles need no more than the limit, and none of them is a dud.
pub spec fn all_fit(
  particles: [Particle],
  is_held: [Bool],
  limit: Int,
  dudless: [EmitterId],
) -> Bool {
  require is_held.size == particles.size

  has_no_duds(particles, is_held, dudless)
    and every frame: Int { crowd(particles, is_held, frame) <= limit }
}

pub spec fn keeps_the_held_if_they_fit(
  particles: [Particle],
  is_held: [Bool],
  is_kept: [Bool],
  limit: Int,
  dudless: [EmitterId],
) -> Bool {
  require is_held.size == is_kept.size == particles.size

  not all_fit(particles, is_held, limit, dudless) or every id in 0..particles.size {
    if is_held[id] { is_kept[id] }
  }
}
