// The lemmas that thinning.stet's proof uses. None of this runs.
import ./crowd { crowd, lost_its_parent }
import ./duds { is_vital }
import ./effect { EmitterId }
import ./fairness { favors_only_stand_ins, is_rival, rivals, stands_in }
import ./swarm { Particle, Swarm }

pub proof fn keeping_adds_one(id: Int, particles: [Particle], is_kept: [Bool]) {
  require is_kept.size == particles.size, 0 <= id < particles.size, not is_kept[id]
  claim every frame: Int {
    crowd(particles, is_kept.with_item_at(id, true), frame)
      == crowd(particles, is_kept, frame) + Int(particles[id].is_alive_at(frame))
  }
}

// Keeping a particle and its partner leaves the stand-ins as they were, and may add the partner.
pub proof fn standing_in_is_fair(
  id: Int,
  partner: Int,
  swarm: Swarm,
  is_held: [Bool],
  is_favored: [Bool],
  is_kept: [Bool],
  limit: Int,
  dudless: [EmitterId],
) {
  spec particles = swarm.particles

  require favors_only_stand_ins(particles, is_held, is_favored, is_kept, limit, dudless)
  require 0 <= id < particles.size,
    0 <= partner < particles.size,
    not is_kept[id],
    not is_kept[partner]
  require partner == id
    or (particles[partner].parent == id and is_vital(particles[partner], dudless))
  require if is_held[partner] { is_held[id] }
  require every other in 0..particles.size {
    if is_kept[other] {
      not lost_its_parent(particles[other], is_kept) and is_rival(other, id, particles, is_favored)
    }
  }

  require every frame in particles[id].born..particles[id].dies {
    crowd(particles, is_kept, frame) < limit
  }

  require if is_held[id] and not is_held[partner] {
    every other in 0..particles.size {
      if is_held[other] and particles[other].parent == id {
        any frame in particles[partner].dies..particles[other].dies {
          crowd(particles, is_kept, frame) >= limit
        }
      }
    }
  }

  spec favored = is_favored.with_item_at(partner, is_held[id])
  spec kept = is_kept.with_item_at(id, true).with_item_at(partner, true)
  claim favors_only_stand_ins(particles, is_held, favored, kept, limit, dudless)

  rivals_only_grow(particles, is_favored, is_kept, favored, kept)
  prove every frame: Int {
    rivals(id, particles, is_favored, is_kept, frame) <= crowd(particles, is_kept, frame)
  }

  prove every other in 0..particles.size {
    if is_favored[other] and not is_held[other] {
      stands_in(other, particles, is_held, favored, kept, limit, dudless)
    }
  }

  if is_held[id] and not is_held[partner] {
    prove every other in 0..particles.size {
      if is_held[other] and particles[other].parent == id {
        every frame: Int {
          rivals(other, particles, is_favored, is_kept, frame) == crowd(particles, is_kept, frame)
        }
      }
    } by {
      if is_held[other] and particles[other].parent == id {
        all_are_rivals(other, particles, is_favored, is_kept)
      }
    }
  }
}

pub proof fn rivals_only_grow(
  particles: [Particle],
  was_favored: [Bool],
  was_kept: [Bool],
  is_favored: [Bool],
  is_kept: [Bool],
) {
  require was_favored.size == was_kept.size == is_favored.size == is_kept.size == particles.size
  require every id in 0..particles.size {
    if was_kept[id] { is_kept[id] and is_favored[id] == was_favored[id] }
  }

  claim every id in 0..particles.size {
    every frame: Int {
      if is_favored[id] == was_favored[id] {
        rivals(id, particles, was_favored, was_kept, frame)
          <= rivals(id, particles, is_favored, is_kept, frame)
      }
    }
  }
}

pub proof fn all_are_rivals(id: Int, particles: [Particle], is_favored: [Bool], is_kept: [Bool]) {
  require is_favored.size == is_kept.size == particles.size, 0 <= id < particles.size
  require every other in 0..particles.size {
    if is_kept[other] { is_rival(other, id, particles, is_favored) }
  }

  claim every frame: Int {
    rivals(id, particles, is_favored, is_kept, frame) == crowd(particles, is_kept, frame)
  }
}

// While only held particles are kept, one that isn't kept yet has left its place free.
pub proof fn held_leave_room(particles: [Particle], is_held: [Bool], is_kept: [Bool]) {
  require is_held.size == is_kept.size == particles.size
  require every id in 0..particles.size {
    if is_kept[id] { is_held[id] }
  }

  claim every id in 0..particles.size {
    every frame in particles[id].born..particles[id].dies {
      if is_held[id] and not is_kept[id] {
        crowd(particles, is_kept, frame) < crowd(particles, is_held, frame)
      }
    }
  }
}
