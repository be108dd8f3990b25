// These are the brief's rules, stated about the two versions that the page shows. Each is proved
// for every swarm, limit and frame, and whichever particles are held.
import ./budget { crowd, rivals }
import ./effect { Limit }
import ./export { Entry, Export }
import ./flight { Point }
import ./pair { Pair }
import ./sprite { pose }
import ./swarm { Particle }
import ./version { Version }

pub proof fn never_exceeds_the_limit(held: Version, limit: Limit, frame: Int) {
  claim held.filled_to(limit).sprites(frame).size <= limit
}

// Whatever the lighter version draws, the original draws on the same frame, in the same place.
pub proof fn survivors_follow_their_paths(held: Version, limit: Limit, frame: Int) {
  spec original = Version.whole(held.swarm)
  claim every survivor in held.filled_to(limit).sprites(frame) {
    any sprite in original.sprites(frame) { identical(sprite, survivor) }
  }
}

spec fn descends_from(ancestor: Int, id: Int, particles: [Particle]) -> Bool {
  decreases max(id, 0)

  if not 0 <= id < particles.size { return false }
  parent = particles[id].parent else return false
  parent < id and (parent == ancestor or descends_from(ancestor, parent, particles))
}

pub proof fn removal_takes_every_descendant(version: Version, removed: Int, id: Int) {
  require 0 <= removed < version.is_kept.size and not version.is_kept[removed]
  require descends_from(removed, id, version.swarm.particles)
  claim not version.is_kept[id]
}

// Removing everything would keep the three rules above, so this says that thinning does no needless
// harm. A particle is kept if its parent is, and the original is within the limit all its life.
pub proof fn quiet_moments_are_left_alone(held: Version, limit: Limit, id: Int) {
  spec swarm = held.swarm
  spec original = Version.whole(swarm)
  spec lighter = held.filled_to(limit)

  require 0 <= id < swarm.particles.size
  require if swarm.particles[id].parent is some(parent) { lighter.is_kept[parent] }
  require every frame in swarm.particles[id].born..swarm.particles[id].dies {
    crowd(swarm.particles, original.is_kept, frame) <= limit
  }

  claim lighter.is_kept[id]

  if not lighter.is_kept[id] {
    removal_leaves_room(swarm.particles, held.is_kept, lighter.is_kept, original.is_kept, id)
  }
}

proof fn removal_leaves_room(particles: [Particle], is_held: [Bool], some_kept: [Bool], all_kept: [Bool], id: Int) {
  require is_held.size == some_kept.size == all_kept.size == particles.size, all_kept.all(is_kept => is_kept)
  require 0 <= id < particles.size, not some_kept[id]
  claim every frame in particles[id].born..particles[id].dies {
    rivals(id, particles, is_held, some_kept, frame)
      < crowd(particles, all_kept, frame)
  }
}

// Where a game puts a particle, by the formula in README.md. This shares no code with the editor.
spec fn played(entry: Entry, frame: Int) -> Point {
  require 0 <= entry.born <= frame < entry.dies

  (flight, t) = (entry.flight, F64(frame - entry.born) / 60.0)
  coast = if flight.drag == 0.0 { t } else { (1.0 - (-flight.drag * t).exp()) / flight.drag }
  fall = if flight.drag == 0.0 { t * t / 2.0 } else { (t - coast) / flight.drag }
  Point {
    x: flight.start.x
      + flight.velocity.x * coast
      + flight.sway * ((flight.phase + 5.0 * t).sin() - flight.phase.sin()),
    y: flight.start.y + flight.velocity.y * coast + flight.gravity * fall,
  }
}

// A game that plays the file puts each particle just where the original has it, all its life.
pub proof fn the_file_plays_the_original_paths(file: Export, pair: Pair) {
  require file.lists_the_survivors(pair)
  claim every entry in file.particles {
    every frame in entry.born..entry.dies {
      identical(played(entry, frame), pose(pair.original.swarm.particles[entry.id], frame).position)
    }
  }
}
