// These are the brief's rules, stated about the two versions that the page shows. Each is proved
// for every swarm, limit and frame, and whichever particles are held.
import ./budget { crowd, crowd_from, rivals }
import ./census { Census, covers }
import ./effect { Emitter, EmitterId, Limit }
import ./export { Entry, Export }
import ./flight { Point }
import ./pair { Pair }
import ./sprite { pose }
import ./swarm { Particle }
import ./version { Version }

pub proof fn never_exceeds_the_limit(held: Version, limit: Limit, dudless: [EmitterId], frame: Int) {
  claim held.filled_to(limit, dudless).sprites(frame).size <= limit
}

// Whatever the lighter version draws, the original draws on the same frame, in the same place.
pub proof fn survivors_follow_their_paths(held: Version, limit: Limit, dudless: [EmitterId], frame: Int) {
  spec original = Version.whole(held.swarm)
  claim every survivor in held.filled_to(limit, dudless).sprites(frame) {
    any sprite in original.sprites(frame) { identical(sprite, survivor) }
  }
}

spec fn descends_from(ancestor: Int, id: Int, particles: [Particle]) -> Bool {
  decreases max(id, 0)

  if not 0 <= id < particles.size { return false }
  parent = particles[id].parent else return false
  parent < id and (parent == ancestor or descends_from(ancestor, parent, particles))
}

pub proof fn removal_takes_every_descendant(version: Version, removed: Int, id: Int) {
  require 0 <= removed < version.is_kept.size and not version.is_kept[removed]
  require descends_from(removed, id, version.swarm.particles)
  claim not version.is_kept[id]
}

// Removing everything would keep the three rules above, so this says that thinning does no needless
// harm. A particle is kept if its parent is, and the original is within the limit all its life.
pub proof fn quiet_moments_are_left_alone(held: Version, limit: Limit, dudless: [EmitterId], id: Int) {
  spec swarm = held.swarm
  spec original = Version.whole(swarm)
  spec lighter = held.filled_to(limit, dudless)

  require 0 <= id < swarm.particles.size
  require if swarm.particles[id].parent is some(parent) { lighter.is_kept[parent] }
  require every frame in swarm.particles[id].born..swarm.particles[id].dies {
    crowd(swarm.particles, original.is_kept, frame) <= limit
  }

  claim lighter.is_kept[id]

  if not lighter.is_kept[id] {
    removal_leaves_room(swarm.particles, held.is_kept, lighter.is_kept, original.is_kept, id)
  }
}

proof fn removal_leaves_room(
  particles: [Particle],
  is_held: [Bool],
  some_kept: [Bool],
  all_kept: [Bool],
  id: Int,
) {
  require is_held.size == some_kept.size == all_kept.size == particles.size,
    all_kept.all(is_kept => is_kept)
  require 0 <= id < particles.size, not some_kept[id]
  claim every frame in particles[id].born..particles[id].dies {
    rivals(id, particles, is_held, some_kept, frame) < crowd(particles, all_kept, frame)
  }
}

// On this frame, the lighter version has less than the emitter's minimum share of the original.
spec fn is_short(emitter: Emitter, pair: Pair, frame: Int) -> Bool {
  particles = pair.original.swarm.particles
  all = particles.count(it => it.emitter == emitter.id and it.is_alive_at(frame))
  100 * crowd_from(emitter.id, particles, pair.lighter.is_kept, frame) < emitter.minimum * all
}

// The figure here is the one that the graph marks, and that the page offers.
pub proof fn none_is_short_at_the_needed_limit(pair: Pair, emitter: Emitter, frame: Int) {
  spec length = pair.effect.length()

  require pair.effect.limit >= Census.of(pair.held, length).peak()
  require any place in 0..pair.effect.emitters.size {
    identical(pair.effect.emitters[place], emitter)
  }

  require 0 <= frame < length

  claim not is_short(emitter, pair, frame)

  particles = pair.held.swarm.particles
  prove pair.effect.minimum_of(emitter.id) == emitter.minimum
  prove every moment: Int {
    crowd(particles, pair.held.is_kept, moment) <= pair.effect.limit
  } by {
    if moment >= length {
      nothing_is_born_after(particles, pair.held.is_kept, length - 1, moment)
    }
  }

  prove every id in 0..particles.size {
    if pair.held.is_kept[id] { pair.lighter.is_kept[id] }
  } by {
    if pair.held.is_kept[id] { what_fits_is_kept(pair, id) }
  }

  prove crowd_from(emitter.id, particles, pair.lighter.is_kept, frame)
    >= crowd_from(emitter.id, particles, pair.held.is_kept, frame)
  whole_crowd(pair.original, emitter.id, frame)
}

// At any limit, a track marks just the frames where its emitter is short.
pub proof fn just_the_short_frames_are_marked(pair: Pair, emitter: Emitter, frame: i32) {
  spec length = pair.effect.length()
  claim if Census.of(pair.lighter, length)
      .short_spans(Census.of(pair.original, length), emitter) returns spans {
    covers(spans, frame) == (0 <= frame < length and is_short(emitter, pair, frame))
  }

  whole_crowd(pair.original, emitter.id, frame)
}

proof fn whole_crowd(original: Version, emitter: Int, frame: Int) {
  require not original.is_kept.has(false)
  claim crowd_from(emitter, original.swarm.particles, original.is_kept, frame)
    == original.swarm.particles.count(it => it.emitter == emitter and it.is_alive_at(frame))
}

proof fn nothing_is_born_after(particles: [Particle], is_kept: [Bool], last: Int, later: Int) {
  require is_kept.size == particles.size, last <= later
  require every particle in particles { particle.born <= last }
  claim crowd(particles, is_kept, later) <= crowd(particles, is_kept, last)
}

proof fn what_fits_is_kept(pair: Pair, id: Int) {
  spec particles = pair.held.swarm.particles

  require 0 <= id < particles.size and pair.held.is_kept[id]
  require every frame: Int {
    crowd(particles, pair.held.is_kept, frame) <= pair.effect.limit
  }

  decreases id

  claim pair.lighter.is_kept[id]

  if particles[id].parent is some(parent) { what_fits_is_kept(pair, parent) }
  if not pair.lighter.is_kept[id] {
    held_rivals_leave_room(particles, pair.held.is_kept, pair.lighter.is_kept, id)
  }
}

proof fn held_rivals_leave_room(particles: [Particle], is_held: [Bool], is_kept: [Bool], id: Int) {
  require is_held.size == is_kept.size == particles.size
  require 0 <= id < particles.size, is_held[id], not is_kept[id]
  claim every frame in particles[id].born..particles[id].dies {
    rivals(id, particles, is_held, is_kept, frame) < crowd(particles, is_held, frame)
  }
}

// Where a game puts a particle, by the formula in README.md. This shares no code with the editor.
spec fn played(entry: Entry, frame: Int) -> Point {
  require 0 <= entry.born <= frame < entry.dies

  (flight, t) = (entry.flight, F64(frame - entry.born) / 60.0)
  coast = if flight.drag == 0.0 { t } else { (1.0 - (-flight.drag * t).exp()) / flight.drag }
  fall = if flight.drag == 0.0 { t * t / 2.0 } else { (t - coast) / flight.drag }
  Point {
    x: flight.start.x
      + flight.velocity.x * coast
      + flight.sway * ((flight.phase + 5.0 * t).sin() - flight.phase.sin()),
    y: flight.start.y + flight.velocity.y * coast + flight.gravity * fall,
  }
}

// A game that plays the file puts each particle just where the original has it, all its life.
pub proof fn the_file_plays_the_original_paths(file: Export, pair: Pair) {
  require file.lists_the_survivors(pair)
  claim every entry in file.particles {
    every frame in entry.born..entry.dies {
      identical(played(entry, frame), pose(pair.original.swarm.particles[entry.id], frame).position)
    }
  }
}
