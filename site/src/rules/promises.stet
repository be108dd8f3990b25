// These are the brief's rules, stated about the two versions that the page shows. Each is proved
// for every swarm, limit and frame, and whichever particles are held.
import ./census { Census, covers }
import ./crowd { crowd, crowd_from }
import ./duds { needs_a_spark }
import ./effect { Effect, Emitter, EmitterId, Limit, ids_differ }
import ./export { Entry, Export }
import ./fairness { rivals }
import ./flight { Point }
import ./pair { Pair }
import ./sprite { pose }
import ./swarm { Particle }
import ./version { Version }

pub proof fn never_exceeds_the_limit(
  held: Version,
  limit: Limit,
  dudless: [EmitterId],
  frame: Int,
) {
  claim held.filled_to(limit, dudless).sprites(frame).size <= limit
}

// Whatever the lighter version draws, the original draws on the same frame, in the same place.
pub proof fn survivors_follow_their_paths(
  held: Version,
  limit: Limit,
  dudless: [EmitterId],
  frame: Int,
) {
  spec original = Version.whole(held.swarm)
  claim every survivor in held.filled_to(limit, dudless).sprites(frame) {
    any sprite in original.sprites(frame) { identical(sprite, survivor) }
  }
}

spec fn descends_from(ancestor: Int, id: Int, particles: [Particle]) -> Bool {
  decreases max(id, 0)

  if not 0 <= id < particles.size { return false }
  parent = particles[id].parent else return false
  parent < id and (parent == ancestor or descends_from(ancestor, parent, particles))
}

pub proof fn removal_takes_every_descendant(version: Version, removed: Int, id: Int) {
  require 0 <= removed < version.is_kept.size and not version.is_kept[removed]
  require descends_from(removed, id, version.swarm.particles)
  claim not version.is_kept[id]
}

spec fn lives_in_quiet(particle: Particle, original: Version, limit: Int) -> Bool {
  every frame in particle.born..particle.dies {
    crowd(original.swarm.particles, original.is_kept, frame) <= limit
  }
}

// Removing everything would keep the three rules above, so this says that thinning does no needless
// harm. A particle is kept if its parent is, and the original is within the limit all its life. If
// it mustn't be a dud, the same has to go for the life of one of its sparks.
pub proof fn quiet_moments_are_left_alone(
  held: Version,
  limit: Limit,
  dudless: [EmitterId],
  id: Int,
) {
  spec swarm = held.swarm
  spec original = Version.whole(swarm)
  spec lighter = held.filled_to(limit, dudless)

  require 0 <= id < swarm.particles.size
  require if swarm.particles[id].parent is some(parent) { lighter.is_kept[parent] }
  require lives_in_quiet(swarm.particles[id], original, limit)
  require if needs_a_spark(id, swarm.particles, dudless) {
    any spark in 0..swarm.particles.size {
      swarm.particles[spark].parent == id
        and lives_in_quiet(swarm.particles[spark], original, limit)
    }
  }

  claim lighter.is_kept[id]

  removal_leaves_room(swarm.particles, lighter.is_kept, original.is_kept)
}

pub proof fn an_effect_that_fits_loses_nothing(pair: Pair, id: Int) {
  spec particles = pair.original.swarm.particles

  require pair.effect.limit >= Census.of(pair.original, pair.effect.length()).peak()
  require 0 <= id < particles.size
  decreases id

  claim pair.lighter.is_kept[id]

  never_over_its_peak(pair.original, pair.effect)
  if particles[id].parent is some(parent) { an_effect_that_fits_loses_nothing(pair, parent) }
  removal_leaves_room(particles, pair.lighter.is_kept, pair.original.is_kept)
}

// This is in the artist's terms, and doesn't rely on how thinning tells a rocket or its switch.
pub proof fn every_rocket_that_is_launched_bursts(pair: Pair, emitter: Emitter, id: Int) {
  spec particles = pair.lighter.swarm.particles

  require any place in 0..pair.effect.emitters.size {
    identical(pair.effect.emitters[place], emitter)
  }

  require emitter.has_no_duds and not emitter.bursts.is_empty()
  require 0 <= id < particles.size and pair.lighter.is_kept[id]
  require particles[id].emitter == emitter.id and particles[id].parent is none
  require particles[id].dies < pair.effect.length()

  claim any spark in 0..particles.size {
    pair.lighter.is_kept[spark] and particles[spark].parent == id
  }

  ids_differ(pair.effect)
}

// Nothing else is left out as a dud, or has a spark held for it.
pub proof fn only_a_switch_makes_a_rocket_need_a_spark(pair: Pair, id: Int) {
  spec particles = pair.original.swarm.particles

  require 0 <= id < particles.size and needs_a_spark(id, particles, pair.effect.dudless())

  claim particles[id].parent is none and particles[id].dies < pair.effect.length()
  claim any emitter in pair.effect.emitters {
    emitter.id == particles[id].emitter and emitter.has_no_duds
  }
}

// While a removed particle would be alive, nothing has as many rivals as the original has
// particles.
proof fn removal_leaves_room(particles: [Particle], some_kept: [Bool], all_kept: [Bool]) {
  require some_kept.size == all_kept.size == particles.size, all_kept.all(is_kept => is_kept)
  claim every is_favored: List<Bool> {
    every removed in 0..particles.size {
      every id in 0..particles.size {
        every frame in particles[removed].born..particles[removed].dies {
          if is_favored.size == particles.size and not some_kept[removed] {
            rivals(id, particles, is_favored, some_kept, frame) < crowd(particles, all_kept, frame)
          }
        }
      }
    }
  }
}

// On this frame, the lighter version has less than the emitter's minimum share of the original.
spec fn is_short(emitter: Emitter, pair: Pair, frame: Int) -> Bool {
  particles = pair.original.swarm.particles
  all = particles.count(it => it.emitter == emitter.id and it.is_alive_at(frame))
  100 * crowd_from(emitter.id, particles, pair.lighter.is_kept, frame) < emitter.minimum * all
}

// The figure here is the one that the graph marks, and that the page offers.
pub proof fn none_is_short_at_the_needed_limit(pair: Pair, emitter: Emitter, frame: Int) {
  spec length = pair.effect.length()

  require pair.effect.limit >= Census.of(pair.held, length).peak()
  require any place in 0..pair.effect.emitters.size {
    identical(pair.effect.emitters[place], emitter)
  }

  require 0 <= frame < length

  claim not is_short(emitter, pair, frame)

  particles = pair.held.swarm.particles
  prove pair.effect.minimum_of(emitter.id) == emitter.minimum
  never_over_its_peak(pair.held, pair.effect)
  prove every id in 0..particles.size {
    if pair.held.is_kept[id] { pair.lighter.is_kept[id] }
  }

  prove crowd_from(emitter.id, particles, pair.lighter.is_kept, frame)
    >= crowd_from(emitter.id, particles, pair.held.is_kept, frame)
  whole_crowd(pair.original, emitter.id, frame)
}

// At any limit, a track marks just the frames where its emitter is short.
pub proof fn just_the_short_frames_are_marked(pair: Pair, emitter: Emitter, frame: i32) {
  spec length = pair.effect.length()
  claim if Census.of(pair.lighter, length)
      .short_spans(Census.of(pair.original, length), emitter) returns spans {
    covers(spans, frame) == (0 <= frame < length and is_short(emitter, pair, frame))
  }

  whole_crowd(pair.original, emitter.id, frame)
}

proof fn whole_crowd(original: Version, emitter: Int, frame: Int) {
  require not original.is_kept.has(false)
  claim crowd_from(emitter, original.swarm.particles, original.is_kept, frame)
    == original.swarm.particles.count(it => it.emitter == emitter and it.is_alive_at(frame))
}

proof fn never_over_its_peak(version: Version, effect: Effect) {
  spec particles = version.swarm.particles
  spec length = effect.length()

  require effect.limit >= Census.of(version, length).peak()
  require every particle in particles { particle.born < length }

  claim every frame: Int { crowd(particles, version.is_kept, frame) <= effect.limit }

  prove every frame: Int { crowd(particles, version.is_kept, frame) <= effect.limit } by {
    if frame >= length {
      nothing_is_born_after(particles, version.is_kept, length - 1, frame)
    }
  }
}

proof fn nothing_is_born_after(particles: [Particle], is_kept: [Bool], last: Int, later: Int) {
  require is_kept.size == particles.size, last <= later
  require every particle in particles { particle.born <= last }
  claim crowd(particles, is_kept, later) <= crowd(particles, is_kept, last)
}

// Where a game puts a particle, by the formula in README.md. This shares no code with the editor.
spec fn played(entry: Entry, frame: Int) -> Point {
  require 0 <= entry.born <= frame < entry.dies

  (flight, t) = (entry.flight, F64(frame - entry.born) / 60.0)
  coast = if flight.drag == 0.0 { t } else { (1.0 - (-flight.drag * t).exp()) / flight.drag }
  fall = if flight.drag == 0.0 { t * t / 2.0 } else { (t - coast) / flight.drag }
  Point {
    x: flight.start.x
      + flight.velocity.x * coast
      + flight.sway * ((flight.phase + 5.0 * t).sin() - flight.phase.sin()),
    y: flight.start.y + flight.velocity.y * coast + flight.gravity * fall,
  }
}

// A game that plays the file puts each particle just where the original has it, all its life.
pub proof fn the_file_plays_the_original_paths(file: Export, pair: Pair) {
  require file.lists_the_survivors(pair)
  claim every entry in file.particles {
    every frame in entry.born..entry.dies {
      identical(played(entry, frame), pose(pair.original.swarm.particles[entry.id], frame).position)
    }
  }
}
