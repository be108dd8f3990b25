// Chooses the particles that the minimums hold. It knows nothing of the limit.
//
// An emitter with a minimum starts by holding all of its particles. From its last turn to its
// first, it then lets go of each one that it can do without. The early turns are spread evenly, and
// so is what's left. A rocket that mustn't be a dud goes with its last spark, or else both stay.
import ./census { Census }
import ./crowd { crowd_from }
import ./duds { has_no_duds, is_vital, sparks_are_alike, vital_sparks }
import ./effect { Effect, EmitterId, Percent, max_emitters }
import ./swarm { Particle, Swarm }
import ./version { Version }

// What an emitter's minimum asks for on this frame, which is its share rounded up.
pub spec fn need(emitter: EmitterId, original: Version, effect: Effect, frame: Int) -> Int {
  all = crowd_from(emitter, original.swarm.particles, original.is_kept, frame)
  (all * effect.minimum_of(emitter) + 99) / 100
}

// Every emitter has what its minimum asks for, on every frame of the timeline.
pub spec fn meets_the_minimums(is_kept: [Bool], original: Version, effect: Effect) -> Bool {
  require is_kept.size == original.is_kept.size

  every emitter: EmitterId {
    every frame in 0..effect.length() {
      crowd_from(emitter, original.swarm.particles, is_kept, frame)
        >= need(emitter, original, effect, frame)
    }
  }
}

// Without this spark, its rocket would be left out as a dud.
pub spec fn is_last_spark(
  id: Int,
  particles: [Particle],
  is_held: [Bool],
  dudless: [EmitterId],
) -> Bool {
  require is_held.size == particles.size, 0 <= id < particles.size

  is_vital(particles[id], dudless) and every other in 0..particles.size {
    if is_held[other] and particles[other].parent == particles[id].parent { other == id }
  }
}

// On some frame of this particle's life, its emitter has just what its minimum asks for.
pub spec fn has_none_to_spare(
  particle: Particle,
  is_held: [Bool],
  original: Version,
  effect: Effect,
) -> Bool {
  require is_held.size == original.is_kept.size

  any frame in particle.born..min(particle.dies, effect.length()) {
    crowd_from(particle.emitter, original.swarm.particles, is_held, frame)
      == need(particle.emitter, original, effect, frame)
  }
}

// Without this particle, a held one would have no parent, or its emitter would be short on a frame.
// That may be for want of the particle itself, or of a rocket that would be left out as a dud.
pub spec fn is_needed(id: Int, is_held: [Bool], original: Version, effect: Effect) -> Bool {
  require is_held.size == original.is_kept.size, 0 <= id < is_held.size

  particles = original.swarm.particles
  any child in 0..particles.size { is_held[child] and particles[child].parent == id }
    or has_none_to_spare(particles[id], is_held, original, effect)
    or (particles[id].parent is some(rocket)
      and is_last_spark(id, particles, is_held, effect.dudless())
      and has_none_to_spare(particles[rocket], is_held, original, effect))
}

pub fn hold(original: Version, effect: Effect) -> Version {
  proved require not original.is_kept.has(false)
  proved require every particle in original.swarm.particles { particle.born < effect.length() }
  claim identical(result.swarm, original.swarm)
  claim meets_the_minimums(result.is_kept, original, effect)
  claim has_no_duds(original.swarm.particles, result.is_kept, effect.dudless())
  claim every id, particle in original.swarm.particles {
    if result.is_kept[id] {
      effect.minimum_of(particle.emitter) > 0 and is_needed(id, result.is_kept, original, effect)
    }
  }

  (particles, length) = (original.swarm.particles, effect.length())
  var is_held = particles.map(particle => effect.minimum_of(particle.emitter) > 0)
  var spare = spare_counts(original.only(is_held), effect)
  var has_held_child = List.filled(particles.size, false)
  dudless = effect.dudless()
  sparks = vital_sparks(original.swarm, dudless)
  order = last_turn_first(particles, is_held)
  for turn, id in order {
    invariant is_held.size == has_held_child.size == particles.size
    invariant spare.size == max_emitters and spare.all(counts => counts.size == length)
    invariant every emitter: EmitterId {
      every frame in 0..length {
        0
          <= spare[emitter][frame]
          == crowd_from(emitter, particles, is_held, frame) - need(emitter, original, effect, frame)
      }
    }

    invariant every other in 0..particles.size {
      if is_held[other] { order.has(other) }
    }

    invariant has_no_duds(particles, is_held, dudless)
    invariant every other in 0..particles.size {
      if is_held[other] and particles[other].parent is some(parent) { is_held[parent] }
    }

    invariant every other in 0..particles.size {
      has_held_child[other] == any earlier in 0..turn {
        is_held[order[earlier]] and particles[order[earlier]].parent == other
      }
    }

    invariant every earlier in 0..turn {
      other = order[earlier]
      if is_held[other] {
        has_held_child[other]
          or any frame in particles[other].born..min(particles[other].dies, length) {
            spare[particles[other].emitter][frame] == 0
          }
          or (particles[other].parent is some(rocket)
            and is_last_spark(other, particles, is_held, dudless)
            and any frame in particles[rocket].born..min(particles[rocket].dies, length) {
              spare[particles[other].emitter][frame] == 0
            })
      }
    }

    if not is_held[id] { continue }
    particle = particles[id]
    dud = dud_without(id, particle, sparks, is_held)
    proof sparks_are_alike(id, sparks, original.swarm, dudless)
    prove (dud is not none) == is_last_spark(id, particles, is_held, dudless)
    start = if dud is some(rocket) { particles[rocket].born } else { particle.born }
    end = min(particle.dies, length)
    if has_held_child[id] or spare[particle.emitter][start..end].has(0) {
      if particle.parent is some(parent) { has_held_child[parent] = true }
      continue
    }

    prove every other in 0..particles.size {
      if is_held[other] { particles[other].parent != id }
    }

    spec was_held = is_held
    proof letting_go_keeps_families(id, dud, original.swarm, is_held, dudless)
    proof letting_go_takes_one(id, particles, is_held)
    is_held[id] = false
    if dud is some(rocket) {
      proof letting_go_takes_one(rocket, particles, is_held)
      is_held[rocket] = false
    }

    prove identical(is_held, held_without(id, dud, was_held))
    prove every earlier in 0..turn { is_held[order[earlier]] == was_held[order[earlier]] }
    spec before = spare
    use_spare(edit spare[particle.emitter], start, end)
    prove identical(spare, before.with_item_at(particle.emitter, spare[particle.emitter]))
    prove every emitter: EmitterId {
      every frame in 0..length {
        0
          <= spare[emitter][frame]
          == before[emitter][frame] - Int(start <= frame < end and particle.emitter == emitter)
      }
    }
  }

  original.only(is_held)
}

// The rocket that would be left a dud without this particle, and so has to go with it.
fn dud_without(id: Int, particle: Particle, sparks: [List<Int>], is_held: [Bool]) -> Int? {
  rocket = try particle.parent
  is_last = not sparks[rocket].is_empty() and sparks[rocket].all(it => it == id or not is_held[it])
  if is_last { rocket } else { none }
}

// For each emitter's id and each frame, how many particles are alive beyond its minimum.
fn spare_counts(version: Version, effect: Effect) -> List<List<Int>> {
  alive = Census.of(version, effect.length()).by_emitter
  List.filled_by(max_emitters, id => {
    minimum = effect.minimum_of(id)
    alive[id].map(count => count - share_of(count, minimum))
  })
}

fn use_spare(edit counts: List<Int>, start: Size, end: Size) {
  proved require end <= counts.size and every frame in start..end { counts[frame] > 0 }
  claim counts.size == old counts.size
  claim every frame in 0..counts.size {
    counts[frame] == (old counts)[frame] - Int(start <= frame < end)
  }

  for frame in start..end { counts[frame] -= 1 }
}

fn share_of(count: Int, minimum: Percent) -> Int { (count * minimum).ceil_div(100) }

// Children come before their parent.
fn last_turn_first(particles: [Particle], is_held: [Bool]) -> List<Int> {
  proved require is_held.size == particles.size
  claim every id in result { 0 <= id < particles.size and is_held[id] }
  claim every id in 0..particles.size {
    if is_held[id] { result.has(id) }
  }

  claim every later in 0..result.size {
    every earlier in 0..later {
      letting_go_place(particles, result[earlier]) < letting_go_place(particles, result[later])
    }
  }

  var ids = List.filled_by(particles.size, id => id).filter(id => is_held[id])
  ids.sort_by(id => letting_go_place(particles, id))
  ids
}

fn letting_go_place(particles: [Particle], id: Int) -> (Int, Int) {
  (-particles[id].turn.rank, -id)
}

proof fn letting_go_takes_one(id: Int, particles: [Particle], is_held: [Bool]) {
  require is_held.size == particles.size, 0 <= id < particles.size, is_held[id]
  claim every emitter: Int {
    every frame: Int {
      crowd_from(emitter, particles, is_held.with_item_at(id, false), frame)
        == crowd_from(emitter, particles, is_held, frame)
          - Int(particles[id].is_alive_at(frame) and particles[id].emitter == emitter)
    }
  }
}

spec fn held_without(id: Int, dud: Int?, is_held: [Bool]) -> [Bool] {
  require 0 <= id < is_held.size, if dud is some(rocket) { 0 <= rocket < is_held.size }

  fewer = is_held.with_item_at(id, false)
  if dud is some(rocket) { fewer.with_item_at(rocket, false) } else { fewer }
}

// A particle that has no held child can go, and takes its rocket if it's the last spark.
proof fn letting_go_keeps_families(
  id: Int,
  dud: Int?,
  swarm: Swarm,
  is_held: [Bool],
  dudless: [EmitterId],
) {
  spec particles = swarm.particles

  require is_held.size == particles.size, 0 <= id < particles.size
  require dud
    == if is_last_spark(id, particles, is_held, dudless) { particles[id].parent } else { none }

  require has_no_duds(particles, is_held, dudless)
  require every other in 0..particles.size {
    if is_held[other] and particles[other].parent is some(parent) {
      is_held[parent] and parent != id
    }
  }

  spec after = held_without(id, dud, is_held)
  claim has_no_duds(particles, after, dudless)
  claim every other in 0..particles.size {
    if after[other] and particles[other].parent is some(parent) { after[parent] }
  }

  claim every other in 0..particles.size {
    if is_last_spark(other, particles, is_held, dudless) {
      is_last_spark(other, particles, after, dudless)
    }
  }
}
