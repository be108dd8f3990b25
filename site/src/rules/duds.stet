// A dud is a rocket that's kept with none of its sparks. Here a rocket is one of an emitter's own
// particles that bursts, and a spark is one of that first burst.
import ./effect { EmitterId }
import ./swarm { Particle, Swarm }

// Whether this particle is a spark of a rocket that mustn't be a dud. `dudless` has the emitters
// whose switch is on.
pub spec fn is_vital(spark: Particle, dudless: [EmitterId]) -> Bool {
  spark.generation == 1 and dudless.has(spark.emitter)
}

pub spec fn needs_a_spark(id: Int, particles: [Particle], dudless: [EmitterId]) -> Bool {
  any spark in 0..particles.size {
    particles[spark].parent == id and is_vital(particles[spark], dudless)
  }
}

pub spec fn has_no_duds(particles: [Particle], is_kept: [Bool], dudless: [EmitterId]) -> Bool {
  require is_kept.size == particles.size

  every id in 0..particles.size {
    if is_kept[id] and needs_a_spark(id, particles, dudless) {
      any spark in 0..particles.size { is_kept[spark] and particles[spark].parent == id }
    }
  }
}

pub spec fn lists_vital_sparks(
  sparks: [List<Int>],
  particles: [Particle],
  dudless: [EmitterId],
) -> Bool {
  sparks.size == particles.size
    and every rocket in 0..sparks.size {
      every id in sparks[rocket] {
        0 <= id < particles.size
          and particles[id].parent == rocket
          and is_vital(particles[id], dudless)
      }
    }
    and every id in 0..particles.size {
      if particles[id].parent is some(rocket) and is_vital(particles[id], dudless) {
        rocket < sparks.size and sparks[rocket].has(id)
      }
    }
}

// For each particle, the sparks that it needs one of, in turn. It's empty if it needs none.
pub fn vital_sparks(swarm: Swarm, dudless: [EmitterId]) -> List<List<Int>> {
  claim lists_vital_sparks(result, swarm.particles, dudless)

  particles = swarm.particles
  var sparks = List.filled(particles.size, List<Int>())
  if dudless.is_empty() { return sparks }
  for id, particle in particles {
    invariant sparks.size == particles.size
    invariant every rocket in 0..sparks.size {
      every other in sparks[rocket] {
        0 <= other < id
          and particles[other].parent == rocket
          and is_vital(particles[other], dudless)
      }
    }

    invariant every other in 0..id {
      if particles[other].parent is some(rocket) and is_vital(particles[other], dudless) {
        sparks[rocket].has(other)
      }
    }

    if particle.parent is some(rocket)
        and particle.generation == 1
        and dudless.has(particle.emitter) {
      sparks[rocket].push(id)
    }
  }

  sparks.map(line => line.sorted_by(id => particles[id].turn.rank))
}

// A rocket's sparks are all vital, or none is, and a spark needs none of its own.
pub proof fn sparks_are_alike(id: Int, sparks: [List<Int>], swarm: Swarm, dudless: [EmitterId]) {
  spec particles = swarm.particles

  require 0 <= id < particles.size and lists_vital_sparks(sparks, particles, dudless)

  claim needs_a_spark(id, particles, dudless) == not sparks[id].is_empty()
  claim if particles[id].parent is some(parent) {
    sparks[id].is_empty() and is_vital(particles[id], dudless) == not sparks[parent].is_empty()
  }

  if particles[id].parent is some(parent) and not sparks[parent].is_empty() {
    prove particles[sparks[parent][0]].parent == parent
  }
}
