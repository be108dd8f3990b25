// A dud is a rocket that's kept with none of its sparks. Here a rocket is one of an emitter's own
// particles that bursts, and a spark is one of that first burst.
import ./effect { EmitterId }
import ./swarm { Particle, Swarm }

// Whether this particle is a spark of a rocket that mustn't be a dud. `dudless` has the emitters
// whose switch is on.
pub spec fn is_vital(spark: Particle, dudless: [EmitterId]) -> Bool {
  spark.generation == 1 and dudless.has(spark.emitter)
}

// For each particle, the sparks that it needs one of, in turn. It's empty if it needs none.
pub fn vital_sparks(swarm: Swarm, dudless: [EmitterId]) -> List<List<Int>> {
  particles = swarm.particles
  var sparks = List.filled(particles.size, List<Int>())
  for id, particle in particles {
    if particle.parent is some(rocket)
        and particle.generation == 1
        and dudless.has(particle.emitter) {
      sparks[rocket].push(id)
    }
  }

  for edit line in sparks {
    if not line.is_empty() { line.sort_by(id => particles[id].turn.rank) }
  }

  sparks
}
