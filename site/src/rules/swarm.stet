// A swarm is every particle that an effect will ever have, each with its whole life worked out.
import ./clip { max_frames }
import ./effect { EmitterId, Importance }
import ./flight { Flight }
import ./spray { Shape, max_life }

// A particle that's born on the last frame can live until this one.
pub const horizon = max_frames + max_life

pub type Time = Int where 0 <= it <= horizon

pub data Look { shape: Shape, color: Literal, size: F64 }

// Among particles that are equally important, those of lower rank get room first.
pub data Particle {
  emitter: EmitterId,
  importance: Importance,
  rank: u16,
  parent: Size?,
  born: Time,
  dies: Time,
  flight: Flight,
  look: Look,
} where born < dies

pub fn Particle.is_alive_at(self, frame: Int) -> Bool { @born <= frame < @dies }

// A child is born as its parent dies, and never has a better right to room than its parent.
pub fn Particle.follows(self, parent: Particle) -> Bool {
  @born == parent.dies and @importance == parent.importance and @rank >= parent.rank
}

// A particle is known by its position in the list, and comes after its parent.
pub type Swarm { pub readonly particles: List<Particle> }
  claim every id, particle in @particles {
    if particle.parent is some(parent) { parent < id and particle.follows(@particles[parent]) }
  }

pub fn Swarm.new() -> Swarm { Swarm { particles: [] } }

// Returns the particle's id.
pub fn Swarm.add(edit self, take particle: Particle) -> Size {
  require if particle.parent is some(parent) {
    parent < @particles.size and particle.follows(@particles[parent])
  }

  @particles.push(particle)
  @particles.size - 1
}
