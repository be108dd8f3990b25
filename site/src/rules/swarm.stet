// A swarm is every particle that an effect will ever have, each with its whole life worked out.
import ./clip { max_frames }
import ./effect { EmitterId, Importance }
import ./flight { Flight, seconds_in }
import ./spray { Shape, max_life }
import ./turns { Turn }

// A particle that's born on the last frame can live until this one.
pub const horizon = max_frames + max_life

pub type Time = Int where 0 <= it <= horizon

pub data Look { shape: Shape, color: Literal, size: F64 }

// Generation 0 is an emitter's own particles, and 1 is their bursts.
pub data Particle {
  emitter: EmitterId,
  importance: Importance,
  turn: Turn,
  parent: Size?,
  generation: Size,
  born: Time,
  dies: Time,
  flight: Flight,
  look: Look,
} where born < dies

pub fn Particle.is_alive_at(self, frame: Int) -> Bool { @born <= frame < @dies }

// A child is born when and where its parent dies, and never has a better right to room.
pub spec fn Particle.follows(self, parent: Particle) -> Bool {
  @emitter == parent.emitter
    and @generation == parent.generation + 1
    and @born == parent.dies
    and identical(@flight.start, parent.flight.position(seconds_in(parent.dies - parent.born)))
    and @importance == parent.importance
    and @turn.rank >= parent.turn.rank
}

// Every particle of a burst names its parent, which is one of the earlier particles.
pub spec fn Particle.can_join(self, earlier: [Particle]) -> Bool {
  parent = @parent else return @generation == 0
  parent < earlier.size and @follows(earlier[parent])
}

// A particle is known by its position in the list, and comes after its parent.
pub type Swarm { pub readonly particles: List<Particle> }
  claim every id, particle in @particles {
    if particle.parent is some(parent) {
      parent < id and particle.follows(@particles[parent])
    } else {
      particle.generation == 0
    }
  }

pub fn Swarm.new() -> Swarm { Swarm { particles: [] } }

// Returns the particle's id.
pub fn Swarm.add(edit self, take particle: Particle) -> Size {
  proved require particle.can_join(@particles)

  @particles.push(particle)
  @particles.size - 1
}
