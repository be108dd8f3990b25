// A sprite is all that the painter is told about one particle on one frame.
import ./flight { Point, seconds_in }
import ./swarm { Look, Particle }

// A spark's tail reaches back to where it was this many frames ago.
const tail_frames = 4

pub data Sprite { look: Look, position: Point, tail: Point, angle: F64, opacity: F64 }

// This is given no earlier frame and no other particle, so neither can affect what's drawn.
pub fn pose(particle: Particle, frame: Int) -> Sprite {
  require particle.is_alive_at(frame)
  claim identical(result.look, particle.look)
  claim never panics

  age = frame - particle.born
  flight = particle.flight

  // The phase runs from 0 to 2π, so particles spin at up to 10 radians a second, either way.
  spin = 3.0 * (flight.phase - 3.0)

  // A particle fades over the last third of its life.
  life_left = F64(particle.dies - frame) / F64(particle.dies - particle.born)
  Sprite {
    look: particle.look,
    position: flight.position(seconds_in(age)),
    tail: flight.position(seconds_in(max(age - tail_frames, 0))),
    angle: 7.0 * flight.phase + spin * seconds_in(age),
    opacity: min(3.0 * life_left, 1.0),
  }
}
