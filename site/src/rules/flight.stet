// A flight is a formula, and not a simulation. Any moment of it can be worked out directly, so
// going backward costs no more than going forward, and no error builds up.
import json { Json }
import ./clip { frames_per_second }

// This is in radians a second.
const sway_speed = 5.0

pub data Point is Json { x: F64, y: F64 }

// The units are pixels and seconds, and y grows downward.
pub data Flight is Json {
  start: Point,
  velocity: Point,
  gravity: F64 = 0.0,
  drag: F64 = 0.0,
  sway: F64 = 0.0,
  phase: F64 = 0.0,
}

pub fn seconds_in(frames: Int) -> F64 { F64(frames) / F64(frames_per_second) }

pub fn Flight.position(self, seconds: F64) -> Point {
  // These are how far a speed of 1, and then an acceleration of 1, would have carried the particle.
  coast = if @drag == 0.0 { seconds } else { (1.0 - (-@drag * seconds).exp()) / @drag }
  fall = if @drag == 0.0 { seconds * seconds / 2.0 } else { (seconds - coast) / @drag }

  flutter = @sway * ((@phase + sway_speed * seconds).sin() - @phase.sin())
  Point {
    x: @start.x + @velocity.x * coast + flutter,
    y: @start.y + @velocity.y * coast + @gravity * fall,
  }
}
