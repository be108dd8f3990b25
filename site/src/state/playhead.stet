// Where the playhead is, and how it's moving. It's always on a whole frame, and that number is all
// that a picture learns from it.
import ../rules/clip { frames_per_second }
import ./preview

pub type Motion = paused | forward | backward

pub table Pace | label: Str | factor: F64 {
  full         | "1×"       | 1.0
  half         | "½×"       | 0.5
  quarter      | "¼×"       | 0.25
}

// The page opens on its busiest moment, where the two versions differ most.
var position = preview.original_census.busiest_frame()

pub var motion = if Window.matches_media("(prefers-reduced-motion: reduce)") {
  Motion.paused
} else {
  Motion.forward
}

pub var pace = Pace.full

// The effect may have been shortened since the playhead was put there.
pub live frame = min(@position, preview.length - 1)

pub fn seek(target: Int) {
  pause()
  @position = target.clamp(0, preview.length - 1)
}

// Goes back to the first frame if it's playing. If it's paused, that frame would look empty.
pub fn start_over() {
  @position = if @motion == :paused { preview.original_census.busiest_frame() } else { 0 }
}

pub fn step(frames: Int) { seek(@frame + frames) }

pub fn pause() { @motion = :paused }

// Plays in this direction, or pauses if it's already doing so.
pub fn toggle(direction: Motion) {
  @motion = if @motion == direction { :paused } else { direction }
}

pub fn play_or_pause() {
  @motion = if @motion == :paused { :forward } else { :paused }
}

pub fn set_pace(chosen: Pace) { @pace = chosen }

task play {
  run while @motion != :paused

  var last_time = await Window.next_frame()

  // Starting half a frame ahead keeps small wobbles in the screen's timing from skipping frames.
  var frames_due = 0.5
  loop {
    now = await Window.next_frame()

    // A hidden tab gets no frames, so a long gap counts as a short one.
    seconds = min(now - last_time, 250.0) / 1000.0
    last_time = now
    frames_due += seconds * F64(frames_per_second) * @pace.factor
    frames = frames_due.floor().to_int_clamped(0, frames_per_second)
    frames_due -= F64(frames)
    distance = if @motion == :backward { -frames } else { frames }
    @position = (@frame + distance).floor_mod(preview.length)
  }
}
