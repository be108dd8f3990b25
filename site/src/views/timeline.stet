// The timeline. Every row has a head on the left and a lane on the right, and the lanes line up.
import page
import extra/panes/divider { Divider }
import ../rules/clip { frames_per_second }
import ../state/playhead
import ../state/preview
import ./chart { percent }
import ./graph { Figures, Graph }
import ./tracks { Tracks }

const least_height = 136
const most_height = 520

pub view Timeline() {
  // It's as tall as its tracks, until the divider is moved.
  var height: Int? = none
  var height_at_grab = 0

  fn grab() {
    box = page.rect(".timeline") else return
    @height_at_grab = box.height.to_int_clamped(least_height, most_height)
  }

  <Divider
    class="splitter"
    label="Timeline height"
    is_stacked
    size={most_height - (@height else least_height)}
    least={0}
    most={most_height - least_height}
    on.grab={grab()}
    on.move={@height = (@height_at_grab - value).clamp(least_height, most_height)}
    on.release={}
  />
  <section
    class="timeline"
    aria-label="Timeline"
    class.sized={@height is not none}
    style.--height="{@height else 0}px"
  >
    <div class="sheet">
      <div class="overview timeline-row">
        <div class="summary"><h2>"Particles alive"</h2><Figures/></div>
        <Scrubber><Ruler/><Graph/></Scrubber>
      </div>
      <Tracks/>
      <div class="playhead-lane">
        <div class="playhead" style.left="{percent(playhead.frame, preview.length)}%"></div>
      </div>
    </div>
  </section>
}

// Pressing or dragging anywhere on its children moves the playhead there.
view Scrubber(children: view()) {
  var is_pressed = false

  fn follow(event: PointerEvent) {
    playhead.seek(
      (event.x / event.width * F64(preview.length)).round().to_int_clamped(0, preview.length)
    )
  }

  <div
    id="scrubber"
    on.pointerdown={
      @is_pressed = event.button == 0
      if @is_pressed { follow(event) }
    }
    on.pointermove={if @is_pressed { follow(event) }}
    on.pointerup={@is_pressed = false}
    on.pointercancel={@is_pressed = false}
  >
    children()
  </div>
}

view Ruler() {
  <div class="ruler" aria-hidden="true">
    for second in 0..preview.length / frames_per_second { <span>"{second} s"</span> }
  </div>
}
