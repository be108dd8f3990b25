// A browser moves a slider as soon as a finger lands on it, though the finger may go on to scroll.
// So the page doesn't hear of that move until the touch has turned out to be a tap or a slide.
import browser
import ./editor

// A finger has no direction until it has gone this many pixels.
const slack = 8.0

// A finger that's on a slider, and isn't sliding it. The slider stays at `shown`, and a tap would
// take it to `tapped`.
data Finger {
  id: Int,
  slider: HTMLInputElement,
  x: F64,
  y: F64,
  shown: Text,
  tapped: Text? = none,
  is_scrolling: Bool,
}

var fingers: List<Finger> = []
var is_page_moving = false

task keep_sliders_still {
  window.on_touchstart(event => land(event), capture: true)
  window.on_input(event => withhold(event), capture: true)
  window.on_touchmove(event => for touch in event.changed_touches { follow(touch) }, capture: true)
  window.on_touchend(event => for touch in event.changed_touches { lift(touch) }, capture: true)
  window.on_touchcancel(
    event => for touch in event.changed_touches { forget(touch) },
    capture: true,
  )

  // The browser has taken the touch over.
  window.on_pointercancel(_ => for edit it in @fingers { it.is_scrolling = true }, capture: true)
  window.on_scroll(_ => @is_page_moving = true, capture: true)
  window.on_scrollend(_ => @is_page_moving = false, capture: true)
}

fn land(event: TouchEvent) {
  for touch in event.changed_touches {
    // Ids are reused, and a finger whose slider was taken off the page is never heard to lift.
    forget(touch)
    slider = touch.target.as<HTMLInputElement>() else continue
    if not slider.matches("[type=range]") { continue }
    @fingers.push(Finger {
      id: touch.identifier,
      slider,
      x: touch.client_x,
      y: touch.client_y,
      shown: slider.value,
      is_scrolling: event.touches.size > 1,
    })
  }
}

fn withhold(event: Event) {
  slider = event.target?.as<HTMLInputElement>() else return
  edit finger = @fingers.first_where(it => it.slider == slider) else return
  event.stop_propagation()

  // A finger that stops a gliding page isn't a tap.
  if not @is_page_moving { finger.tapped = slider.value }
  slider.value = finger.shown
}

fn follow(touch: Touch) {
  edit finger = @fingers.first_where(it => it.id == touch.identifier) else return
  (across, down) = ((touch.client_x - finger.x).abs(), (touch.client_y - finger.y).abs())
  if finger.is_scrolling or max(across, down) < slack { return }
  if across > down { forget(touch) } else { finger.is_scrolling = true }
}

fn lift(touch: Touch) {
  finger = copy (@fingers.first_where(it => it.id == touch.identifier) else return)
  forget(touch)
  if not finger.is_scrolling and finger.tapped is some(value) { tap(finger.slider, value) }
}

action tap(slider: HTMLInputElement, value: Text) {
  queue if running

  slider.value = value
  _ = await slider.dispatch_event(Event("input", bubbles: true))
  editor.report(:pointer_gone)
}

fn forget(touch: Touch) { @fingers.retain(it => it.id != touch.identifier) }
