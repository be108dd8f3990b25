// A handle edits the effect when it's dragged, or when the arrow keys are pressed on it.
import page
import ../rules/grips { Grip, pull }
import ../state/editor
import ../state/selection

// A press that wanders fewer pixels than this is a click. Each direction is judged by itself, so
// that sliding a keyframe along doesn't disturb its rate.
const slack = 3.0

// The element that a handle moves in, and how many of the grip's units fit across it and up it.
// A handle whose value is `beyond` the top by some units is drawn at the top.
pub data Area { selector: Text, across: Int = 0, up: Int = 0, beyond: Int = 0 }

data Axis { origin: F64, units_a_pixel: F64, has_moved: Bool = false }

// A drag that's under way, from where its pointer was pressed.
data Dragging { pointer: Int, x: Axis, y: Axis, beyond: Int }

// There's one drag for the whole page, so a second finger takes over from the first.
var dragging: Dragging? = none

fn Axis.follow(edit self, position: F64) -> Int {
  if (position - @origin).abs() >= slack { @has_moved = true }
  if not @has_moved { return 0 }
  ((position - @origin) * @units_a_pixel).round().to_int_clamped(-100_000, 100_000)
}

fn select(grip: Grip) {
  match grip {
    :emitter(id, :key(position)) => selection.choose(id, key: position)
    :emitter(id, _) => selection.choose(id)
    :limit => {}
  }
}

// A handle selects its emitter when it gets the focus, so Tab has to pass by the other emitters'.
fn is_tab_stop(grip: Grip) -> Bool {
  :emitter(id, _) = grip else return true
  selection.id == id
}

fn grab(grip: Grip, area: Area, event: PointerEvent) {
  event.stop_propagation()
  if event.button != 0 { return }
  box = page.rect(area.selector) else return
  select(grip)
  editor.begin_drag()
  @dragging = Dragging {
    pointer: event.id,
    x: Axis { origin: event.client_x, units_a_pixel: F64(area.across) / box.width },
    y: Axis { origin: event.client_y, units_a_pixel: -F64(area.up) / box.height },
    beyond: area.beyond,
  }
}

fn follow(grip: Grip, event: PointerEvent) {
  edit drag = @dragging else return
  if drag.pointer != event.id { return }
  (right, up) = (drag.x.follow(event.client_x), drag.y.follow(event.client_y))

  // Pulling down starts from where the handle is drawn, so that it stays under the pointer.
  rise = if up < 0 { up - drag.beyond } else { up }
  editor.drag(effect => pull(edit effect, grip, right, rise))
}

fn let_go(event: PointerEvent, is_canceled: Bool) {
  if @dragging?.pointer != event.id { return }
  @dragging = none
  if is_canceled { editor.cancel_drag() } else { editor.report(:pointer_gone) }
}

fn nudge(grip: Grip, event: KeyEvent) {
  if event.ctrl or event.meta or event.alt { return }
  step = if event.shift { 10 } else { 1 }
  (right, up) = match event.key {
    "ArrowLeft" => (-step, 0)
    "ArrowRight" => (step, 0)
    "ArrowUp" => (0, step)
    "ArrowDown" => (0, -step)
    else => return
  }

  event.prevent_default()
  event.stop_propagation()
  select(grip)
  editor.adjust(effect => pull(edit effect, grip, right, up))
  editor.report(:value_chosen)
}

pub view Handle(
  grip: Grip,
  area: Area,
  label: Str,
  amount: Int,
  most: Int,
  children: view(),
  ...div,
) {
  <div
    role="slider"
    tabindex={if is_tab_stop(grip) { 0 } else { -1 }}
    aria-label={label}
    aria-valuenow={amount}
    aria-valuemin="0"
    aria-valuemax={most}
    style.touch-action="none"
    on.focus={select(grip)}
    on.pointerdown={grab(grip, area, event)}
    on.pointermove={follow(grip, event)}
    on.pointerup={let_go(event, false)}
    on.pointercancel={let_go(event, true)}
    on.keydown={nudge(grip, event)}
    ...
  >
    children()
  </div>
}
