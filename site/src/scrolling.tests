// Scrolling the page never changes the effect.
import test_tabs { BoundingBox, BrowserTab, css, wait }
import ./page_helpers { enter, open_on_a_phone, saved_effect }
import ./rules/samples { Sample }

with test_tabs

const limit = "Particle limit slider"

fn page_top(tab: BrowserTab) -> F64 { tab.bounding_box(css("main")).y }

// Scrolls a control clear of the phones, and returns the point in the window that's this far along.
fn reach(tab: BrowserTab, control: BoundingBox, along: F64) -> (F64, F64) {
  before = page_top(tab)
  tab.scroll_by(css(".stage"), 0.0, control.y - 500.0)
  (control.x + control.width * along, control.y + control.height / 2.0 + page_top(tab) - before)
}

fn touch(tab: BrowserTab, x: F64, y: F64, finger: Int = 1) {
  top = page_top(tab)
  tab.finger_down(css("main"), x, y - top, finger: finger)
}

fn move_finger(tab: BrowserTab, x: F64, y: F64, finger: Int = 1) {
  tab.finger_move(css("main"), x, y - page_top(tab), finger: finger)
}

// The path's points are toward the middle of the screen, and down if there's room. Returns whether
// the page scrolled.
fn swipe(tab: BrowserTab, control: BoundingBox, along: F64, path: [(F64, F64)]) -> Bool {
  (x, y) = reach(tab, control, along)
  touch(tab, x, y)
  before = page_top(tab)
  for (inward, down) in path {
    across = if x < 195.0 { x + inward } else { x - inward }
    move_finger(tab, across, if y + down < 800.0 { y + down } else { y - down })
  }

  tab.finger_up()
  page_top(tab) != before
}

fn swipe_up(tab: BrowserTab, control: Str, along: F64) -> Bool {
  swipe(tab, tab.bounding_box(control), along, [(0.0, -200.0)])
}

test "a swipe up from the limit's slider scrolls, and leaves the limit, Undo and Redo alone" {
  set_time_limit(120s)
  tab = open_on_a_phone()
  expect swipe_up(tab, limit, 0.9)
  expect tab.value("Particle limit") == "500" and tab.is_disabled("Undo")
  tab.reload()
  tab.click("Pause")
  expect tab.value("Particle limit") == "500"

  // This is beyond the slider's end.
  enter(tab, "Particle limit", "5000")
  expect swipe_up(tab, limit, 0.9)
  expect tab.value("Particle limit") == "5000" and saved_effect(tab).limit == 5000

  tab.click("Undo")
  expect swipe_up(tab, limit, 0.9)
  expect tab.value("Particle limit") == "500" and tab.is_disabled("Undo")
  tab.click("Redo")
  expect tab.value("Particle limit") == "5000"
}

test "swipes from Star blast's sliders leave them alone, and a tap sets one in one step" {
  set_time_limit(120s)
  tab = open_on_a_phone()
  tab.click("Select Star blast")
  tab.click("Particle")
  for (slider, along, setting) in [
    ("Keep at least slider", 0.8, "20"),
    ("Size slider", 0.8, "17"),
    ("Most life", 0.8, "80"),

    // This is on the thumb, though not at its middle.
    ("Keep at least slider", 0.25, "20"),
  ] {
    expect swipe_up(tab, slider, along)
    expect tab.value(slider) == setting and tab.is_disabled("Undo")
  }

  (x, y) = reach(tab, tab.bounding_box("Size slider"), 0.8)
  touch(tab, x, y)
  tab.finger_up()
  expect tab.value("Size") == "33" and saved_effect(tab).emitters[0].spray.size == 33
  tab.click("Undo")
  expect tab.value("Size") == "17" and tab.is_disabled("Undo")
}

// Each of these is mostly up or down when it starts, or just as far sideways.
const scrolls: List<List<(F64, F64)>> = [
  [(0.0, -60.0)],
  [(25.0, 40.0)],
  [(40.0, -40.0)],
  [(8.0, 0.0), (8.0, 40.0)],
  [(0.0, -30.0), (80.0, -40.0)],
]

// Any edit, even one that isn't finished, turns Undo on.
test "no touch that scrolls makes an edit, from any control in any tab" {
  set_time_limit(240s)
  tab = open_on_a_phone()
  tab.click("Select Fireworks")
  tab.click(each("Timing", "Source", "Particle", "Bursts"))
  controls = css("[type=range], [type=checkbox], .key input, select")
  var scrolled = 0
  for place in 0..tab.bounding_boxes(controls).size {
    along = [0.9, 0.3, 0.6][place % 3]
    for path in [scrolls[place % 5], scrolls[(place + 2) % 5]] {
      scrolled += Int(swipe(tab, tab.bounding_boxes(controls)[place], along, path))
      expect tab.is_disabled("Undo")
    }
  }

  expect scrolled >= tab.bounding_boxes(controls).size and tab.stored(:unsent, "effect") is none
}

test "a finger that lands on a slider while another is scrolling makes no edit" {
  tab = open_on_a_phone()
  (x, y) = reach(tab, tab.bounding_box("Keep at least slider"), 0.8)
  touch(tab, 8.0, y)
  move_finger(tab, 8.0, y + 60.0)
  touch(tab, x, tab.bounding_box("Keep at least slider").y + 12.0, finger: 2)
  tab.finger_up(finger: 2)
  tab.finger_up()
  expect tab.value("Keep at least") == "20" and tab.is_disabled("Undo")
}

test "turning the wheel over a control that has the focus makes no edit" {
  tab = open_on_a_phone()
  for control in ["Length", "Particle limit", limit, "Keep at least"] {
    tab.focus(control)
    before = page_top(tab)
    tab.scroll_by(control, 0.0, 20.0)
    tab.press("tab")
    expect page_top(tab) != before and tab.is_disabled("Undo")
  }
}

test "a tap or a slide sets any kind of slider in one step, even just after a scroll" {
  set_time_limit(120s)
  tab = open_on_a_phone()
  tab.click("Particle")
  slider = each(limit, "Size slider", "Least life", "Most speed")
  before = tab.value(slider)
  expect swipe(tab, tab.bounding_box(slider), 0.8, [
    (0.0, if slider == limit { -60.0 } else { 60.0 }),
  ])

  // The last of these starts sideways, and so stays a slide wherever it goes next.
  paths: List<List<(F64, F64)>> = [[], [(3.0, 3.0)], [(30.0, -20.0)], [(24.0, 0.0), (24.0, -90.0)]]
  for path in paths {
    expect not swipe(tab, tab.bounding_box(slider), 0.8, path)
    expect tab.value(slider) != before and saved_effect(tab) != Sample.victory.effect()
    tab.press("ctrl+z")
    expect tab.value(slider) == before and tab.is_disabled("Undo")
  }
}

test "a finger that rests on a slider sets it when it's lifted, and not if it's interrupted" {
  tab = open_on_a_phone()
  (x, y) = reach(tab, tab.bounding_box(limit), 0.9)
  touch(tab, x, y)
  expect tab.value(limit) == "500" and tab.value("Particle limit") == "500"
  tab.cancel_touch()
  tab.press_in(limit, "right")
  expect saved_effect(tab).limit == 501

  touch(tab, x, y)
  wait(2s)
  tab.finger_up()
  expect saved_effect(tab).limit == 750
}
