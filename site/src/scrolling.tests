// Scrolling the page never changes the effect.
import test_tabs { BrowserTab, css }
import ./pages { enter, open_on_a_phone, saved_effect }

with test_tabs

const limit = "Particle limit slider"

fn page_top(tab: BrowserTab) -> F64 { tab.bounding_box(css("main")).y }

// Scrolls a control clear of the phones, and puts a finger this far along it. Returns
// the finger's place in the window.
fn touch(tab: BrowserTab, control: Str, along: F64) -> (F64, F64) {
  tab.scroll_by(css(".stage"), 0.0, tab.bounding_box(control).y - 500.0)
  box = tab.bounding_box(control)
  tab.finger_down(control, box.width * along, box.height / 2.0)
  (box.x + box.width * along, box.y + box.height / 2.0)
}

// The phones stay in sight, so this doesn't have to scroll to reach them.
fn move_finger(tab: BrowserTab, x: F64, y: F64) {
  stage = tab.bounding_box(css(".stage"))
  tab.finger_move(css(".stage"), x - stage.x, y - stage.y)
}

// Returns whether the page scrolled.
fn swipe(tab: BrowserTab, control: Str, along: F64, right: F64, down: F64) -> Bool {
  (x, y) = touch(tab, control, along)
  before = page_top(tab)
  move_finger(tab, x + right, y + down)
  tab.finger_up()
  page_top(tab) != before
}

test "a swipe up from the limit's slider scrolls, and leaves the limit, Undo and Redo alone" {
  set_time_limit(120s)
  tab = open_on_a_phone()
  expect swipe(tab, limit, 0.9, 0.0, -200.0)
  expect tab.value("Particle limit") == "500" and tab.is_disabled("Undo")
  tab.reload()
  tab.click("Pause")
  expect tab.value("Particle limit") == "500"

  // This is beyond the slider's end.
  enter(tab, "Particle limit", "5000")
  expect swipe(tab, limit, 0.9, 0.0, -200.0)
  expect tab.value("Particle limit") == "5000" and saved_effect(tab).limit == 5000

  tab.click("Undo")
  expect swipe(tab, limit, 0.9, 0.0, -200.0)
  expect tab.value("Particle limit") == "500" and tab.is_disabled("Undo")
  tab.click("Redo")
  expect tab.value("Particle limit") == "5000"
}

test "swipes from Star blast's sliders leave them alone, and a tap sets one in one step" {
  set_time_limit(120s)
  tab = open_on_a_phone()
  tab.click("Select Star blast")
  tab.click("Particle")
  for (slider, along, setting) in [
    ("Keep at least slider", 0.8, "20"),
    ("Size slider", 0.8, "17"),
    ("Most life", 0.8, "80"),

    // This is on the thumb, though not at its middle.
    ("Keep at least slider", 0.25, "20"),
  ] {
    expect swipe(tab, slider, along, 0.0, -200.0)
    expect tab.value(slider) == setting and tab.is_disabled("Undo")
  }

  _ = touch(tab, "Size slider", 0.8)
  tab.finger_up()
  expect tab.value("Size") == "33" and saved_effect(tab).emitters[0].spray.size == 33
  tab.click("Undo")
  expect tab.value("Size") == "17" and tab.is_disabled("Undo")
}
