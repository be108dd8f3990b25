// From pressing an arrow key to letting it go is one step to undo.
import test_tabs { BrowserTab }
import ./pages { drizzle_and_blast, open_effect }

with test_tabs

// Holds a key on a control until it has acted this many times, and doesn't let go.
fn hold(tab: BrowserTab, control: Str, key: Str, times: Int) {
  tab.focus(control)
  tab.key_down(key)
  for _ in 1..times { tab.key_repeat(key) }
}

test "holding Up on a keyframe is one step" {
  tab = open_effect(drizzle_and_blast())
  hold(tab, "Keyframe 1 of Drizzle", "up", 30)
  expect tab.is_visible("90/s")
  tab.key_up("up")
  tab.click("Undo")
  expect tab.value("Rate of keyframe 1") == "60"
  tab.click("Redo")
  expect tab.value("Rate of keyframe 1") == "90"
}

test "holding Right on the limit's slider is one step" {
  tab = open_effect(drizzle_and_blast())
  hold(tab, "Particle limit slider", "right", 30)
  expect tab.value("Particle limit") == "130"
  tab.key_up("right")
  tab.click("Undo")
  expect tab.value("Particle limit") == "100"
}

test "two presses are two steps" {
  tab = open_effect(drizzle_and_blast())
  for _ in 0..2 { tab.press_in("Keyframe 1 of Drizzle", "up") }
  tab.click("Undo")
  expect tab.value("Rate of keyframe 1") == "61"
}
