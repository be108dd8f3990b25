// Which edits make one step to undo. key_repeats.tests has the keys that are held down.
import test_tabs { BrowserTab, open_tab, wait }
import ./page_helpers { alive, drizzle_and_blast, enter, open_effect, open_paused, saved_effect }

with test_tabs

// Drags the thumb to zero, a bit at a time, and doesn't let go.
fn hold_limit_slider(tab: BrowserTab) {
  tab.point_at("Particle limit slider", 60.0, 8.0)
  tab.pointer_down()
  for x in [40.0, 20.0, 1.0] { tab.point_at("Particle limit slider", x, 8.0) }
}

test "a whole drag of a slider is one step to undo" {
  tab = open_effect(drizzle_and_blast())
  expect tab.is_disabled("Undo")
  hold_limit_slider(tab)
  expect alive(tab) == ["120", "0"] and saved_effect(tab).limit == 100
  tab.pointer_up()
  expect saved_effect(tab).limit == 0
  tab.click("Undo")
  expect tab.value("Particle limit") == "100" and tab.is_disabled("Undo")
  tab.press("ctrl+shift+z")
  expect tab.value("Particle limit") == "0" and tab.is_disabled("Redo")
}

test "two tabs edit one effect, and neither can undo the other's work" {
  first = open_effect(drizzle_and_blast())
  second = open_tab("/")
  enter(first, "Particle limit", "70")
  hold_limit_slider(first)
  enter(second, "Particle limit", "80")
  wait(10ms)
  expect first.value("Particle limit") == "80" and first.is_disabled("Undo")
  second.click("Undo")
  wait(10ms)
  expect first.value("Particle limit") == "70"
}

test "Undo keeps 200 steps" {
  set_time_limit(240s)
  tab = open_paused()
  for limit in 1..=205 { enter(tab, "Particle limit", "{limit}") }
  for _ in 0..200 { tab.click("Undo") }
  expect tab.value("Particle limit") == "5" and tab.is_disabled("Undo")
}
