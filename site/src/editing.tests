import test_tabs { BrowserTab, css, open_blank_tab, open_tab, wait }
import ./page_helpers { alive, drizzle_and_blast, enter, open_effect, saved_effect }
import ./rules/effect { Effect }
import ./rules/helpers { effect_of, plain_burst, plain_emitter }

with test_tabs

// Drags the thumb to zero, a bit at a time, and doesn't let go.
fn hold_limit_slider(tab: BrowserTab) {
  tab.point_at("Particle limit slider", 60.0, 8.0)
  tab.pointer_down()
  for x in [40.0, 20.0, 1.0] { tab.point_at("Particle limit slider", x, 8.0) }
}

test "the lighter version follows the limit, and the original doesn't" {
  tab = open_effect(drizzle_and_blast())
  expect tab.value("Frame") == "64" and alive(tab) == ["120", "100"]
  expect tab.texts(css(".stage .badge")) == ["20 over the limit", "Within the limit"]
  tab.type("Particle limit slider", "40")
  expect alive(tab) == ["120", "40"]
  enter(tab, "Particle limit", "120")
  expect alive(tab) == ["120", "120"]
  expect tab.texts(css(".stage .badge")) == ["Within the limit", "Within the limit"]
}

test "a limit that's out of range stops at the end, and one that's blank is ignored" {
  tab = open_effect(drizzle_and_blast())
  enter(tab, "Particle limit", "99999")
  expect tab.value("Particle limit") == "5000"
  enter(tab, "Particle limit", "-3")
  expect tab.value("Particle limit") == "0" and alive(tab) == ["120", "0"]
  enter(tab, "Particle limit", "")
  expect saved_effect(tab).limit == 0
}

test "the slider shows the limit again once the peak has grown past it" {
  tab = open_effect(Effect { ..drizzle_and_blast(), limit: 150 })
  tab.click("Mute Blast")
  expect tab.value("Particle limit slider") == "100" and tab.value("Particle limit") == "150"
  tab.click("Unmute Blast")
  expect tab.value("Particle limit slider") == "150"
}

test "a whole drag of a slider is one step to undo" {
  tab = open_effect(drizzle_and_blast())
  expect tab.is_disabled("Undo")
  hold_limit_slider(tab)
  expect alive(tab) == ["120", "0"] and saved_effect(tab).limit == 100
  tab.pointer_up()
  expect saved_effect(tab).limit == 0
  tab.click("Undo")
  expect tab.value("Particle limit") == "100" and tab.is_disabled("Undo")
  tab.press("ctrl+shift+z")
  expect tab.value("Particle limit") == "0" and tab.is_disabled("Redo")
}

test "the arrow keys on a slider move the slider, and the space bar still plays" {
  tab = open_effect(drizzle_and_blast())
  tab.press_in("Particle limit slider", "right")
  expect (tab.value("Particle limit"), tab.value("Frame")) == ("101", "64")
  tab.press("space")
  expect tab.is_visible("Pause")
}

test "changes and their undoing outlast a reload" {
  tab = open_effect(drizzle_and_blast())
  enter(tab, "Particle limit", "70")
  enter(tab, "Particle limit", "80")
  tab.click("Undo")
  tab.reload()
  expect tab.value("Particle limit") == "70"
}

test "a change that's redone outlasts a reload" {
  tab = open_effect(drizzle_and_blast())
  enter(tab, "Particle limit", "70")
  tab.click("Undo")
  tab.click("Redo")
  tab.reload()
  expect tab.value("Particle limit") == "70"
}

test "two tabs edit one effect, and neither can undo the other's work" {
  first = open_effect(drizzle_and_blast())
  second = open_tab("/")
  enter(first, "Particle limit", "70")
  hold_limit_slider(first)
  enter(second, "Particle limit", "80")
  wait(10ms)
  expect first.value("Particle limit") == "80" and first.is_disabled("Undo")
  second.click("Undo")
  wait(10ms)
  expect first.value("Particle limit") == "70"
}

test "editing goes on when there's no room to save" {
  tab = open_effect(drizzle_and_blast())
  tab.set_storage_full(true)
  enter(tab, "Particle limit", "7")
  enter(tab, "Particle limit", "1000")
  expect alive(tab) == ["120", "120"]
  tab.click("Undo")
  expect alive(tab) == ["120", "7"]
}

test "a damaged save gives a sample, and says so" {
  tab = open_blank_tab()
  tab.store(:local, "effect", `{"name":"Cut of`)
  tab.visit("/")
  expect tab.is_visible("Your saved effect couldn't be read, so this is a sample.")
}

test "the largest effect can be edited, and its lighter version still fits" {
  set_time_limit(120s)
  rockets = plain_emitter(0, rate: 1000, life: 60, bursts: [plain_burst(29, 240)])
  tab = open_effect(Effect { ..effect_of([rockets]), seconds: 10 })
  expect alive(tab) == ["29,000", "100"]
  enter(tab, "Particle limit", "5000")
  expect alive(tab) == ["29,000", "5,000"]
}
