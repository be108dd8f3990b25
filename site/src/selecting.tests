import test_tabs { BrowserTab, css }
import ./pages { drizzle_and_blast, open_effect }
import ./rules/helpers { effect_of, plain_emitter }

with test_tabs

// Presses a key such as Tab until this control has the focus.
fn walk_to(tab: BrowserTab, target: Str, key: Str = "tab") {
  for _ in 0..100 {
    if tab.is_visible(target) and tab.is_focused(target) { return }
    tab.press(key)
  }

  panic("the keys never reached {target}")
}

test "the Tab key reaches the settings of an emitter that isn't the last" {
  tab = open_effect(drizzle_and_blast())
  tab.press_in("Select Drizzle", "enter")
  walk_to(tab, "Emitter name")
  expect tab.value("Emitter name") == "Drizzle"
}

// The first emitter is left as the page selected it.
fn open_with_selected(id: Int) -> BrowserTab {
  tab = open_effect(effect_of([0, 1, 2].map(each_id => plain_emitter(each_id))))
  if id > 0 { tab.press_in("Select Emitter {id}", "enter") }
  tab
}

test "whichever emitter is selected, the keys walk to all of its controls, in both directions" {
  set_time_limit(120s)
  id = each(0..3)
  (tab, name) = (open_with_selected(id), "Emitter {id}")
  stops: List<Text> = [
    "Source of {name}",
    "Limit line",
    "{name} clip",
    "Start of {name}",
    "End of {name}",
    "Keyframe 1 of {name}",
    "Emitter name",
    "Rate of keyframe 1",
  ]

  tab.focus("Help")
  for (key, route) in [("tab", stops), ("shift+tab", stops.reversed())] {
    for stop in route {
      walk_to(tab, stop, key: key)
      expect tab.value("Emitter name") == name
    }
  }
}

test "an emitter stays selected while any track is muted or moved, and when that's undone" {
  set_time_limit(120s)
  (id, other) = (each(0..3), each(0..3))
  tab = open_with_selected(id)
  if each("mute", "move") == "mute" {
    tab.click("Mute Emitter {other}")
  } else {
    tab.press_in(css(".tracks > li:nth-child({other + 1}) > button"), "space")
    tab.press(if other == 0 { "down" } else { "up" })
    tab.press("space")
  }

  expect tab.value("Emitter name") == "Emitter {id}"
  tab.click("Undo")
  expect tab.value("Emitter name") == "Emitter {id}"
}
