import test_tabs { BrowserTab }
import ./pages { drizzle_and_blast, open_effect }

with test_tabs

// Presses a key such as Tab until this control has the focus.
fn walk_to(tab: BrowserTab, target: Str, key: Str = "tab") {
  for _ in 0..100 {
    if tab.is_visible(target) and tab.is_focused(target) { return }
    tab.press(key)
  }

  panic("the keys never reached {target}")
}

test "the Tab key reaches the settings of an emitter that isn't the last" {
  tab = open_effect(drizzle_and_blast())
  tab.press_in("Select Drizzle", "enter")
  walk_to(tab, "Emitter name")
  expect tab.value("Emitter name") == "Drizzle"
}
