// An emitter's minimum is a setting like any other.
import json
import test_tabs { BrowserTab, open_tab, wait }
import ./page_helpers {
  Way, add_emitter, drizzle_and_blast, drop_file, enter, hold_key, open_by, open_effect,
  saved_effect,
}

with test_tabs

fn minimums(tab: BrowserTab) -> List<Int> { saved_effect(tab).emitters.map(it => Int(it.minimum)) }

test "an effect from before there were minimums opens with each at 0" {
  set_time_limit(120s)
  text = json.encode(drizzle_and_blast()).replace(`"minimum":0,`, "")
  expect not text.contains("minimum")
  tab = open_by(each(Way.all), text)
  for name in ["Drizzle", "Blast"] {
    tab.click("Select {name}")
    expect tab.value("Keep at least") == "0"
  }
}

test "a minimum is in another tab, and outlasts a reload, and Save and Open" {
  tab = open_effect(drizzle_and_blast())
  other = open_tab("/")
  other.click("Pause")
  enter(tab, "Keep at least", "35")
  wait(10ms)
  expect other.value("Keep at least") == "35"
  tab.reload()
  expect tab.value("Keep at least") == "35" and minimums(tab) == [35, 0]

  tab.click("Save")
  colleague = open_tab("/", browser: "colleague")
  drop_file(colleague, "saved.json", tab.downloads()[0].text())
  expect colleague.value("Keep at least") == "35" and minimums(colleague) == [35, 0]
}

test "a duplicate has its emitter's minimum, and a new emitter has none" {
  tab = open_effect(drizzle_and_blast())
  enter(tab, "Keep at least", "35")
  tab.click("Duplicate emitter")
  add_emitter(tab, "Twinkles")
  expect minimums(tab) == [0, 35, 35, 0]
}

test "dragging a minimum to 35, or holding a key that far, is one step" {
  set_time_limit(120s)
  tab = open_effect(drizzle_and_blast())
  slider = "Keep at least slider"
  if each(true, false) {
    tab.point_at(slider, 4.0, 8.0)
    tab.pointer_down()
    for x in 8..100 {
      if tab.value(slider) != "35" { tab.point_at(slider, F64(x), 8.0) }
    }

    tab.pointer_up()
  } else {
    hold_key(tab, slider, "right", 35)
    tab.key_up("right")
  }

  expect minimums(tab) == [35, 0]
  tab.click("Undo")
  expect minimums(tab) == [0, 0] and tab.is_disabled("Undo")
}

test "a typed minimum stops at 0 and 100" {
  tab = open_effect(drizzle_and_blast())
  enter(tab, "Keep at least", "101")
  expect minimums(tab) == [100, 0]
  enter(tab, "Keep at least", "-1")
  expect minimums(tab) == [0, 0]
}

test "a file whose minimum isn't a whole percentage is refused" {
  field = `"minimum":` + each("101", "-1", "2.5")
  tab = open_by(:file, json.encode(drizzle_and_blast()).replace(`"minimum":0`, field))
  expect tab.is_visible("given.json isn't an effect that this editor can open.")
  expect tab.value("Effect name") == "Level cleared"
}
