import json
import test_tabs { BrowserTab, css, wait }
import ./page_helpers { choose_file, drizzle_and_blast, open_effect }
import ./rules/clip { Key }
import ./rules/effect { Effect }
import ./rules/helpers { effect_of, plain_emitter }

with test_tabs

// Presses a key such as Tab until this control has the focus.
fn walk_to(tab: BrowserTab, target: Str, key: Str = "tab") {
  for _ in 0..100 {
    if tab.is_visible(target) and tab.is_focused(target) { return }
    tab.press(key)
  }

  panic("the keys never reached {target}")
}

test "the Tab key reaches the settings of an emitter that isn't the last" {
  tab = open_effect(drizzle_and_blast())
  tab.press_in("Select Drizzle", "enter")
  walk_to(tab, "Emitter name")
  expect tab.value("Emitter name") == "Drizzle"
}

// The first emitter is left as the page selected it.
fn open_with_selected(id: Int) -> BrowserTab {
  tab = open_effect(effect_of([0, 1, 2].map(each_id => plain_emitter(each_id))))
  if id > 0 { tab.press_in("Select Emitter {id}", "enter") }
  tab
}

test "whichever emitter is selected, the keys walk to all of its controls, in both directions" {
  set_time_limit(120s)
  id = each(0..3)
  (tab, name) = (open_with_selected(id), "Emitter {id}")
  stops: List<Text> = [
    "Source of {name}",
    "Limit line",
    "{name} clip",
    "Start of {name}",
    "End of {name}",
    "Keyframe 1 of {name}",
    "Emitter name",
    "Rate of keyframe 1",
  ]

  tab.focus("Help")
  for (key, route) in [("tab", stops), ("shift+tab", stops.reversed())] {
    for stop in route {
      walk_to(tab, stop, key: key)
      expect tab.value("Emitter name") == name
    }
  }
}

test "an emitter stays selected while any track is muted or moved, and when that's undone" {
  set_time_limit(120s)
  (id, other) = (each(0..3), each(0..3))
  tab = open_with_selected(id)
  if each("mute", "move") == "mute" {
    tab.click("Mute Emitter {other}")
  } else {
    tab.press_in(css(".tracks > li:nth-child({other + 1}) > button"), "space")
    tab.press(if other == 0 { "down" } else { "up" })
    tab.press("space")
  }

  expect tab.value("Emitter name") == "Emitter {id}"
  tab.click("Undo")
  expect tab.value("Emitter name") == "Emitter {id}"
}

// Each keyframe is known by its rate, which no other has.
fn keyed(points: [(Int, Int)]) -> Effect {
  var effect = effect_of([plain_emitter(0, end: 120)])
  effect.emitters[0].clip.keys = points.map(((frame, rate)) => Key { frame, rate })
  effect
}

fn with_three_keys() -> Effect { keyed([(10, 10), (50, 20), (90, 30)]) }

// Each of these is one step from those three keyframes. The last two have another emitter's.
fn one_step_away() -> List<Effect> {
  var moved = with_three_keys(), stranger = keyed([(10, 11), (50, 21), (90, 31)])
  moved.emitters[0].clip.move_by(40, 180)
  stranger.emitters[0].seed = 77
  [
    keyed([(0, 5), (10, 10), (50, 20), (90, 30)]),
    keyed([(10, 10), (50, 20), (70, 25), (90, 30)]),
    keyed([(50, 20), (90, 30)]),
    keyed([(10, 10), (90, 30)]),
    keyed([(10, 10), (60, 20), (90, 30)]),
    moved,
    Effect { ..with_three_keys(), limit: 70 },
    stranger,
    effect_of([plain_emitter(1)]),
  ]
}

fn rates(tab: BrowserTab) -> List<Text> {
  List.filled_by(tab.count(css(".key")), at => tab.value("Rate of keyframe {at + 1}"))
}

test "Undo, Redo or another tab leaves the same keyframe selected, or none if it's gone" {
  set_time_limit(120s)
  (other, way) = (each(one_step_away()), each("undo", "redo", "another tab"))
  tab = open_effect(if way == "undo" { other } else { with_three_keys() })
  if way != "another tab" {
    text = json.encode(if way == "undo" { with_three_keys() } else { other })
    choose_file(tab, "next.json", text)
    if way == "redo" { tab.click("Undo") }
  }

  tab.focus("Keyframe 2 of Emitter 0")
  expect tab.texts(css(".chosen .rate")) == ["20/s"]
  match way {
    "undo" => tab.press("ctrl+z")
    "redo" => tab.press("ctrl+shift+z")
    else => tab.store(:unsent, "effect", json.encode(other))
  }

  wait(10ms)
  before = rates(tab)
  expect tab.texts(css(".chosen .rate")) == before.filter(it => it == "20").map(it => "{it}/s")

  // A browser gives the focus out again when its window is returned to, which selects a keyframe.
  expect tab.count(css(".keyframe:focus:not(.chosen)")) == 0
  tab.press("delete")
  expect rates(tab) == before.filter(it => it != "20")
}
