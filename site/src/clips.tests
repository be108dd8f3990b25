import test_tabs { BrowserTab, css }
import ./page_helpers { alive, drizzle_and_blast, open_effect, pull, saved_effect }
import ./rules/effect { Effect }

with test_tabs

fn span(tab: BrowserTab, name: Str) -> List<Text> {
  ["Start", "End"].map(side => tab.attribute("{side} of {name}", "aria-valuenow") else "")
}

// The frames that an element's two sides line up with.
fn drawn_frames(tab: BrowserTab, target: Str) -> (F64, F64) {
  (graph, box) = (tab.bounding_box(css("#graph")), tab.bounding_box(target))
  frame_width = graph.width / 180.0
  left = (box.x - graph.x) / frame_width
  (left.round(), (left + box.width / frame_width).round())
}

test "each track says how important its emitter is, how much is kept, and when it's thinned" {
  tab = open_effect(drizzle_and_blast())
  expect tab.texts(css(".track strong")) == ["Drizzle", "Blast"]
  expect tab.texts(css(".track .kept")) == ["62% kept", "100% kept"]
  expect (tab.count(css("#track-0 .lit")), tab.count(css("#track-1 .lit"))) == (1, 4)
  expect tab.count(css("#track-1 .thinned")) == 0

  // The missing particles would have been alive from frame 45 until frame 109.
  expect drawn_frames(tab, css("#track-0 .thinned")) == (45.0, 109.0)
}

test "dragging a clip out of the crowd leaves nothing to thin, and is one step to undo" {
  tab = open_effect(drizzle_and_blast())
  pull(tab, "Blast clip", 80)
  expect span(tab, "Blast") == ["140", "145"] and alive(tab) == ["20", "20"]
  tab.pointer_up()
  expect drawn_frames(tab, "Blast clip") == (140.0, 145.0)
  expect tab.texts(css(".track .kept")) == ["100% kept", "100% kept"]
  expect saved_effect(tab).emitters[1].clip.start == 140
  tab.click("Undo")
  expect span(tab, "Blast") == ["60", "65"] and tab.is_disabled("Undo")
}

test "a clip is trimmed by its ends, which can't cross" {
  tab = open_effect(drizzle_and_blast())
  pull(tab, "End of Drizzle", -70)
  tab.pointer_up()
  expect span(tab, "Drizzle") == ["0", "50"] and alive(tab) == ["105", "100"]
  pull(tab, "Start of Drizzle", 90)
  tab.pointer_up()
  expect span(tab, "Drizzle") == ["49", "50"]
}

test "Escape or Undo ends a drag, and the pointer's later moves change nothing" {
  tab = open_effect(drizzle_and_blast())
  pull(tab, "Blast clip", 30)
  expect span(tab, "Blast") == ["90", "95"]
  tab.press(each("escape", "ctrl+z"))
  tab.point_at(css("#graph"), 10.0, 10.0)
  tab.pointer_up()
  expect span(tab, "Blast") == ["60", "65"] and tab.is_disabled("Undo")
}

test "a click on a clip selects it, and changes nothing" {
  tab = open_effect(drizzle_and_blast())
  tab.click("Blast clip")
  expect tab.texts(css(".selected strong")) == ["Blast"] and tab.is_disabled("Undo")
}

test "the arrow keys move a handle, and not the playhead" {
  tab = open_effect(drizzle_and_blast())
  tab.press_in("Blast clip", "shift+left")
  tab.press_in("End of Blast", "right")
  tab.press_in("Limit line", "down")
  expect span(tab, "Blast") == ["50", "56"] and tab.value("Frame") == "64"
  expect tab.value("Particle limit") == "99"
}

test "the limit line can be dragged, without scrubbing" {
  tab = open_effect(drizzle_and_blast())

  // The graph's top is at 138.
  pull(tab, "Limit line", 0, pixels_up: -tab.bounding_box(css("#graph")).height / 3.0)
  tab.pointer_up()
  expect alive(tab) == ["120", "54"] and tab.value("Frame") == "64"
}

test "a limit that's above the graph can be dragged down into the crowd" {
  tab = open_effect(Effect { ..drizzle_and_blast(), limit: 500 })
  pull(tab, "Limit line", 0, pixels_up: -tab.bounding_box(css("#graph")).height / 2.0)
  tab.pointer_up()
  expect tab.value("Particle limit") == "69"
}

test "the limit line stays under the pointer wherever it starts, and a click leaves it alone" {
  set_time_limit(120s)
  limit = each(70, 138, 139, 5000)
  tab = open_effect(Effect { ..drizzle_and_blast(), limit })
  tab.click("Limit line")
  expect saved_effect(tab).limit == limit

  before = tab.bounding_box("Limit line").y
  pull(tab, "Limit line", 0, pixels_up: -40.0)
  expect tab.bounding_box("Limit line").y.is_near(before + 40.0, 1.0)
}

test "a touch that the browser takes over leaves the clip where it was" {
  tab = open_effect(drizzle_and_blast())
  tab.finger_down("Drizzle clip", 100.0, 15.0)
  tab.finger_move("Drizzle clip", 160.0, 15.0)
  expect tab.value("Starts at") != "0"
  tab.cancel_touch()
  expect tab.value("Starts at") == "0" and saved_effect(tab) == drizzle_and_blast()
}
