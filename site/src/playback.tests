import test_tabs { BrowserTab, TestColor, css, open_blank_tab, open_tab, wait }
import ./page_helpers {
  alive, clip_ends, colors, drizzle_and_blast, enter, open_effect, open_paused,
}

with test_tabs

fn frame(tab: BrowserTab) -> Int { tab.value("Frame").to_int() else panic("no frame is shown") }

// Samples both canvases on a grid.
fn pixels(tab: BrowserTab) -> List<TestColor> {
  grid = List.filled_by(60, spot => (F64(196 + 20 * (spot % 10)), F64(60 + 38 * (spot / 10))))
  colors(tab, "original", grid) + colors(tab, "lighter", grid)
}

test "it starts paused for someone who prefers reduced motion" {
  tab = open_blank_tab()
  tab.set_reduced_motion(true)
  tab.visit("/")
  before = frame(tab)
  wait(1s)
  expect frame(tab) == before
}

test "it plays by itself, at 60 frames a second in either direction, and loops" {
  tab = open_tab("/")
  expect tab.is_visible("Pause")
  enter(tab, "Frame", "290")
  tab.click("Play")
  wait(500ms)
  expect 18 <= frame(tab) <= 20
  tab.type("Playback speed", "½×")
  tab.click("Play backward")
  wait(1s)
  expect 288 <= frame(tab) <= 290
}

test "at a quarter of the speed, it plays 30 frames in two seconds" {
  tab = open_paused()
  tab.click("First frame")
  tab.type("Playback speed", "¼×")
  tab.click("Play")
  wait(2s)
  expect 29 <= frame(tab) <= 31
}

test "the buttons and the keys step, and stop at the ends" {
  tab = open_paused()
  busiest = frame(tab)
  tab.click("First frame")
  tab.click("Previous frame")
  expect frame(tab) == 0
  tab.click("Next frame")
  tab.press("shift+right")
  tab.press("right")
  expect frame(tab) == 12 and tab.texts(css("#time")) == ["0.20 s"]
  tab.press("end")
  tab.press("right")
  expect frame(tab) == 299
  tab.press("b")
  expect frame(tab) == busiest
}

test "a frame has the same pixels however the playhead reached it" {
  set_time_limit(120s)
  tab = open_paused()
  enter(tab, "Frame", "100")
  (jumped, counts) = (pixels(tab), alive(tab))

  for (start, button) in [("90", "Play"), ("110", "Play backward")] {
    enter(tab, "Frame", start)
    expect pixels(tab) != jumped
    tab.click(button)
    wait(100ms)
    tab.click("Pause")
    while frame(tab) != 100 {
      tab.press(if frame(tab) < 100 { "right" } else { "left" })
    }

    expect pixels(tab) == jumped and alive(tab) == counts
  }
}

test "the help lists the keys, which wait until it's closed" {
  tab = open_paused()
  tab.click("Help")
  expect tab.has_text(css("dialog"), "Play backward")
  tab.press("j")
  tab.press("escape")
  expect tab.is_visible("Play") and tab.count(css("dialog")) == 0
  tab.press("j")
  expect tab.is_visible("Pause")
}

test "the playback keys move the playhead from the Length list, and leave the length alone" {
  tab = open_paused()
  tab.type("Length", "6 s")
  expect tab.is_focused("Length")
  for (key, wanted) in [("home", 0), ("right", 1), ("end", 359), ("left", 358)] {
    tab.press(key)
    expect frame(tab) == wanted and tab.value("Length") == "6"
  }

  expect clip_ends(tab) == [36, 180, 160, 210, 240]
}

test "End goes to the last frame from the playback speed, which stays as it was" {
  tab = open_paused()
  tab.press_in("Playback speed", "end")
  expect frame(tab) == 299 and tab.value("Playback speed") == "full"
}

test "on any closed list, each key that moves the playhead does just what the help says" {
  tab = open_paused()
  tab.type("Playback speed", "½×")
  expect tab.count(css("select")) == 2
  list = each("Length", "Playback speed")
  for (key, wanted) in [
    ("home", 0),
    ("shift+right", 10),
    ("right", 11),
    ("end", 299),
    ("shift+left", 289),
    ("left", 288),
  ] {
    tab.press_in(list, key)
    expect frame(tab) == wanted and tab.is_disabled("Undo")
    expect (tab.value("Length"), tab.value("Playback speed")) == ("5", "half")
  }

  before = tab.value(list)
  tab.press("down")
  expect tab.value(list) != before and frame(tab) == 288
  tab.press("up")
  expect tab.value(list) == before and frame(tab) == 288
}

test "the arrow keys on a slider move the slider, and the space bar still plays" {
  tab = open_effect(drizzle_and_blast())
  tab.press_in("Particle limit slider", "right")
  expect (tab.value("Particle limit"), tab.value("Frame")) == ("101", "64")
  tab.press("space")
  expect tab.is_visible("Pause")
}
