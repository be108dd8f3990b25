import test_tabs { BrowserTab, TestColor, css, open_blank_tab, open_tab, wait }
import ./pages { alive, enter, open_paused, saved_effect }

with test_tabs

fn frame(tab: BrowserTab) -> Int { tab.value("Frame").to_int() else panic("no frame is shown") }

// Samples both canvases on a grid.
fn pixels(tab: BrowserTab) -> List<TestColor> {
  var colors = List<TestColor>()
  for canvas in [css("#original canvas"), css("#lighter canvas")] {
    for spot in 0..60 {
      colors.push(tab.color_at(canvas, 130.0 + 13.0 * F64(spot % 10), 40.0 + 25.0 * F64(spot / 10)))
    }
  }

  colors
}

test "the page opens on a moment that's too busy, beside a version that fits" {
  tab = open_paused()
  expect tab.has_text(css("#original .badge"), "over the limit")
  expect tab.texts(css("#lighter .badge")) == ["Within the limit"]
}

test "it starts paused for someone who prefers reduced motion" {
  tab = open_blank_tab()
  tab.set_reduced_motion(true)
  tab.visit("/")
  before = frame(tab)
  wait(1s)
  expect frame(tab) == before
}

test "it plays by itself, at 60 frames a second in either direction, and loops" {
  tab = open_tab("/")
  expect tab.is_visible("Pause")
  enter(tab, "Frame", "290")
  tab.click("Play")
  wait(500ms)
  expect 18 <= frame(tab) <= 20
  tab.type("Playback speed", "½×")
  tab.click("Play backward")
  wait(1s)
  expect 288 <= frame(tab) <= 290
}

test "the buttons and the keys step, and stop at the ends" {
  tab = open_paused()
  busiest = frame(tab)
  tab.click("First frame")
  tab.click("Previous frame")
  expect frame(tab) == 0
  tab.click("Next frame")
  tab.press("shift+right")
  tab.press("right")
  expect frame(tab) == 12 and tab.texts(css("#time")) == ["0.20 s"]
  tab.press("end")
  tab.press("right")
  expect frame(tab) == 299
  tab.press("b")
  expect frame(tab) == busiest
}

test "a frame has the same pixels however the playhead reached it" {
  set_time_limit(120s)
  tab = open_paused()
  enter(tab, "Frame", "100")
  (jumped, counts) = (pixels(tab), alive(tab))

  for (start, button) in [("90", "Play"), ("110", "Play backward")] {
    enter(tab, "Frame", start)
    expect pixels(tab) != jumped
    tab.click(button)
    wait(100ms)
    tab.click("Pause")
    while frame(tab) != 100 {
      tab.press(if frame(tab) < 100 { "right" } else { "left" })
    }

    expect pixels(tab) == jumped and alive(tab) == counts
  }
}

test "the help lists the keys, which wait until it's closed" {
  tab = open_paused()
  tab.click("Help")
  expect tab.has_text(css("dialog"), "Play backward")
  tab.press("j")
  tab.press("escape")
  expect tab.is_visible("Play") and tab.count(css("dialog")) == 0
  tab.press("j")
  expect tab.is_visible("Pause")
}

fn clip_ends(tab: BrowserTab) -> List<Int> {
  saved_effect(tab).emitters.map(it => Int(it.clip.end))
}

test "the playback keys move the playhead from the Length list, and leave the length alone" {
  tab = open_paused()
  tab.type("Length", "6 s")
  expect tab.is_focused("Length")
  for (key, wanted) in [("home", 0), ("right", 1), ("end", 359), ("left", 358)] {
    tab.press(key)
    expect frame(tab) == wanted and tab.value("Length") == "6"
  }

  expect clip_ends(tab) == [36, 180, 160, 210, 240]
}

test "End goes to the last frame from the playback speed, which stays as it was" {
  tab = open_paused()
  tab.press_in("Playback speed", "end")
  expect frame(tab) == 299 and tab.value("Playback speed") == "full"
}

test "a length that trims clips gives a notice, and Undo restores them" {
  tab = open_paused()
  tab.type("Length", "4 s")
  expect clip_ends(tab) == [36, 180, 160, 210, 240] and tab.count(css(".toast")) == 0
  tab.type("Length", "3 s")
  expect clip_ends(tab) == [36, 180, 160, 180, 180]
  expect tab.is_visible("The shorter length trimmed or moved a clip. Undo brings it back.")
  tab.click("Undo")
  expect clip_ends(tab) == [36, 180, 160, 210, 240]
}
