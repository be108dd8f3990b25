// The effect's length, and the notice when a shorter one changes a clip.
import test_tabs { css }
import ./page_helpers {
  alive, clip_ends, drizzle_and_blast, enter, hold_key, open_effect, open_paused, saved_effect,
}
import ./rules/effect { Effect }
import ./rules/helpers { effect_of, plain_emitter }

with test_tabs

test "shortening the effect brings the playhead and the clips inside it" {
  tab = open_effect(drizzle_and_blast())
  enter(tab, "Frame", "170")
  tab.type("Length", "1 s")
  expect tab.value("Frame") == "59"
    and tab.value("Ends at") == "60"
    and alive(tab) == ["120", "100"]
}

test "a length that trims clips gives a notice, and Undo restores them" {
  tab = open_paused()
  tab.type("Length", "4 s")
  expect clip_ends(tab) == [36, 180, 160, 210, 240] and tab.count(css(".toast")) == 0
  tab.type("Length", "3 s")
  expect clip_ends(tab) == [36, 180, 160, 180, 180]
  expect tab.is_visible("The shorter length trimmed or moved a clip. Undo brings it back.")
  tab.click("Undo")
  expect clip_ends(tab) == [36, 180, 160, 210, 240]
}

test "any change of length has one notice if it changes a clip, and none if it doesn't" {
  set_time_limit(120s)
  (start, end) = each((0, 60), (0, 61), (100, 120), (130, 170), (200, 240))
  before = Effect { ..effect_of([plain_emitter(0, start: start, end: end)]), seconds: 4 }
  tab = open_effect(before)
  match each("5 s", "2 s", "1 s", "a press", "a hold") {
    "a press" => tab.press_in("Length", "up")
    "a hold" => {
      hold_key(tab, "Length", "up", 3)
      tab.key_up("up")
    }
    length => tab.type("Length", length)
  }

  after = saved_effect(tab)
  expect after.seconds != 4
  expect tab.count(css(".toast"), showing: "Undo") == Int(after.emitters != before.emitters)
  tab.click("Undo")
  expect saved_effect(tab) == before
}

// In Chromium, Page Up goes back three entries of a list.
test "Page Up and typing a digit change the length" {
  (key, seconds) = each(("pageup", "2"), ("3", "3"))
  tab = open_paused()
  tab.press_in("Length", key)
  expect tab.value("Length") == seconds and tab.count(css(".toast"), showing: "Undo") == 1
}
