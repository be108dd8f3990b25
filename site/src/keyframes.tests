import test_tabs { BrowserTab, css }
import ./page_helpers {
  alive, drizzle_and_blast, enter, open_effect, open_paused, place_in, pull, saved_effect,
}
import ./rules/clip { Clip, Key }

with test_tabs

fn drizzle_keys(tab: BrowserTab) -> List<(Int, Int)> {
  saved_effect(tab).emitters[0].clip.keys.map(key => (Int(key.frame), Int(key.rate)))
}

test "a double click adds a keyframe, and dragging it down ramps the rate" {
  tab = open_effect(drizzle_and_blast())
  tab.double_click("Drizzle clip")
  expect drizzle_keys(tab) == [(0, 60), (60, 60)] and tab.is_visible("60/s")
  pull(tab, "Keyframe 2 of Drizzle", -20, pixels_up: -40.0)
  tab.pointer_up()
  expect drizzle_keys(tab) == [(0, 60), (40, 0)]
  expect tab.attribute(css("#track-0 polyline"), "points") == "0,60 40,0 120,0"
  expect alive(tab) == ["100", "100"]

  // The lane leaves a quarter more room than its highest rate needs.
  expect tab.attribute(css("#track-0 .clip svg"), "viewBox") == "0 0 120 75"
  expect place_in(tab, css("#track-0 .keys"), "Keyframe 1 of Drizzle", 180, 75) == (0.0, 60.0)
  expect place_in(tab, css("#track-0 .keys"), "Keyframe 2 of Drizzle", 180, 75) == (40.0, 0.0)
}

test "a slow ramp's line stays where it was when its clip is trimmed" {
  var effect = drizzle_and_blast()
  keys = [Key { frame: 0, rate: 0 }, Key { frame: 120, rate: 2 }]
  effect.emitters[0].clip = Clip { start: 30, end: 105, keys }
  expect open_effect(effect).attribute(css("#track-0 polyline"), "points") == "30,0.5 105,1.75"
}

test "sliding a keyframe along with an unsteady hand leaves its rate alone" {
  tab = open_effect(drizzle_and_blast())
  pull(tab, "Keyframe 1 of Drizzle", 30, pixels_up: 2.0)
  tab.pointer_up()
  expect drizzle_keys(tab) == [(30, 60)]
}

test "K adds one keyframe at the playhead, and Delete removes all but the last" {
  tab = open_effect(drizzle_and_blast())
  tab.press("k")
  tab.press("k")
  tab.press_in("Keyframe 2 of Drizzle", "shift+up")
  expect drizzle_keys(tab) == [(0, 60), (64, 70)]
  tab.press_in("Keyframe 1 of Drizzle", "delete")
  expect drizzle_keys(tab) == [(64, 70)]
  tab.focus("Drizzle clip")
  tab.press_in("Keyframe 1 of Drizzle", "backspace")
  expect drizzle_keys(tab) == [(64, 70)] and tab.is_visible("A clip needs at least one keyframe.")
}

test "a keyframe that's trimmed away is hidden, and comes back" {
  tab = open_effect(drizzle_and_blast())
  tab.press_in("Start of Drizzle", "right")
  expect not tab.is_visible("Keyframe 1 of Drizzle")
  tab.press_in("Start of Drizzle", "left")
  expect tab.is_visible("Keyframe 1 of Drizzle")
}

test "the keyframe that the arrow keys move is the one that Delete removes" {
  tab = open_effect(drizzle_and_blast())
  tab.focus("Keyframe 1 of Drizzle")
  tab.press("k")
  tab.press("right")
  tab.press("delete")
  expect drizzle_keys(tab) == [(64, 60)]
}

test "after a new keyframe is undone, Delete removes no other" {
  var effect = drizzle_and_blast()
  effect.emitters[0].clip.keys.push(Key { frame: 100, rate: 60 })
  tab = open_effect(effect)
  enter(tab, "Frame", "50")
  tab.click("Add a keyframe at the playhead")
  expect tab.count(css(".chosen")) == 2
  tab.click("Undo")
  expect tab.count(css(".chosen")) == 0
  tab.press("delete")
  expect drizzle_keys(tab) == [(0, 60), (100, 60)]
}

test "a clip takes 32 keyframes, and says so when it's given another" {
  set_time_limit(120s)
  tab = open_paused()
  tab.click("Select Twinkles")
  expect tab.count(css(".key")) == 1 and tab.value("Frame of keyframe 1") == "20"
  for frame in 21..=52 {
    expect tab.count(css(".toast")) == 0
    enter(tab, "Frame", "{frame}")
    tab.click("Add a keyframe at the playhead")
  }

  expect tab.count(css(".key")) == 32 and tab.value("Frame of keyframe 32") == "51"
  expect tab.is_visible("A clip can have up to 32 keyframes.")
}
