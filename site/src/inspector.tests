import test_tabs { css }
import ./page_helpers { alive, drizzle_and_blast, enter, open_effect, open_paused, saved_effect }
import ./rules/effect { Source }

with test_tabs

test "raising an emitter's importance makes the other one give way" {
  tab = open_effect(drizzle_and_blast())
  tab.click("Importance 5")
  expect tab.texts(css(".track .kept")) == ["100% kept", "80% kept"]
  expect alive(tab) == ["120", "100"]
}

test "a name that's half typed goes to its own emitter when another is selected" {
  tab = open_effect(drizzle_and_blast())
  tab.type("Emitter name", "Mist")
  tab.click("Select Blast")
  expect tab.texts(css(".track strong")) == ["Mist", "Blast"]
    and tab.value("Emitter name") == "Blast"
  enter(tab, "Emitter name", " ")
  expect tab.texts(css(".track strong")) == ["Mist", "Unnamed"]
}

test "a clip and its keyframes can be typed in" {
  tab = open_effect(drizzle_and_blast())
  enter(tab, "Rate of keyframe 1", "120")
  expect alive(tab) == ["140", "100"]
  tab.click("Add a keyframe at the playhead")
  enter(tab, "Frame of keyframe 2", "100")
  enter(tab, "Frame of keyframe 1", "150")
  expect tab.value("Frame of keyframe 1") == "99"
  tab.click("Remove keyframe 1")
  expect tab.value("Frame of keyframe 1") == "100" and tab.is_disabled("Remove keyframe 1")

  enter(tab, "Ends at", "90")
  enter(tab, "Starts at", "95")
  expect (tab.value("Starts at"), tab.value("Ends at")) == ("89", "90")
}

test "each of the source's settings changes its own part of the selected emitter" {
  tab = open_effect(drizzle_and_blast())
  tab.click("Select Blast")
  tab.click("Source")
  for at, label in ["Across", "Down", "Width", "Height", "Direction", "Spread"] {
    enter(tab, label, "{at + 1}")
  }

  tab.click("Shuffle the paths")
  (saved, before) = (saved_effect(tab), drizzle_and_blast())
  expect saved.emitters[1].source
    == Source { x: 1, y: 2, width: 3, height: 4, direction: 5, spread: 6 }
  expect saved.emitters[1].seed != before.emitters[1].seed
    and saved.emitters[0] == before.emitters[0]
}

test "a number that's typed out of range stops at its setting's end" {
  set_time_limit(120s)
  tab = open_paused()
  tab.click("Select Coin fountain")
  for (topic, field, least, most) in [
    ("Particle", "Size", 2, 40),
    ("Particle", "Gravity", -400, 1200),
    ("Particle", "Drag", 0, 80),
    ("Particle", "Sway", 0, 40),
    ("Particle", "Most speed, in pixels a second", 0, 900),
    ("Source", "Across", 0, 640),
    ("Source", "Width", 0, 640),
    ("Source", "Down", 0, 360),
    ("Source", "Height", 0, 360),
    ("Source", "Spread", 0, 360),
    ("Source", "Direction", -180, 180),
  ] {
    tab.click(topic)
    for (typed, wanted) in [("-99999", least), ("99999", most)] {
      enter(tab, field, typed)
      expect tab.value(field) == "{wanted}"
    }
  }

  tab.click("Select Fireworks")
  tab.click("Bursts")
  count = css("#burst-1 [aria-label=Count]")
  for (typed, wanted) in [("999", "60"), ("0", "1")] {
    enter(tab, count, typed)
    expect tab.value(count) == wanted
  }
}
