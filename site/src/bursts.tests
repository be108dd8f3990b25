import test_tabs { css }
import ./page_helpers { alive, drizzle_and_blast, enter, open_effect, saved_effect }
import ./rules/spray { Lives, Speeds, Spray }

with test_tabs

test "each of a particle's settings changes its own part of the spray" {
  tab = open_effect(drizzle_and_blast())
  tab.click("Particle")
  tab.click("Heart")
  tab.click("Mint")
  for at, label in ["Size", "Gravity", "Drag", "Sway"] { enter(tab, label, "{at + 2}") }
  tab.type("Most life", "50")
  tab.type("Least speed", "7")
  expect saved_effect(tab).emitters[0].spray == Spray {
    shape: :heart,
    palette: :mint,
    size: 2,
    life: Lives { low: 20, high: 50 },
    speed: Speeds { low: 7, high: 60 },
    gravity: 3,
    drag: 4,
    sway: 5,
  }

  tab.click("Undo")
  expect tab.value("Least speed") == "60" and tab.value("Most life") == "50"
}

test "dying particles burst, and removing the first burst takes the second with it" {
  tab = open_effect(drizzle_and_blast())
  tab.click("Select Blast")
  tab.click("Bursts")
  tab.click("Burst on death")
  enter(tab, "Count", "3")
  enter(tab, "Frame", "100")
  expect alive(tab) == ["320", "100"]

  tab.click("Make those burst too")
  enter(tab, css("#burst-2 [aria-label=Gravity]"), "-9")
  expect saved_effect(tab).emitters[1].bursts.map(it => Int(it.spray.gravity)) == [80, -9]
  expect tab.has_text(css(".inspector"), "Each particle leads to 15 more.")
  expect not tab.is_visible("Make those burst too")

  // That leaves the drizzle born on frames 81 to 100, which lost those up to frame 89.
  tab.click("Remove the first burst")
  expect alive(tab) == ["20", "11"] and tab.is_visible("Burst on death")
}

test "a burst only offers colors once it has stopped keeping its parent's" {
  tab = open_effect(drizzle_and_blast())
  tab.click("Bursts")
  tab.click("Burst on death")
  expect not tab.is_visible("Rose")
  tab.click("Keep the parent's color")
  tab.click("Rose")
  drizzle = saved_effect(tab).emitters[0]
  expect drizzle.bursts[0].spray.palette == :rose and drizzle.spray.palette == :gold
}

test "an end of a life that's typed past the other takes it along, in one step" {
  var effect = drizzle_and_blast()
  effect.emitters[0].spray.life = Lives { low: 40, high: 60 }
  (end, typed, low, high) = each(
    ("Least", 90, 90, 90),
    ("Least", 50, 50, 60),
    ("Least", 999, 240, 240),
    ("Most", 30, 30, 30),
    ("Most", 45, 40, 45),
    ("Most", 0, 1, 1),
  )

  tab = open_effect(effect)
  tab.click("Particle")
  enter(tab, "{end} life, in frames", "{typed}")
  expect saved_effect(tab).emitters[0].spray.life == Lives { low, high }
  expect (tab.value("Least life"), tab.value("Most life")) == ("{low}", "{high}")
  tab.click("Undo")
  expect tab.value("Least life, in frames") == "40" and tab.value("Most life, in frames") == "60"
  expect tab.is_disabled("Undo")
}

test "a burst's speed can be typed, and its life and speed show their units" {
  tab = open_effect(drizzle_and_blast())
  tab.click("Particle")
  expect tab.texts(css(".unit")) == ["frames", "pixels a second"]
  tab.click("Bursts")
  tab.click("Burst on death")
  expect tab.texts(css(".unit")) == ["frames", "pixels a second"]

  enter(tab, "Most speed, in pixels a second", "20")
  enter(tab, "Least speed, in pixels a second", "5")
  drizzle = saved_effect(tab).emitters[0]
  expect drizzle.bursts[0].spray.speed == Speeds { low: 5, high: 20 }
  expect drizzle.spray == drizzle_and_blast().emitters[0].spray
}
