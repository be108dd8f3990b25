// The particle limit's slider and field.
import test_tabs { css }
import ./page_helpers { alive, drizzle_and_blast, enter, open_effect, saved_effect }
import ./rules/effect { Effect }

with test_tabs

test "the lighter version follows the limit, and the original doesn't" {
  tab = open_effect(drizzle_and_blast())
  expect tab.value("Frame") == "64" and alive(tab) == ["120", "100"]
  expect tab.texts(css(".stage .badge")) == ["20 over the limit", "Within the limit"]
  tab.type("Particle limit slider", "40")
  expect alive(tab) == ["120", "40"]
  enter(tab, "Particle limit", "120")
  expect alive(tab) == ["120", "120"]
  expect tab.texts(css(".stage .badge")) == ["Within the limit", "Within the limit"]
}

test "a limit that's out of range stops at the end, and one that's blank is ignored" {
  tab = open_effect(drizzle_and_blast())
  enter(tab, "Particle limit", "99999")
  expect tab.value("Particle limit") == "5000"
  enter(tab, "Particle limit", "-3")
  expect tab.value("Particle limit") == "0" and alive(tab) == ["120", "0"]
  enter(tab, "Particle limit", "")
  expect saved_effect(tab).limit == 0
}

test "the slider shows the limit again once the peak has grown past it" {
  tab = open_effect(Effect { ..drizzle_and_blast(), limit: 150 })
  tab.click("Mute Blast")
  expect tab.value("Particle limit slider") == "100" and tab.value("Particle limit") == "150"
  tab.click("Unmute Blast")
  expect tab.value("Particle limit slider") == "150"
}
