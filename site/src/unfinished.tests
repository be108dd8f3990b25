// An edit that's been typed or slid into place counts, though it wasn't ended in the usual way.
import test_tabs { css }
import ./pages { drizzle_and_blast, open_effect, saved_effect }

with test_tabs

test "a name that's just been typed is kept when a finger touches another clip" {
  tab = open_effect(drizzle_and_blast())
  tab.type("Emitter name", "Mist")
  tab.tap("Blast clip")
  expect tab.texts(css(".track strong")) == ["Mist", "Blast"]
}

test "a name that's just been typed outlasts a reload" {
  tab = open_effect(drizzle_and_blast())
  tab.type("Effect name", "Mine")
  tab.reload()
  expect tab.value("Effect name") == "Mine"
}

test "a slider whose touch is interrupted has saved what it shows" {
  tab = open_effect(drizzle_and_blast())
  tab.finger_down("Particle limit slider", 20.0, 8.0)
  tab.finger_move("Particle limit slider", 50.0, 8.0)
  tab.cancel_touch()
  expect tab.value("Particle limit") != "100"
  expect "{saved_effect(tab).limit}" == tab.value("Particle limit")
}
