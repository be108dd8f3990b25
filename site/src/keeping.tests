// Nothing that an artist makes should be lost.
import json
import test_tabs
import ./pages { drizzle_and_blast, enter, open_effect }
import ./rules/effect { Effect }

with test_tabs

// A test can't kill its browser, so this checks the area that Stet brings back after a crash.
test "an edit is saved where it outlasts a browser that's killed" {
  tab = open_effect(drizzle_and_blast())
  enter(tab, "Particle limit", "70")
  expect tab.stored(:unsent, "effect") == json.encode(Effect { ..drizzle_and_blast(), limit: 70 })
}
