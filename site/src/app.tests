// The page as a whole.
import json
import test_tabs { css }
import ./page_helpers { alive, drizzle_and_blast, enter, open_effect, open_paused }
import ./rules/export { Export }

with test_tabs

test "the page opens on a moment that's too busy, beside a version that fits" {
  tab = open_paused()
  expect tab.has_text(css("#original .badge"), "over the limit")
  expect tab.texts(css("#lighter .badge")) == ["Within the limit"]
}

// README.md gives this as its example.
test "“Level cleared” is fitted to a limit that its minimums need, and exported" {
  set_time_limit(120s)
  tab = open_paused()
  expect tab.value("Effect name") == "Level cleared"
  expect tab.value("Frame") == "145" and alive(tab) == ["786", "500"]

  enter(tab, "Particle limit", "150")
  expect tab.texts(css(".shortage")) == ["Twinkles and Confetti are short of their minimums."]
  tab.click("Raise the limit to 166")
  expect tab.count(css(".shortage")) == 0 and tab.count(css(".short")) == 0

  tab.click("Export")
  expect tab.texts(css("#export-summary"))
    == ["It keeps 662 of 2,083 particles, and peaks at 166 alive where the original has 786."]
  tab.click("Download JSON")
  file = tab.downloads()[0]
  expect file.name == "Level cleared.lighter.json"
  expect json.decode<Export>(file.body).particles.size == 662
}

test "random clicks and typing break nothing" {
  set_time_limit(300s)
  tab = open_effect(drizzle_and_blast())
  tab.set_frame_rate(2)
  tab.run_random_steps(120)
  expect tab.texts(css("#lighter .badge")) == ["Within the limit"]
}
