// The page as a whole.
import test_tabs { css }
import ./page_helpers { drizzle_and_blast, open_effect, open_paused }

with test_tabs

test "the page opens on a moment that's too busy, beside a version that fits" {
  tab = open_paused()
  expect tab.has_text(css("#original .badge"), "over the limit")
  expect tab.texts(css("#lighter .badge")) == ["Within the limit"]
}

test "random clicks and typing break nothing" {
  set_time_limit(300s)
  tab = open_effect(drizzle_and_blast())
  tab.set_frame_rate(2)
  tab.run_random_steps(120)
  expect tab.texts(css("#lighter .badge")) == ["Within the limit"]
}
