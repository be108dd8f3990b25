// What the page shows about the minimums, and about the emitters that are short of them.
import test_tabs { BrowserTab, css }
import ./pages { alive, drizzle_and_blast, enter, open_effect, place_in }
import ./rules/helpers { coins_and_confetti }

with test_tabs

// Whether each of the two tracks says that it's short.
fn short_tracks(tab: BrowserTab) -> List<Bool> {
  List.filled_by(2, id => tab.has_text(css("#track-{id} .head"), "Short"))
}

fn needed(tab: BrowserTab) -> List<Text> { tab.texts(css(".needed-line")) }

fn lowest(tab: BrowserTab) -> List<Text> { tab.texts(css(".lowest > *")) }

test "the graph marks what the minimums need while they hold anything, whatever the limit" {
  tab = open_effect(coins_and_confetti((0, 0)))
  expect needed(tab).is_empty()
  tab.click("Select Confetti")
  enter(tab, "Keep at least", "25")
  expect needed(tab) == ["Minimums need 5"] and tab.texts(css(".kept")) == ["75% kept", "25% kept"]
  expect place_in(tab, css("#graph"), css(".needed-line"), 300, 46).1 == 5.0
  for limit in ["0", "40"] {
    enter(tab, "Particle limit", limit)
    expect needed(tab) == ["Minimums need 5"]
  }

  tab.click("Mute Confetti")
  expect needed(tab).is_empty()
}

test "an emitter with no minimum isn't short, even with nothing kept" {
  tab = open_effect(coins_and_confetti((0, 100)))
  expect tab.texts(css(".kept")) == ["0% kept", "100% kept"]
  expect short_tracks(tab) == [false, false] and tab.count(css(".short")) == 0
  expect lowest(tab) == ["Lowest share: 0%", "Go to frame 0"]
}

test "a short emitter's track says so, and marks just those frames" {
  tab = open_effect(coins_and_confetti((75, 50)))
  expect short_tracks(tab) == [false, true] and tab.count(css(".short")) == 1
  expect tab.attribute(css("#track-1 .short"), "aria-label")
    == "Confetti is short on frames 0 to 59"
  (mark, graph) = (tab.bounding_box(css(".short")), tab.bounding_box(css("#graph")))
  expect mark.x.is_near(graph.x, 0.5) and mark.width.is_near(graph.width / 5.0, 0.5)

  tab.click("Select Confetti")
  expect lowest(tab) == ["Lowest share: 25%", "Go to frame 0"]
  enter(tab, "Particle limit", "0")
  expect short_tracks(tab) == [true, true]
  enter(tab, "Particle limit", "25")
  expect short_tracks(tab) == [false, false] and tab.count(css(".short")) == 0
}

test "swapping the importances leaves the other emitter short" {
  tab = open_effect(coins_and_confetti((75, 50), importances: (1, 5)))
  expect short_tracks(tab) == [true, false]
}

test "a muted emitter needs nothing, and has no lowest share" {
  tab = open_effect(coins_and_confetti((75, 50)))
  tab.click("Mute Coins")
  expect short_tracks(tab) == [false, false] and needed(tab) == ["Minimums need 10"]
  expect lowest(tab) == ["It has no particles, so it needs nothing."]
  expect tab.texts(css(".kept")) == ["Muted", "100% kept"]
}

test "Enter on a button goes to the first frame with the lowest share" {
  tab = open_effect(drizzle_and_blast())
  enter(tab, "Frame", "5")

  // The drizzle that's born on frames 45 to 89 is removed, so from frame 64 there's none.
  expect lowest(tab) == ["Lowest share: 0%", "Go to frame 64"]
  tab.press_in("Go to frame 64", "enter")
  expect tab.value("Frame") == "64" and alive(tab) == ["120", "100"] and tab.is_visible("Play")
}
