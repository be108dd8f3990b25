// What the page shows about the minimums, and about the emitters that are short of them.
import json
import test_tabs { BrowserTab, css }
import ./page_helpers {
  alive, drizzle_and_blast, enter, open_effect, open_paused, place_in, saved_effect,
}
import ./rules/effect { Effect, Emitter }
import ./rules/export { Export }
import ./rules/helpers { coins_and_confetti, effect_of, plain_emitter }

with test_tabs

// Whether each of the two tracks says that it's short.
fn short_tracks(tab: BrowserTab) -> List<Bool> {
  List.filled_by(2, id => tab.has_text(css("#track-{id} .head"), "Short"))
}

fn needed(tab: BrowserTab) -> List<Text> { tab.texts(css(".needed-line")) }

fn lowest(tab: BrowserTab) -> List<Text> { tab.texts(css(".lowest > *")) }

test "the graph marks what the minimums need while they hold anything, whatever the limit" {
  tab = open_effect(coins_and_confetti((0, 0)))
  expect needed(tab).is_empty()
  tab.click("Select Confetti")
  enter(tab, "Keep at least", "25")
  expect needed(tab) == ["Minimums need 5"] and tab.texts(css(".kept")) == ["75% kept", "25% kept"]
  expect place_in(tab, css("#graph"), css(".needed-line"), 300, 46).1 == 5.0
  for limit in ["0", "40"] {
    enter(tab, "Particle limit", limit)
    expect needed(tab) == ["Minimums need 5"]
  }

  tab.click("Mute Confetti")
  expect needed(tab).is_empty()
}

test "an emitter with no minimum isn't short, even with nothing kept" {
  tab = open_effect(coins_and_confetti((0, 100)))
  expect tab.texts(css(".kept")) == ["0% kept", "100% kept"]
  expect short_tracks(tab) == [false, false] and tab.count(css(".short")) == 0
  expect lowest(tab) == ["Lowest share: 0%", "Go to frame 0"]
}

test "a short emitter's track says so, and marks just those frames" {
  tab = open_effect(coins_and_confetti((75, 50)))
  expect short_tracks(tab) == [false, true] and tab.count(css(".short")) == 1
  expect tab.attribute(css("#track-1 .short"), "aria-label")
    == "Confetti is short on frames 0 to 59"
  (mark, graph) = (tab.bounding_box(css(".short")), tab.bounding_box(css("#graph")))
  expect mark.x.is_near(graph.x, 0.5) and mark.width.is_near(graph.width / 5.0, 0.5)

  tab.click("Select Confetti")
  expect lowest(tab) == ["Lowest share: 25%", "Go to frame 0"]
  enter(tab, "Particle limit", "0")
  expect short_tracks(tab) == [true, true]
  enter(tab, "Particle limit", "25")
  expect short_tracks(tab) == [false, false] and tab.count(css(".short")) == 0
}

test "swapping the importances leaves the other emitter short" {
  tab = open_effect(coins_and_confetti((75, 50), importances: (1, 5)))
  expect short_tracks(tab) == [true, false]
}

test "a muted emitter needs nothing, and has no lowest share" {
  tab = open_effect(coins_and_confetti((75, 50)))
  tab.click("Mute Coins")
  expect short_tracks(tab) == [false, false] and needed(tab) == ["Minimums need 10"]
  expect lowest(tab) == ["It has no particles, so it needs nothing."]
  expect tab.texts(css(".kept")) == ["Muted", "100% kept"]
}

test "Enter on a button goes to the first frame with the lowest share" {
  tab = open_effect(drizzle_and_blast())
  enter(tab, "Frame", "5")

  // The drizzle that's born on frames 45 to 89 is removed, so from frame 64 there's none.
  expect lowest(tab) == ["Lowest share: 0%", "Go to frame 64"]
  tab.press_in("Go to frame 64", "enter")
  expect tab.value("Frame") == "64" and alive(tab) == ["120", "100"] and tab.is_visible("Play")
}

fn verdict(tab: BrowserTab) -> List<Text> { tab.texts(css("#verdict strong, #verdict button")) }

test "taking the offer ends the warnings, and one Undo brings them back" {
  tab = open_effect(coins_and_confetti((75, 50)))
  warning: List<Text> = ["Confetti is short of its minimum.", "Raise the limit to 25"]
  expect verdict(tab) == warning
  tab.press_in("Raise the limit to 25", "enter")
  expect saved_effect(tab).limit == 25 and tab.texts(css(".kept")) == ["75% kept", "50% kept"]
  expect verdict(tab) == ["Thinned to fit: Confetti and Coins."]
  expect short_tracks(tab) == [false, false] and tab.is_focused(css("#verdict"))

  tab.press("control+z")
  expect saved_effect(tab).limit == 20 and tab.is_disabled("Undo")
  expect verdict(tab) == warning and short_tracks(tab) == [false, true]
}

test "the offer is what the minimums need, even at a limit of 0" {
  tab = open_effect(coins_and_confetti((75, 50)))
  enter(tab, "Particle limit", "0")
  expect verdict(tab)
    == ["Confetti and Coins are short of their minimums.", "Raise the limit to 25"]
}

test "equals that both want everything are both short" {
  tab = open_effect(coins_and_confetti((100, 100), importances: (3, 3)))
  expect verdict(tab)
    == ["Coins and Confetti are short of their minimums.", "Raise the limit to 40"]
}

test "minimums that need over 5,000 get the figure, and no offer" {
  set_time_limit(120s)
  emitters =
    [0, 1].map(id => Emitter { ..plain_emitter(id, end: 600, rate: 1200, life: 240), minimum: 100 })
  tab = open_effect(Effect { ..effect_of(emitters), seconds: 10, limit: 5000 })
  expect verdict(tab) == ["Emitter 0 and Emitter 1 are short of their minimums."]
  expect tab.has_text(
    css("#verdict"),
    "The minimums need a limit of 9,600, and it can't be over 5,000.",
  )
  expect tab.texts(css(".figures dd"))[..2] == ["9,600", "5,000"]
}

test "minimums that need just 5,000 get the offer" {
  set_time_limit(120s)
  emitters =
    [0, 1].map(id => Emitter { ..plain_emitter(id, end: 125, rate: 1200, life: 240), minimum: 100 })
  tab = open_effect(effect_of(emitters))
  tab.click("Raise the limit to 5,000")
  expect verdict(tab).is_empty() and saved_effect(tab).limit == 5000
}

test "the export warns of a short emitter, and still downloads what's kept" {
  tab = open_effect(coins_and_confetti((75, 50)))
  tab.click("Export")
  cells = tab.texts(css("dialog td"))
  expect cells[..7] == ["Coins", "5", "75%", "75%", "15", "5", "0"]
  expect cells[7..] == ["Confetti", "1", "50%", "25%", "5", "15", "0"]
  expect tab.texts(css("#export-warning"))
    == ["Confetti is short of its minimum. The minimums need a limit of 25."]

  tab.click("Download JSON")
  particles = json.decode<Export>(tab.downloads()[0].body).particles
  expect particles.size == 20 and particles.count(it => it.emitter == "Confetti") == 5
  expect not tab.downloads()[0].text().contains("minimum")

  tab.click("Close")
  tab.click("Raise the limit to 25")
  tab.click("Export")
  expect tab.is_visible("Download JSON") and tab.count(css("#export-warning")) == 0
}

test "the export gives no lowest share for an emitter that sends nothing" {
  tab = open_effect(effect_of([Emitter { ..plain_emitter(0, rate: 0), minimum: 50 }]))
  tab.click("Export")
  expect tab.texts(css("dialog td")) == ["Emitter 0", "3", "50%", "No particles", "0", "0", "0"]
  expect tab.count(css("#export-warning")) == 0
}

test "the offer and the export's warning are in reach on any screen, however long the names" {
  set_time_limit(120s)
  (width, height) = each((390, 800), (1024, 640))
  emitters =
    List.filled_by(8, id => Emitter { ..plain_emitter(id), name: "W{id}".repeat(20), minimum: 100 })
  tab = open_effect(effect_of(emitters))
  tab.resize(width, height)
  expect not tab.overflows_horizontally(css("html"))
    and not tab.overflows_horizontally(css("#verdict"))

  tab.click("Export")
  warning = tab.bounding_box(css("#export-warning"))
  expect warning.y >= 0.0 and warning.y + warning.height <= F64(height)
  expect warning.x + warning.width <= F64(width)

  tab.click("Close")
  tab.click("Raise the limit to 240")
  expect saved_effect(tab).limit == 240
}

test "“Level cleared” at 250 keeps some twinkles, and has none at its busiest without minimums" {
  set_time_limit(120s)
  tab = open_paused()
  enter(tab, "Particle limit", "250")
  for name in ["Star blast", "Coin fountain"] { set_minimum(tab, name, 0) }
  tab.click("Select Twinkles")
  expect tab.count(css(".short")) == 0 and lowest(tab)[0] == "Lowest share: 10%"
  expect saved_effect(tab).emitters.map(it => Int(it.minimum)) == [0, 0, 20, 20, 10]

  for name in ["Fireworks", "Confetti", "Twinkles"] { set_minimum(tab, name, 0) }
  expect lowest(tab)[0] == "Lowest share: 0%" and tab.texts(css(".kept"))[4] == "32% kept"
}

fn set_minimum(tab: BrowserTab, emitter: Str, minimum: Int) {
  tab.click("Select {emitter}")
  enter(tab, "Keep at least", "{minimum}")
}
