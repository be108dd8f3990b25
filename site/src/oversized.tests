// An effect that has too many particles opens trimmed, wherever it comes from.
import json
import test_tabs { css }
import ./page_helpers { Way, enter, open_by, open_effect, saved_effect, shelf_entries }
import ./rules/clip { Key }
import ./rules/effect { Effect }
import ./rules/helpers { effect_of, plain_burst, plain_emitter }

with test_tabs

const trimmed = "“Test” had over 30,000 particles, so its clips were trimmed to fit."

// Each of its particles comes to 3,661 with its bursts, so 8 of them fit.
fn rockets(end: Int, rate: Int) -> Effect {
  bursts = [plain_burst(60, 2), plain_burst(60, 2)]
  effect_of([plain_emitter(0, end: end, rate: rate, bursts: bursts)])
}

test "an effect with too many particles opens trimmed, says so, and can be edited" {
  set_time_limit(120s)
  tab = open_by(each(Way.all), json.encode(rockets(180, 6)))
  expect tab.value("Ends at") == "80" and tab.count(css(".toast"), showing: trimmed) == 1
  enter(tab, "Particle limit", "70")
  expect saved_effect(tab) == Effect { ..rockets(80, 6), limit: 70 }
}

test "a ramp that used to fit, when it sent fewer than its line shows, isn't lost" {
  set_time_limit(120s)
  var emitter = plain_emitter(0, end: 600, bursts: [plain_burst(50, 2), plain_burst(50, 2)])
  emitter.clip.keys = [Key { frame: 0, rate: 0 }, Key { frame: 600, rate: 3 }]
  way = each(Way.all)
  tab = open_by(way, json.encode(Effect { ..effect_of([emitter]), seconds: 10 }))
  expect tab.value("Ends at") == "513" and tab.count(css(".toast"), showing: trimmed) == 1

  enter(tab, "Particle limit", "70")
  clip = saved_effect(tab).emitters[0].clip
  expect clip.keys == emitter.clip.keys and clip.births().size == 11
  if way == :shelf {
    expect shelf_entries(tab) == ["Back to “Newer”", "Back to “Test”", "Back to “Older”"]
  }
}

test "an effect that fits opens whole, with no word of trimming" {
  set_time_limit(120s)
  tab = open_by(each(Way.all), json.encode(rockets(10, 6)))
  expect tab.value("Ends at") == "10" and tab.count(css(".toast"), showing: trimmed) == 0
}

test "an edit that would pass the most particles is refused, and not trimmed" {
  set_time_limit(120s)
  tab = open_effect(rockets(10, 6))
  enter(tab, "Ends at", "180")
  expect tab.is_visible("That would make over 30,000 particles, which is too many to edit.")
  expect saved_effect(tab) == rockets(10, 6)
}

test "a replaced effect that no cut fits is refused, and the list keeps every entry" {
  tab = open_by(:shelf, json.encode(rockets(180, 1200)))
  expect tab.is_visible("“Test” isn't an effect that this editor can open.")
  expect tab.value("Effect name") == "Level cleared"
  expect shelf_entries(tab) == ["Back to “Newer”", "Back to “Test”", "Back to “Older”"]
}

test "a save that no cut fits gives a sample, and its text outlasts the next edit" {
  text = json.encode(rockets(180, 1200))
  tab = open_by(:save, text)
  expect tab.is_visible("Your saved effect couldn't be read, so this is a sample.")
  enter(tab, "Particle limit", "70")
  expect tab.stored(:unsent, "effect.unread") == text
}
