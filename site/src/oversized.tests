// An effect that has too many particles opens trimmed, wherever it comes from, and an edit that
// would make too many is refused.
import json
import test_tabs { css }
import ./page_helpers {
  Way, alive, drizzle_and_blast, enter, open_by, open_effect, saved_effect, shelf_entries,
}
import ./rules/clip { Key }
import ./rules/effect { Effect }
import ./rules/helpers { effect_of, plain_burst, plain_emitter }

with test_tabs

const trimmed = "“Test” had over 30,000 particles, so its clips were trimmed to fit."

// Each of its particles comes to 3,661 with its bursts, so 8 of them fit.
fn rockets(end: Int, rate: Int) -> Effect {
  bursts = [plain_burst(60, 2), plain_burst(60, 2)]
  effect_of([plain_emitter(0, end: end, rate: rate, bursts: bursts)])
}

test "an effect with too many particles opens trimmed, says so, and can be edited" {
  set_time_limit(120s)
  tab = open_by(each(Way.all), json.encode(rockets(180, 6)))
  expect tab.value("Ends at") == "80" and tab.count(css(".toast"), showing: trimmed) == 1
  enter(tab, "Particle limit", "70")
  expect saved_effect(tab) == Effect { ..rockets(80, 6), limit: 70 }
}

test "a ramp that used to fit, when it sent fewer than its line shows, isn't lost" {
  set_time_limit(120s)
  var emitter = plain_emitter(0, end: 600, bursts: [plain_burst(50, 2), plain_burst(50, 2)])
  emitter.clip.keys = [Key { frame: 0, rate: 0 }, Key { frame: 600, rate: 3 }]
  way = each(Way.all)
  tab = open_by(way, json.encode(Effect { ..effect_of([emitter]), seconds: 10 }))
  expect tab.value("Ends at") == "513" and tab.count(css(".toast"), showing: trimmed) == 1

  enter(tab, "Particle limit", "70")
  clip = saved_effect(tab).emitters[0].clip
  expect clip.keys == emitter.clip.keys and clip.births().size == 11
  if way == :shelf {
    expect shelf_entries(tab) == ["Back to “Newer”", "Back to “Test”", "Back to “Older”"]
  }
}

test "an effect that fits opens whole, with no word of trimming" {
  set_time_limit(120s)
  tab = open_by(each(Way.all), json.encode(rockets(10, 6)))
  expect tab.value("Ends at") == "10" and tab.count(css(".toast"), showing: trimmed) == 0
}

test "an edit that would pass the most particles is refused, and not trimmed" {
  set_time_limit(120s)
  tab = open_effect(rockets(10, 6))
  enter(tab, "Ends at", "180")
  expect tab.is_visible("That would make over 30,000 particles, which is too many to edit.")
  expect saved_effect(tab) == rockets(10, 6)
}

test "a replaced effect that no cut fits is refused, and the list keeps every entry" {
  tab = open_by(:shelf, json.encode(rockets(180, 1200)))
  expect tab.is_visible("“Test” isn't an effect that this editor can open.")
  expect tab.value("Effect name") == "Level cleared"
  expect shelf_entries(tab) == ["Back to “Newer”", "Back to “Test”", "Back to “Older”"]
}

test "a save that no cut fits gives a sample, and its text outlasts the next edit" {
  text = json.encode(rockets(180, 1200))
  tab = open_by(:save, text)
  expect tab.is_visible("Your saved effect couldn't be read, so this is a sample.")
  enter(tab, "Particle limit", "70")
  expect tab.stored(:unsent, "effect.unread") == text
}

test "an edit that would make too many particles is refused, and says why" {
  tab = open_effect(drizzle_and_blast())
  tab.click("Bursts")
  tab.click("Burst on death")
  tab.click("Make those burst too")
  enter(tab, css("#burst-1 [aria-label=Count]"), "60")
  expect tab.value(css("#burst-1 [aria-label=Count]")) == "4"
  expect tab.has_text(css(".toast"), "over 30,000 particles")
}

test "a slider that's dragged past what fits keeps the last value that did" {
  tab = open_effect(drizzle_and_blast())
  tab.click("Bursts")
  tab.click("Burst on death")
  tab.click("Make those burst too")
  slider = css("#burst-1 [aria-label='Count slider']")
  width = tab.bounding_box(slider).width
  tab.point_at(slider, 12.0, 8.0)
  tab.pointer_down()
  tab.point_at(slider, width / 2.0, 8.0)
  halfway = tab.value(slider)
  tab.point_at(slider, width - 1.0, 8.0)
  tab.pointer_up()
  expect halfway != "4" and tab.value(slider) == halfway
  expect "{saved_effect(tab).emitters[0].bursts[0].count}" == halfway
}

test "the largest effect can be edited, and its lighter version still fits" {
  set_time_limit(120s)
  rockets = plain_emitter(0, rate: 1000, life: 60, bursts: [plain_burst(29, 240)])
  tab = open_effect(Effect { ..effect_of([rockets]), seconds: 10 })
  expect alive(tab) == ["29,000", "100"]
  enter(tab, "Particle limit", "5000")
  expect alive(tab) == ["29,000", "5,000"]
}
