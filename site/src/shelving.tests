// The Samples menu keeps the effects that were replaced, and offers any that drops off it.
import json
import random
import test_tabs { BrowserTab, css, open_blank_tab, open_tab, wait }
import ./page_helpers {
  choose_file, drizzle_and_blast, drop_file, enter, go_back_to, open_effect, open_sample,
  saved_effect, shelf_entries,
}
import ./rules/effect { Effect }
import ./rules/helpers { plain_burst }

with test_tabs

fn named(name: Str) -> Effect { Effect { ..drizzle_and_blast(), name } }

fn drop_effect(tab: BrowserTab, effect: Effect) {
  drop_file(tab, "{effect.name}.json", json.encode(effect), over: "h1")
}

fn losses(tab: BrowserTab) -> List<Text> { tab.texts(css(".toast", showing: "Download")) }

// The list is as the page used to save it, with no times. "Old 10" is the oldest.
fn open_with_a_full_list(oldest: Effect = named("Old 10")) -> BrowserTab {
  tab = open_effect(named("Mine"))
  effects = List.filled_by(9, place => named("Old {place + 1}")) + [oldest]
  tab.store(:unsent, "shelf", `{"effects":` + json.encode(effects) + "}")
  tab.reload()
  tab.click("Pause")
  tab
}

test "the eleventh opening names the effect that it pushes off, and offers it until it's taken" {
  set_time_limit(120s)
  tab = open_effect(named("My work"))
  tab.click("Save")
  for limit in 1..=10 {
    open_sample(tab, "Fireworks finale")
    enter(tab, "Particle limit", "{limit}")
  }

  expect shelf_entries(tab).size == 10 and losses(tab).is_empty()
  open_sample(tab, "Fireworks finale")
  wait(1m)
  expect shelf_entries(tab).size == 10 and losses(tab).size == 1
  expect losses(tab)[0].starts_with("“My work” has dropped off the Samples menu")

  tab.click("Download")
  wait(1s)
  expect losses(tab).is_empty() and tab.downloads().size == 2
  file = tab.downloads()[1]
  expect file == tab.downloads()[0]
  drop_file(tab, file.name, file.text())
  expect saved_effect(tab) == named("My work")
}

// The tests' clock starts at 9:00 UTC on March 1.
test "each entry shows when it was replaced, in the artist's own time, also after a reload" {
  tab = open_blank_tab()
  tab.set_time_zone("Asia/Tokyo")
  tab.store(:local, "effect", json.encode(named("Mine")))
  tab.visit("/")
  tab.click("Pause")
  for (limit, pause) in [("1", 7h), ("2", 5s), ("3", 0s)] {
    open_sample(tab, "Fireworks finale")
    enter(tab, "Particle limit", limit)
    wait(pause)
  }

  shown = shelf_entries(tab)
  expect shown.map(it => it.replace("\u{202f}", " ")) == [
    "Back to “Fireworks finale” Mar 2, 2027, 1:00:05 AM",
    "Back to “Fireworks finale” Mar 2, 2027, 1:00:00 AM",
    "Back to “Mine” Mar 1, 2027, 6:00:00 PM",
  ]

  tab.reload()
  expect shelf_entries(tab) == shown
}

test "a list from before there were times shows each entry, and going back to one loses nothing" {
  set_time_limit(120s)
  tab = open_with_a_full_list()
  expect shelf_entries(tab) == List.filled_by(10, place => "Back to “Old {place + 1}”")
  for number in reverse 1..=10 {
    go_back_to(tab, "Old {number}")
    expect saved_effect(tab) == named("Old {number}") and losses(tab).is_empty()
  }
}

test "each loss has a notice of its own, which later ones don't replace, until it's closed" {
  tab = open_with_a_full_list()
  for number in 0..5 { drop_effect(tab, named("File {number}")) }
  wait(1m)
  expect losses(tab).size == 5
  tab.click(css(".toast:first-child [aria-label=Dismiss]"))
  wait(1s)
  expect losses(tab).size == 4 and tab.downloads().is_empty()
}

test "the oldest entry is offered whole if it only opens trimmed" {
  set_time_limit(120s)
  var heavy = named("Heavy")
  heavy.emitters[0].bursts = [plain_burst(60, 2), plain_burst(60, 2)]
  tab = open_with_a_full_list(oldest: heavy)
  go_back_to(tab, "Heavy")
  tab.click("Download")
  expect saved_effect(tab) != heavy and tab.downloads()[0].text() == json.encode(heavy)
}

type Step = sample | new_file | oldest_file | oldest_entry | any_entry | rename | undo

// The names on the list, from the newest.
fn listed(tab: BrowserTab) -> List<Text> {
  shelf_entries(tab).map(it => it.trim_prefix("Back to “").cut_text("”").0)
}

// Different effects have different names here.
test "whatever leaves the list, in either tab, is the open effect or can be downloaded" {
  set_time_limit(240s)
  var dice = random.new(each(1, 2, 3))
  var steps = List.filled(6, Step.all).flat_map(it => it)
  dice.shuffle(edit steps)
  first = open_with_a_full_list()
  second = open_tab("/")
  second.click("Pause")
  var renamed = Map<Text, Effect>()
  for number, step in steps {
    tab = if dice.below(3) > 0 { first } else { second }
    before = listed(tab)
    match step {
      :sample => open_sample(tab, "Fireworks finale")
      :new_file => drop_effect(tab, named("File {number}"))
      :oldest_file => drop_effect(tab, renamed.get(before[9]) else named(before[9]))
      :oldest_entry => go_back_to(tab, before[9])
      :any_entry => go_back_to(tab, before[dice.below(10)])
      :rename => {
        enter(tab, "Effect name", "Edit {number}")
        renamed["Edit {number}"] = saved_effect(tab)
      }
      :undo => if tab.is_enabled("Undo") { tab.click("Undo") }
    }

    wait(10ms)
    after = listed(tab)
    gone = before.filter(it => not after.has(it) and it != saved_effect(tab).name)
    expect after.size == 10 and losses(tab).size == gone.size
    for name in gone {
      expect losses(tab)[0].contains("“{name}”")
      tab.click("Download")
      expect tab.downloads().last()?.text() == json.encode(renamed.get(name) else named(name))
    }
  }
}

test "an effect isn't lost by looking at a sample and then reloading" {
  tab = open_effect(drizzle_and_blast())
  open_sample(tab, "Sweetheart bonus")
  tab.reload()
  go_back_to(tab, "Test")
  expect saved_effect(tab) == drizzle_and_blast()
}

test "an effect can be had back however it was replaced, in whichever tab, and whatever came next" {
  set_time_limit(120s)
  tab = open_effect(drizzle_and_blast())
  enter(tab, "Effect name", "Mine")
  mine = saved_effect(tab)

  replacer = if each("this tab", "another tab") == "this tab" { tab } else { open_tab("/") }
  theirs = json.encode(drizzle_and_blast())
  match each("a sample", "Open", "a drop") {
    "a sample" => open_sample(replacer, "Blank effect")
    "Open" => choose_file(replacer, "theirs.json", theirs)
    else => drop_file(replacer, "theirs.json", theirs)
  }

  if each(false, true) {
    enter(replacer, "Effect name", "Second")
    open_sample(replacer, "Blank effect")
  }

  wait(10ms)
  if each(false, true) { tab.reload() }
  expect tab.value("Effect name") != "Mine"
  go_back_to(tab, "Mine")
  expect saved_effect(tab) == mine
}
