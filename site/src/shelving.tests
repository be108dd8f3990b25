// No effect drops off the Samples menu without a chance to keep it.
import json
import test_tabs { BrowserTab, css, open_blank_tab, open_tab, role, wait }
import ./pages { drizzle_and_blast, enter, open_effect, saved_effect }
import ./rules/effect { Effect }
import ./rules/helpers { Few }

with test_tabs

fn named(name: Str) -> Effect { Effect { ..drizzle_and_blast(), name } }

fn entries(tab: BrowserTab) -> List<Text> {
  tab.click("Samples")
  texts = tab.texts(css("[role=menuitem]", showing: "Back to"))
  tab.press("escape")
  texts
}

fn open_finale(tab: BrowserTab) {
  tab.click("Samples")
  tab.click(role(:menuitem, "Fireworks finale"))
}

fn go_back_to(tab: BrowserTab, name: Str) {
  tab.click("Samples")
  tab.click(css("[role=menuitem]", showing: "Back to “{name}”"))
}

fn drop_file(tab: BrowserTab, effect: Effect) {
  tab.add_file("{effect.name}.json", "application/json", json.encode(effect).bytes)
  tab.drop_files(css("main"), ["{effect.name}.json"])
}

fn losses(tab: BrowserTab) -> List<Text> { tab.texts(css(".toast", showing: "Download")) }

// The list is as the page used to save it, with no times. "Old 10" is the oldest.
fn open_with_a_full_list() -> BrowserTab {
  tab = open_effect(named("Mine"))
  effects = List.filled_by(10, place => named("Old {place + 1}"))
  tab.store(:unsent, "shelf", `{"effects":` + json.encode(effects) + "}")
  tab.reload()
  tab.click("Pause")
  tab
}

test "the eleventh opening names the effect that it pushes off, and offers it until it's taken" {
  set_time_limit(120s)
  tab = open_effect(named("My work"))
  tab.click("Save")
  for limit in 1..=10 {
    open_finale(tab)
    enter(tab, "Particle limit", "{limit}")
  }

  expect entries(tab).size == 10 and losses(tab).is_empty()
  open_finale(tab)
  wait(1m)
  expect entries(tab).size == 10 and losses(tab).size == 1
  expect losses(tab)[0].starts_with("“My work” has dropped off the Samples menu")

  tab.click("Download")
  wait(1s)
  expect losses(tab).is_empty() and tab.downloads().size == 2
  file = tab.downloads()[1]
  expect file == tab.downloads()[0]
  tab.add_file(file.name, "application/json", file.body)
  tab.drop_files(css("main"), [file.name])
  expect saved_effect(tab) == named("My work")
}

// The tests' clock starts at 9:00 UTC on March 1.
test "each entry shows when it was replaced, in the artist's own time, also after a reload" {
  tab = open_blank_tab()
  tab.set_time_zone("Asia/Tokyo")
  tab.store(:local, "effect", json.encode(named("Mine")))
  tab.visit("/")
  tab.click("Pause")
  for (limit, pause) in [("1", 7h), ("2", 5s), ("3", 0s)] {
    open_finale(tab)
    enter(tab, "Particle limit", limit)
    wait(pause)
  }

  shown = entries(tab)
  expect shown.map(it => it.replace("\u{202f}", " ")) == [
    "Back to “Fireworks finale” Mar 2, 2027, 1:00:05 AM",
    "Back to “Fireworks finale” Mar 2, 2027, 1:00:00 AM",
    "Back to “Mine” Mar 1, 2027, 6:00:00 PM",
  ]

  tab.reload()
  expect entries(tab) == shown
}

test "a list from before there were times shows each entry, and going back to one loses nothing" {
  set_time_limit(120s)
  tab = open_with_a_full_list()
  expect entries(tab) == List.filled_by(10, place => "Back to “Old {place + 1}”")
  for number in reverse 1..=10 {
    go_back_to(tab, "Old {number}")
    expect saved_effect(tab) == named("Old {number}") and losses(tab).is_empty()
  }
}

type Step = sample | new_file | oldest_file | go_back(Few) | rename | undo

// The names on the list, from the newest.
fn listed(tab: BrowserTab) -> List<Text> {
  entries(tab).map(it => it.trim_prefix("Back to “").cut_text("”").0)
}

// Different effects have different names here.
test "whatever leaves the list, in either tab, is the open effect or can be downloaded" (
  steps: [(Step, Bool); 6],
) {
  set_time_limit(240s)
  first = open_with_a_full_list()
  second = open_tab("/")
  second.click("Pause")
  for number, (step, is_in_first) in steps {
    tab = if is_in_first { first } else { second }
    before = listed(tab)
    match step {
      :sample => open_finale(tab)
      :new_file => drop_file(tab, named("File {number}"))
      :oldest_file => drop_file(tab, named(before[9]))
      :go_back(place) => go_back_to(tab, before[[0, 1, 4, 7, 8, 9][place - 1]])
      :rename => enter(tab, "Effect name", "Edit {number}")
      :undo => if tab.is_enabled("Undo") { tab.click("Undo") }
    }

    wait(10ms)
    after = listed(tab)
    gone = before.filter(it => not after.has(it) and it != saved_effect(tab).name)
    expect after.size == 10 and losses(tab).size == gone.size
    for name in gone {
      expect losses(tab)[0].contains("“{name}”")
      tab.click("Download")
      expect tab.downloads().last()?.text() == json.encode(named(name))
    }
  }
}
