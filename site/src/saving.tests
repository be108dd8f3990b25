// Nothing that an artist makes should be lost.
import json
import test_tabs { TabStorageArea, css, open_blank_tab, open_tab, wait }
import ./page_helpers {
  choose_file, drizzle_and_blast, drop_file, enter, go_back_to, open_effect, open_sample,
  saved_effect,
}
import ./rules/effect { Effect }

with test_tabs

// A test can't kill its browser, so this checks the area that Stet brings back after a crash.
test "an edit is saved where it outlasts a browser that's killed" {
  tab = open_effect(drizzle_and_blast())
  enter(tab, "Particle limit", "70")
  expect tab.stored(:unsent, "effect") == json.encode(Effect { ..drizzle_and_blast(), limit: 70 })
}

test "an effect that an earlier version of the page saved is opened, and gives way to its edits" {
  tab = open_blank_tab()
  tab.store(:local, "effect", json.encode(drizzle_and_blast()))
  tab.visit("/")
  expect tab.texts(css(".track strong")) == ["Drizzle", "Blast"]
  enter(tab, "Particle limit", "70")
  tab.reload()
  expect tab.value("Particle limit") == "70" and tab.count(css(".track")) == 2
}

test "a damaged save is reported, unless it's an earlier version's and there's a newer one" {
  tab = open_effect(drizzle_and_blast())
  enter(tab, "Particle limit", "70")
  (area, notices) = each((TabStorageArea.unsent, 1), (TabStorageArea.local, 0))
  tab.store(area, "effect", `{"name":"Cut of`)
  tab.reload()
  expect tab.count(css(".toast"), showing: "couldn't be read") == notices
}

test "an effect isn't lost by looking at a sample and then reloading" {
  tab = open_effect(drizzle_and_blast())
  open_sample(tab, "Sweetheart bonus")
  tab.reload()
  go_back_to(tab, "Test")
  expect saved_effect(tab) == drizzle_and_blast()
}

test "an effect can be had back however it was replaced, in whichever tab, and whatever came next" {
  set_time_limit(120s)
  tab = open_effect(drizzle_and_blast())
  enter(tab, "Effect name", "Mine")
  mine = saved_effect(tab)

  replacer = if each("this tab", "another tab") == "this tab" { tab } else { open_tab("/") }
  theirs = json.encode(drizzle_and_blast())
  match each("a sample", "Open", "a drop") {
    "a sample" => open_sample(replacer, "Blank effect")
    "Open" => choose_file(replacer, "theirs.json", theirs)
    else => drop_file(replacer, "theirs.json", theirs)
  }

  if each(false, true) {
    enter(replacer, "Effect name", "Second")
    open_sample(replacer, "Blank effect")
  }

  wait(10ms)
  if each(false, true) { tab.reload() }
  expect tab.value("Effect name") != "Mine"
  go_back_to(tab, "Mine")
  expect saved_effect(tab) == mine
}

test "an effect stays on the page when its saved copy is erased or damaged" {
  tab = open_effect(drizzle_and_blast())
  enter(tab, "Effect name", "Mine")
  tab.store(:unsent, "effect", each(none, some(`{"name":"Cut of`)))
  wait(10ms)
  expect tab.value("Effect name") == "Mine" and tab.is_enabled("Undo")
  enter(tab, "Particle limit", "70")
  expect saved_effect(tab) == Effect { ..drizzle_and_blast(), name: "Mine", limit: 70 }
}
