// The copy of the effect that's saved in the browser.
import json
import test_tabs { TabStorageArea, css, open_blank_tab, wait }
import ./page_helpers { alive, drizzle_and_blast, enter, open_effect, saved_effect }
import ./rules/effect { Effect }

with test_tabs

// A test can't kill its browser, so this checks the area that Stet brings back after a crash.
test "an edit is saved where it outlasts a browser that's killed" {
  tab = open_effect(drizzle_and_blast())
  enter(tab, "Particle limit", "70")
  expect tab.stored(:unsent, "effect") == json.encode(Effect { ..drizzle_and_blast(), limit: 70 })
}

test "an effect that an earlier version of the page saved is opened, and gives way to its edits" {
  tab = open_blank_tab()
  tab.store(:local, "effect", json.encode(drizzle_and_blast()))
  tab.visit("/")
  expect tab.texts(css(".track strong")) == ["Drizzle", "Blast"]
  enter(tab, "Particle limit", "70")
  tab.reload()
  expect tab.value("Particle limit") == "70" and tab.count(css(".track")) == 2
}

test "a damaged save gives a sample, and says so" {
  tab = open_blank_tab()
  tab.store(:local, "effect", `{"name":"Cut of`)
  tab.visit("/")
  expect tab.is_visible("Your saved effect couldn't be read, so this is a sample.")
}

test "a damaged save is reported, unless it's an earlier version's and there's a newer one" {
  tab = open_effect(drizzle_and_blast())
  enter(tab, "Particle limit", "70")
  (area, notices) = each((TabStorageArea.unsent, 1), (TabStorageArea.local, 0))
  tab.store(area, "effect", `{"name":"Cut of`)
  tab.reload()
  expect tab.count(css(".toast"), showing: "couldn't be read") == notices
}

test "an effect stays on the page when its saved copy is erased or damaged" {
  tab = open_effect(drizzle_and_blast())
  enter(tab, "Effect name", "Mine")
  tab.store(:unsent, "effect", each(none, some(`{"name":"Cut of`)))
  wait(10ms)
  expect tab.value("Effect name") == "Mine" and tab.is_enabled("Undo")
  enter(tab, "Particle limit", "70")
  expect saved_effect(tab) == Effect { ..drizzle_and_blast(), name: "Mine", limit: 70 }
}

test "changes and their undoing outlast a reload" {
  tab = open_effect(drizzle_and_blast())
  enter(tab, "Particle limit", "70")
  enter(tab, "Particle limit", "80")
  tab.click("Undo")
  tab.reload()
  expect tab.value("Particle limit") == "70"
}

test "a change that's redone outlasts a reload" {
  tab = open_effect(drizzle_and_blast())
  enter(tab, "Particle limit", "70")
  tab.click("Undo")
  tab.click("Redo")
  tab.reload()
  expect tab.value("Particle limit") == "70"
}

test "editing goes on when there's no room to save" {
  tab = open_effect(drizzle_and_blast())
  tab.set_storage_full(true)
  enter(tab, "Particle limit", "7")
  enter(tab, "Particle limit", "1000")
  expect alive(tab) == ["120", "120"]
  tab.click("Undo")
  expect alive(tab) == ["120", "7"]
}
