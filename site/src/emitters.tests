import test_tabs { BrowserTab, css }
import ./page_helpers { add_emitter, alive, drizzle_and_blast, enter, open_effect, saved_effect }

with test_tabs

fn names(tab: BrowserTab) -> List<Text> { tab.texts(css(".track strong")) }

test "a new emitter starts at the playhead, or as near as fits, and is selected" {
  tab = open_effect(drizzle_and_blast())
  add_emitter(tab, "Star blast")
  expect tab.value("Emitter name") == "Star blast" and tab.value("Starts at") == "64"
  add_emitter(tab, "Coin fountain")
  expect (tab.value("Starts at"), tab.value("Ends at")) == ("30", "180")
  expect names(tab) == ["Coin fountain", "Star blast", "Drizzle", "Blast"]
}

test "duplicates get their own names and paths, until there are eight" {
  tab = open_effect(drizzle_and_blast())
  tab.click("Duplicate emitter")
  expect names(tab) == ["Drizzle 2", "Drizzle", "Blast"] and alive(tab) == ["140", "100"]
  expect saved_effect(tab).emitters[0].seed != saved_effect(tab).emitters[1].seed

  for _ in 3..8 { tab.click("Duplicate emitter") }
  expect tab.is_disabled("Duplicate emitter")
  add_emitter(tab, "Hearts")
  expect names(tab).size == 8 and tab.is_visible("An effect can have up to 8 emitters.")
}

test "deleting every emitter leaves a page that says what to do, and can be undone" {
  tab = open_effect(drizzle_and_blast())
  tab.click("Select Blast")
  tab.click("Delete emitter")
  expect names(tab) == ["Drizzle"] and tab.value("Emitter name") == "Drizzle"
  tab.click("Delete emitter")
  tab.press("k")
  expect alive(tab) == ["0", "0"] and tab.has_text(css(".timeline"), "nothing here yet")
  tab.click("Undo")
  tab.click("Undo")
  expect saved_effect(tab) == drizzle_and_blast()
}

test "a muted emitter is in neither version, and leaves its room to the others" {
  tab = open_effect(drizzle_and_blast())
  tab.click("Mute Blast")
  expect alive(tab) == ["20", "20"] and tab.texts(css(".track .kept")) == ["100% kept", "Muted"]
  tab.click("Unmute Blast")
  expect alive(tab) == ["120", "100"]
}

test "a track can be moved behind another, which doesn't change what's kept" {
  tab = open_effect(drizzle_and_blast())
  tab.press_in(css(".tracks > li:first-child > button"), "space")
  tab.press("down")
  tab.press("space")
  expect names(tab) == ["Blast", "Drizzle"] and tab.is_visible("Play")
  expect tab.texts(css(".track .kept")) == ["100% kept", "62% kept"]
}

test "a duplicate keeps a Russian name whole, on the page and in the exported file" {
  name = "Золотые монеты на экране победы"
  tab = open_effect(drizzle_and_blast())
  enter(tab, "Emitter name", name)
  tab.click("Duplicate emitter")
  expect names(tab) == ["{name} 2", name, "Blast"]
  tab.click("Export")
  tab.click("Download JSON")
  expect tab.downloads()[0].text().contains(`"emitter":"` + name + ` 2"`)
}
