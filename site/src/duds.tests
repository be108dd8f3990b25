// The "No duds" switch, and what the page shows of a dud that's left out.
import json
import test_tabs { BrowserTab, css, open_tab, role, wait }
import ./pages { Way, open_by, open_effect, saved_effect }
import ./rules/helpers { rocket_and_coins }

with test_tabs

fn switches(tab: BrowserTab) -> List<Bool> { saved_effect(tab).emitters.map(it => it.has_no_duds) }

fn open_bursts(has_no_duds: Bool) -> BrowserTab {
  tab = open_effect(rocket_and_coins(has_no_duds))
  tab.click("Bursts")
  tab
}

test "an effect from before there was a switch opens with it off" {
  set_time_limit(120s)
  text = json.encode(rocket_and_coins(false)).replace(`"has_no_duds":false,`, "")
  expect not text.contains("duds")
  tab = open_by(each(Way.all), text)
  tab.click("Select Rocket")
  tab.click("Bursts")
  expect not tab.is_checked("No duds")
}

test "the switch is on in another tab, and after a reload, and Save and Open" {
  set_time_limit(120s)
  tab = open_bursts(false)
  other = open_tab("/")
  other.click("Pause")
  other.click("Bursts")
  tab.click("No duds")
  wait(10ms)
  expect other.is_checked("No duds")
  tab.reload()
  tab.click("Bursts")
  expect tab.is_checked("No duds") and switches(tab) == [true, false]

  tab.click("Save")
  colleague = open_tab("/", browser: "colleague")
  colleague.add_file("saved.json", "application/json", tab.downloads()[0].body)
  colleague.drop_files(css("main"), ["saved.json"])
  colleague.click("Bursts")
  expect colleague.is_checked("No duds") and switches(colleague) == [true, false]
}

test "a duplicate has its emitter's switch, and a new emitter's is off" {
  tab = open_bursts(true)
  tab.click("Duplicate emitter")
  expect tab.is_checked("No duds")
  tab.click("Add emitter")
  tab.click(role(:menuitem, "Fireworks"))
  expect not tab.is_checked("No duds") and switches(tab) == [false, true, true, false]
}

test "Space turns the switch on without playing, in one step" {
  tab = open_bursts(false)
  tab.press_in("No duds", "space")
  expect switches(tab) == [true, false] and tab.is_focused("No duds") and tab.is_visible("Play")
  tab.click("Undo")
  expect not tab.is_checked("No duds") and switches(tab) == [false, false]
  expect tab.is_disabled("Undo")
  tab.click("Redo")
  expect tab.is_checked("No duds")
  tab.click("No duds")
  expect switches(tab) == [false, false]
}

test "the switch only shows while there's a burst, and is remembered meanwhile" {
  tab = open_bursts(true)
  tab.click("Select Coins")
  expect not tab.is_visible("No duds")
  tab.click("Select Rocket")
  tab.click("Remove the first burst")
  expect not tab.is_visible("No duds")
  tab.click("Burst on death")
  tab.click("Make those burst too")
  expect tab.is_visible("No duds") and tab.is_checked("No duds")
}

test "the switch is in reach on a phone" {
  tab = open_bursts(false)
  tab.resize(390, 800)
  tab.click("No duds")
  expect switches(tab) == [true, false] and not tab.overflows_horizontally(css("html"))
}
