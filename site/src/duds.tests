// The "No duds" switch, and what the page shows of a dud that's left out.
import json
import test_tabs { BrowserTab, css, open_tab, wait }
import ./page_helpers {
  Way, add_emitter, alive, drop_file, enter, open_by, open_effect, saved_effect,
}
import ./rules/export { Export }
import ./rules/helpers { rocket_and_coins, rocket_coins_and_dust }

with test_tabs

fn switches(tab: BrowserTab) -> List<Bool> { saved_effect(tab).emitters.map(it => it.has_no_duds) }

fn open_bursts(has_no_duds: Bool) -> BrowserTab {
  tab = open_effect(rocket_and_coins(has_no_duds))
  tab.click("Bursts")
  tab
}

test "an effect from before there was a switch opens with it off" {
  set_time_limit(120s)
  text = json.encode(rocket_and_coins(false)).replace(`"has_no_duds":false,`, "")
  expect not text.contains("duds")
  tab = open_by(each(Way.all), text)
  tab.click("Select Rocket")
  tab.click("Bursts")
  expect not tab.is_checked("No duds")
}

test "the switch is on in another tab, and after a reload, and Save and Open" {
  set_time_limit(120s)
  tab = open_bursts(false)
  other = open_tab("/")
  other.click("Pause")
  other.click("Bursts")
  tab.click("No duds")
  wait(10ms)
  expect other.is_checked("No duds")
  tab.reload()
  tab.click("Bursts")
  expect tab.is_checked("No duds") and switches(tab) == [true, false]

  tab.click("Save")
  colleague = open_tab("/", browser: "colleague")
  drop_file(colleague, "saved.json", tab.downloads()[0].text())
  colleague.click("Bursts")
  expect colleague.is_checked("No duds") and switches(colleague) == [true, false]
}

test "a duplicate has its emitter's switch, and a new emitter's is off" {
  tab = open_bursts(true)
  tab.click("Duplicate emitter")
  expect tab.is_checked("No duds")
  add_emitter(tab, "Fireworks")
  expect not tab.is_checked("No duds") and switches(tab) == [false, true, true, false]
}

test "Space turns the switch on without playing, in one step" {
  tab = open_bursts(false)
  tab.press_in("No duds", "space")
  expect switches(tab) == [true, false] and tab.is_focused("No duds") and tab.is_visible("Play")
  tab.click("Undo")
  expect not tab.is_checked("No duds") and switches(tab) == [false, false]
  expect tab.is_disabled("Undo")
  tab.click("Redo")
  expect tab.is_checked("No duds")
  tab.click("No duds")
  expect switches(tab) == [false, false]
}

test "the switch only shows while there's a burst, and is remembered meanwhile" {
  tab = open_bursts(true)
  tab.click("Select Coins")
  expect not tab.is_visible("No duds")
  tab.click("Select Rocket")
  tab.click("Remove the first burst")
  expect not tab.is_visible("No duds")
  tab.click("Burst on death")
  tab.click("Make those burst too")
  expect tab.is_visible("No duds") and tab.is_checked("No duds")
}

test "the switch is in reach on a phone" {
  tab = open_bursts(false)
  tab.resize(390, 800)
  tab.click("No duds")
  expect switches(tab) == [true, false] and not tab.overflows_horizontally(css("html"))
}

test "a dud that's left out is missing from the counts and the graph, and gets red dashes" {
  tab = open_bursts(false)
  enter(tab, "Frame", "10")
  expect alive(tab) == ["1", "1"] and tab.texts(css(".kept")) == ["4% kept", "100% kept"]
  expect frames_dashed(tab) == 30.0 and is_on_the_graph(tab)

  tab.click("No duds")
  expect alive(tab) == ["1", "0"] and tab.texts(css(".kept")) == ["0% kept", "100% kept"]
  expect frames_dashed(tab) == 60.0 and not is_on_the_graph(tab)
}

fn frames_dashed(tab: BrowserTab) -> F64 {
  (300.0 * tab.bounding_box(css(".thinned")).width / tab.bounding_box(css("#graph")).width).round()
}

// Whether the lighter version's top band, which is the rocket's, reaches 1 on frame 10.
fn is_on_the_graph(tab: BrowserTab) -> Bool {
  (tab.attribute(css("#graph .lighter polygon:last-of-type"), "points") else "").contains(" 10,1 ")
}

test "Export counts a dud as crowded out and its burst as lost with it, and doesn't list it" {
  (is_on, report, rockets) = each((false, "1 20 0", 1), (true, "0 1 20", 0))
  tab = open_bursts(is_on)
  tab.click("Export")
  cells = tab.texts(css("dialog td"))
  expect cells[0] == "Coins" and cells[4..7] == ["20", "0", "0"]
  expect cells[7] == "Rocket" and cells[11..].join(" ") == report

  tab.click("Download JSON")
  particles = json.decode<Export>(tab.downloads()[0].body).particles
  expect particles.size == 20 + rockets and particles.count(it => it.emitter == "Coins") == 20
  expect not tab.downloads()[0].text().contains("duds")
}

test "Export keeps a held rocket whose other sparks have room, with the switch on or off" {
  tab = open_effect(rocket_coins_and_dust(each(false, true)))
  expect tab.is_visible("Minimums need 21")
  tab.click("Export")
  expect tab.texts(css("dialog td")).chunks(7).map(row => "{row[0]} {row[4]}")
    == ["Coins 20", "Rocket 11", "Dust 19"]
}
