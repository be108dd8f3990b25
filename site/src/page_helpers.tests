// Helpers for the page tests.
import json
import test_tabs { BrowserTab, TestColor, css, open_blank_tab, open_tab, role, wait }
import ./rules/effect { Effect }
import ./rules/helpers { effect_of, plain_emitter }

pub fn open_paused() -> BrowserTab {
  tab = open_tab("/")
  tab.click("Busiest frame")
  tab
}

// This lasts 180 frames, and its limit is 100. The drizzle has 20 alive from frame 19 to frame 119,
// and the blast has 100 alive from frame 64 to frame 89, so the peak is 120.
pub fn drizzle_and_blast() -> Effect {
  var drizzle = plain_emitter(0, end: 120, life: 20, importance: 1)
  var blast = plain_emitter(1, start: 60, end: 65, rate: 1200, life: 30, importance: 4)
  drizzle.name = "Drizzle"
  blast.name = "Blast"
  blast.spray.palette = :ice
  effect_of([drizzle, blast])
}

// Opens the page with this effect saved, and pauses on its busiest frame. It's put in `:local`, as
// an earlier version's would be, since a test can't reach `:unsent` until the page is open.
pub fn open_effect(effect: Effect) -> BrowserTab {
  tab = open_blank_tab()
  tab.store(:local, "effect", json.encode(effect))
  tab.visit("/")
  tab.click("Busiest frame")
  tab
}

pub type Way = save | earlier_save | another_tab | file | shelf

// Gives the page an effect's text, as another version of the page would have written it.
pub fn open_by(way: Way, text: Str) -> BrowserTab {
  tab = open_blank_tab()
  if way == :earlier_save { tab.store(:local, "effect", text) }
  tab.visit("/")
  match way {
    :earlier_save => {}
    :save | :another_tab => {
      tab.store(:unsent, "effect", text)
      if way == :save { tab.reload() }
    }
    :file => drop_file(tab, "given.json", text)
    :shelf => {
      others = ["Newer", "Older"].map(name => json.encode(Effect { ..drizzle_and_blast(), name }))
      tab.store(:unsent, "shelf", `{"effects":[` + [others[0], text, others[1]].join(",") + "]}")
      tab.reload()
      go_back_to(tab, "Test")
    }
  }

  wait(10ms)
  tab
}

// `over` is the part of the page that the file lands on.
pub fn drop_file(tab: BrowserTab, name: Str, text: Str, over: Str = "main") {
  tab.add_file(name, "application/json", text.bytes)
  tab.drop_files(css(over), [name])
}

// Opens a file with the Open button.
pub fn choose_file(tab: BrowserTab, name: Str, text: Str) {
  tab.add_file(name, "application/json", text.bytes)
  tab.type(css("[type=file]"), name)
}

pub fn open_sample(tab: BrowserTab, name: Str) {
  tab.click("Samples")
  tab.click(role(:menuitem, name))
}

// The Samples menu's entries for the effects that were replaced, from the newest.
pub fn shelf_entries(tab: BrowserTab) -> List<Text> {
  tab.click("Samples")
  entries = tab.texts(css("[role=menuitem]", showing: "Back to"))
  tab.press("escape")
  entries
}

pub fn go_back_to(tab: BrowserTab, name: Str) {
  tab.click("Samples")
  tab.click(css("[role=menuitem]", showing: "Back to “{name}”"))
}

pub fn add_emitter(tab: BrowserTab, preset: Str) {
  tab.click("Add emitter")
  tab.click(role(:menuitem, preset))
}

pub fn saved_effect(tab: BrowserTab) -> Effect {
  text = tab.stored(:unsent, "effect") else tab.stored(:local, "effect") else ""
  json.try_decode<Effect>(text) else panic("nothing is saved")
}

pub fn clip_ends(tab: BrowserTab) -> List<Int> {
  saved_effect(tab).emitters.map(it => Int(it.clip.end))
}

pub fn enter(tab: BrowserTab, field: Str, text: Str) {
  tab.type(field, text)
  tab.press("enter")
}

// Holds a key down on a control until it has acted this many times, and doesn't let go.
pub fn hold_key(tab: BrowserTab, control: Str, key: Str, times: Int) {
  tab.focus(control)
  tab.key_down(key)
  for _ in 1..times { tab.key_repeat(key) }
}

// The colors on the "original" or the "lighter" phone, at these pixels of the game's screen.
pub fn colors(tab: BrowserTab, phone: Str, spots: [(F64, F64)]) -> List<TestColor> {
  canvas = css("#{phone} canvas")
  scale = tab.bounding_box(canvas).width / 640.0
  spots.map(((x, y)) => tab.color_at(canvas, x * scale, y * scale))
}

// The numbers alive on the two phones.
pub fn alive(tab: BrowserTab) -> List<Text> { tab.texts(css(".alive strong")) }

// Presses on a handle and pulls it some frames to the right and some pixels up, without letting go.
pub fn pull(tab: BrowserTab, handle: Str, frames: Int, pixels_up: F64 = 0.0) {
  (graph, box) = (tab.bounding_box(css("#graph")), tab.bounding_box(handle))
  (x, y) = (box.x + box.width / 2.0, box.y + box.height / 2.0)
  tab.point_at(css("main"), x, y)
  tab.pointer_down()
  tab.point_at(css("main"), x + graph.width * F64(frames) / 180.0, y - pixels_up)
}

// Where the middle of an element is within another, whose width stands for `across` and whose
// height stands for `up`.
pub fn place_in(tab: BrowserTab, area: Str, target: Str, across: Int, up: Int) -> (F64, F64) {
  (outer, inner) = (tab.bounding_box(area), tab.bounding_box(target))
  x = (inner.x + inner.width / 2.0 - outer.x) / outer.width
  y = 1.0 - (inner.y + inner.height / 2.0 - outer.y) / outer.height
  ((x * F64(across)).round(), (y * F64(up)).round())
}

// Opens the page for the first time, on a phone's touch screen, and pauses it.
pub fn open_on_a_phone() -> BrowserTab {
  tab = open_blank_tab()
  tab.add_touch_screen()
  tab.resize(390, 800)
  tab.visit("/")
  tab.click("Busiest frame")
  tab
}
