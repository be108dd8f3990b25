import json
import test_tabs { css, open_tab }
import ./page_helpers {
  alive, choose_file, drizzle_and_blast, drop_file, enter, open_effect, open_paused, open_sample,
  saved_effect, shelf_entries,
}
import ./rules/clip { Clip, Key }
import ./rules/effect { Effect }
import ./rules/export { Export, lighter_file }
import ./rules/helpers { effect_of, plain_burst, plain_emitter }
import ./rules/pair { Pair }

with test_tabs

test "an effect that's saved opens in another browser" {
  tab = open_effect(drizzle_and_blast())
  enter(tab, "Effect name", "Rainy day")
  tab.click("Save")
  file = tab.downloads()[0]
  expect file.name == "Rainy day.effect.json"

  other = open_tab("/", browser: "colleague")
  other.click("Pause")
  choose_file(other, file.name, file.text())
  expect saved_effect(other) == Effect { ..drizzle_and_blast(), name: "Rainy day" }
  expect alive(other) == ["120", "100"]
}

test "a file's own text opens, and not just what this version of the page writes" {
  tab = open_effect(drizzle_and_blast())
  text = [
    `{"name":"Test","seconds":3,"limit":100,"emitters":[{"id":0,"name":"Emitter 0","importance":3,`,
    `"seed":0,"clip":{"start":0,"end":2,"keys":[{"frame":0,"rate":60}]},"source":{"x":320,`,
    `"y":180,"width":0,"height":0,"direction":0,"spread":360},"spray":{"shape":"coin",`,
    `"palette":"gold","size":10,"life":{"low":30,"high":30},"speed":{"low":60,"high":60},`,
    `"gravity":0,"drag":0,"sway":0},"bursts":[{"count":2,"spray":{"shape":"coin",`,
    `"palette":"gold","size":10,"life":{"low":9,"high":9},"speed":{"low":60,"high":60}},`,
    `"keeps_color":true}],"is_muted":false}]}`,
  ]

  drop_file(tab, "dropped.json", text.join(""))
  expect saved_effect(tab) == effect_of([plain_emitter(0, end: 2, bursts: [plain_burst(2, 9)])])
}

test "a file that's damaged, or too heavy for any cut, is refused, and the effect stays" {
  set_time_limit(120s)
  tab = open_effect(drizzle_and_blast())
  good = json.encode(drizzle_and_blast())
  heavy =
    effect_of([plain_emitter(0, rate: 1200, bursts: [plain_burst(60, 9), plain_burst(60, 9)])])
  drop_file(
    tab,
    "dropped.json",
    each("", good.first_bytes(90), good.replace(`"end":65`, `"end":60`), json.encode(heavy)),
  )
  expect tab.is_visible("dropped.json isn't an effect that this editor can open.")
  expect alive(tab) == ["120", "100"] and tab.is_disabled("Undo")
}

test "a clip that's beyond the end of a file's timeline is brought onto it" {
  tab = open_effect(drizzle_and_blast())
  drop_file(tab, "dropped.json", json.encode(effect_of([plain_emitter(0, start: 400, end: 450)])))
  expect (tab.value("Starts at"), tab.value("Ends at")) == ("130", "180")
}

test "a file that's too heavy once its clips are on the timeline is refused, and not called open" {
  // This clip is silent where it is. Its first keyframe stops it from moving, so it's trimmed onto
  // the last frame, where its rate is at its highest.
  var stray = plain_emitter(0, bursts: [plain_burst(60, 9), plain_burst(60, 9)])
  keys = [
    Key { frame: -600, rate: 1200 },
    Key { frame: 300, rate: 1200 },
    Key { frame: 301, rate: 0 },
  ]
  stray.clip = Clip { start: 400, end: 450, keys }

  tab = open_effect(drizzle_and_blast())
  drop_file(tab, "dropped.json", json.encode(effect_of([stray])))
  expect tab.count(css(".toast")) == 1
  expect tab.is_visible("dropped.json isn't an effect that this editor can open.")
  expect alive(tab) == ["120", "100"] and tab.is_disabled("Undo")
}

test "an effect with all the emitters, keyframes and bursts that fit can be opened" {
  set_time_limit(120s)
  fullest = effect_of(List.filled_by(8, id => {
    var emitter = plain_emitter(id, bursts: [plain_burst(2, 9), plain_burst(2, 9)])
    emitter.name = "✨".repeat(40)
    emitter.clip.keys = List.filled_by(32, frame => Key { frame, rate: 10 })
    emitter
  }))

  tab = open_effect(drizzle_and_blast())
  drop_file(tab, "dropped.json", json.pretty(json.encode(fullest)))
  expect saved_effect(tab) == fullest
}

test "opening a sample can be undone" {
  tab = open_effect(drizzle_and_blast())
  open_sample(tab, "Fireworks finale")
  expect tab.value("Effect name") == "Fireworks finale" and tab.count(css(".track")) == 4
  tab.click("Undo")
  expect saved_effect(tab) == drizzle_and_blast()
}

test "the export reports what each emitter lost, and holds only the survivors" {
  var effect = drizzle_and_blast()

  // Of the drizzle's 120 drops, 45 are crowded out and take their splashes. So are the splashes of
  // the one that dies on frame 64.
  effect.emitters[0].bursts = [plain_burst(2, 1)]
  tab = open_effect(effect)
  tab.click("Export")
  expect tab.texts(css("dialog td"))
    == ["Blast", "4", "0%", "100%", "100", "0", "0", "Drizzle", "1", "0%", "0%", "223", "47", "90"]
  expect tab.texts(css("#export-summary"))
    == ["It keeps 323 of 460 particles, and peaks at 100 alive where the original has 122."]

  tab.click("Download JSON")
  file = json.decode<Export>(tab.downloads()[0].body)
  expect (file.limit, file.frames, file.particles.size) == (100, 180, 323)
  expect file.particles.count(it => it.emitter == "Blast") == 100
  expect tab.downloads()[0].name == "Test.lighter.json"
  expect tab.downloads()[0].text() == lighter_file(Pair.of(effect))
}

test "a muted emitter is left out of the export, and of its report" {
  tab = open_effect(drizzle_and_blast())
  tab.click("Mute Blast")
  tab.click("Export")
  expect tab.texts(css("dialog td")) == ["Drizzle", "1", "0%", "100%", "120", "0", "0"]
  tab.click("Download JSON")
  particles = json.decode<Export>(tab.downloads()[0].body).particles
  expect particles.size == 120 and particles.all(it => it.emitter == "Drizzle")
}

test "an effect with no name is downloaded as Sparkle, and listed as Unnamed" {
  tab = open_paused()
  enter(tab, "Effect name", "")
  for button in ["Save", "Export", "Download JSON", "Close"] { tab.click(button) }
  expect tab.downloads().map(it => it.name) == ["Sparkle.effect.json", "Sparkle.lighter.json"]
  open_sample(tab, "Blank effect")
  expect shelf_entries(tab)[0].starts_with("Back to “Unnamed” Mar 1, 2027, ")
}

test "a download's name leaves out the spaces around the effect's" {
  tab = open_paused()
  enter(tab, "Effect name", "  Big win ")
  tab.click("Save")
  expect tab.downloads()[0].name == "Big win.effect.json"
}

test "an exported file is refused, and so is a good effect's that's over a million bytes" {
  set_time_limit(120s)
  tab = open_paused()
  for button in ["Export", "Download JSON", "Close"] { tab.click(button) }
  exported = tab.downloads()[0]
  padded = json.encode(drizzle_and_blast()) + " ".repeat(1_000_000)
  for (name, text) in [(exported.name, exported.text()), ("padded.json", padded)] {
    drop_file(tab, name, text)
    expect tab.is_visible("{name} isn't an effect that this editor can open.")
    expect tab.value("Effect name") == "Level cleared" and tab.is_disabled("Undo")
  }
}
