import test_tabs { BrowserTab, TestColor, becomes_true, css, wait }
import ./page_helpers { alive, colors, enter, open_effect, open_paused, saved_effect }
import ./rules/effect { Effect, Emitter, Importance, Source }
import ./rules/helpers { effect_of, plain_emitter, rocket_and_coins }

with test_tabs

// One large square of confetti, which drifts to the right at a pixel a frame.
fn drifter(id: Int, x: Int, importance: Importance) -> Emitter {
  var emitter = plain_emitter(id, end: 1, life: 120, importance: importance)
  emitter.source = Source { x, y: 100, direction: 90, spread: 0 }
  emitter.spray.shape = :confetti
  emitter.spray.size = 40
  emitter
}

fn two_drifters() -> Effect {
  Effect { ..effect_of([drifter(0, 100, 1), drifter(1, 400, 2)]), limit: 1 }
}

fn is_painted(tab: BrowserTab, phone: Str, x: F64, y: F64) -> Bool {
  colors(tab, phone, [(x, y)])[0].a > 0
}

test "the survivor is painted in the same place on both phones, and leaves no trail" {
  set_time_limit(120s)
  tab = open_effect(two_drifters())
  enter(tab, "Frame", "60")
  expect [100.0, 160.0, 400.0, 460.0].map(x => is_painted(tab, "original", x, 100.0))
    == [false, true, false, true]
  expect [100.0, 160.0, 400.0, 460.0].map(x => is_painted(tab, "lighter", x, 100.0))
    == [false, false, false, true]

  // This row crosses both of the survivor's edges, so it would show a difference of one frame.
  row = List.filled_by(60, step => (F64(430 + step), 100.0))
  expect colors(tab, "lighter", row) == colors(tab, "original", row)
}

// A row of pixels that the survivor drifts along, on each phone.
fn survivor_rows(tab: BrowserTab) -> List<TestColor> {
  row = List.filled_by(30, step => (F64(432 + 2 * step), 108.0))
  colors(tab, "original", row) + colors(tab, "lighter", row)
}

test "a frame that's passed while playing or scrubbing looks as it does when it's jumped to" {
  set_time_limit(120s)
  tab = open_effect(two_drifters())
  match each("Play", "Play backward", "scrub") {
    "scrub" => {
      scrubber = css("#scrubber")
      width = tab.bounding_box(scrubber).width
      tab.point_at(scrubber, width * 100.0 / 180.0, 10.0)
      tab.pointer_down()
      tab.point_at(scrubber, width * 60.0 / 180.0, 10.0)
    }
    button => {
      enter(tab, "Frame", if button == "Play" { "54" } else { "66" })
      tab.click(button)
      wait(100ms)
    }
  }

  // The page's clock stands still while the test looks, so this is the picture in mid-play.
  (frame, passing) = (tab.value("Frame"), survivor_rows(tab))
  expect passing.any(color => color.a > 0)

  tab.reload()
  enter(tab, "Frame", frame)
  expect survivor_rows(tab) == passing
}

test "an edit or an undo repaints a paused frame, even if as many particles are alive" {
  tab = open_effect(two_drifters())
  enter(tab, "Frame", "60")
  tab.click("Importance 3")
  expect alive(tab) == ["2", "1"]
  expect [160.0, 460.0].map(x => is_painted(tab, "lighter", x, 100.0)) == [true, false]
  tab.click("Undo")
  expect [160.0, 460.0].map(x => is_painted(tab, "lighter", x, 100.0)) == [false, true]
}

test "a removed particle can be outlined, and still isn't counted" {
  tab = open_effect(two_drifters())
  enter(tab, "Frame", "60")
  tab.click("Show removed")
  expect List.filled_by(14, step => is_painted(tab, "lighter", 170.0 + F64(step), 100.0)).has(true)
  expect not is_painted(tab, "lighter", 160.0, 100.0) and alive(tab) == ["2", "1"]
}

test "a dud that's left out can be outlined" {
  var effect = rocket_and_coins(true)
  effect.emitters[0].source = drifter(0, 100, 3).source
  effect.emitters[0].spray.size = 40
  tab = open_effect(effect)
  enter(tab, "Frame", "10")
  edge = List.filled_by(24, step => 110.0 + F64(step))
  expect not edge.any(x => is_painted(tab, "lighter", x, 100.0))
  tab.click("Show removed")
  expect edge.any(x => is_painted(tab, "lighter", x, 100.0)) and alive(tab) == ["1", "0"]
}

test "dragging the pin moves the source, which stops at the screen's edge" {
  tab = open_effect(two_drifters())
  pin = "Source of Emitter 0"
  screen = tab.bounding_box(css("#original canvas"))
  tab.point_at(pin, 9.0, 9.0)
  tab.pointer_down()
  tab.point_at(pin, 9.0 + screen.width / 4.0, 9.0 - screen.height / 2.0)
  tab.pointer_up()
  source = saved_effect(tab).emitters[0].source
  expect (source.x, source.y) == (260, 0)
}

test "the source's outline shows while its tab is open, or the pointer is over its phone" {
  tab = open_paused()
  outline = css(".source-mark rect")
  tab.click("Select Twinkles")
  tab.click("Source")
  expect becomes_true(1s, () => tab.is_visible(outline))
  tab.click("Timing")
  expect becomes_true(1s, () => not tab.is_visible(outline))
  expect tab.is_visible("Source of Twinkles")
  tab.point_at(css("#original .screen"), 20.0, 20.0)
  expect becomes_true(1s, () => tab.is_visible(outline))
}
