// From pressing an arrow key to letting it go is one step to undo.
import test_tabs { BrowserTab, open_tab, wait }
import ./page_helpers { drizzle_and_blast, hold_key, open_effect, open_paused, saved_effect }
import ./rules/effect { Effect }
import ./rules/helpers { plain_burst }

with test_tabs

test "holding Up on a keyframe is one step" {
  tab = open_effect(drizzle_and_blast())
  hold_key(tab, "Keyframe 1 of Drizzle", "up", 30)
  expect tab.is_visible("90/s")
  tab.key_up("up")
  tab.click("Undo")
  expect tab.value("Rate of keyframe 1") == "60"
  tab.click("Redo")
  expect tab.value("Rate of keyframe 1") == "90"
}

test "holding Right on the limit's slider is one step" {
  tab = open_effect(drizzle_and_blast())
  hold_key(tab, "Particle limit slider", "right", 30)
  expect tab.value("Particle limit") == "130"
  tab.key_up("right")
  tab.click("Undo")
  expect tab.value("Particle limit") == "100"
}

test "holding Page Down on the limit's slider is one step" {
  tab = open_paused()
  hold_key(tab, "Particle limit slider", "pagedown", 3)
  tab.key_up("pagedown")
  expect tab.value("Particle limit") == "260"
  tab.click("Undo")
  expect tab.value("Particle limit") == "500" and tab.is_disabled("Undo")
}

test "two presses are two steps" {
  tab = open_effect(drizzle_and_blast())
  for _ in 0..2 { tab.press_in("Keyframe 1 of Drizzle", "up") }
  tab.click("Undo")
  expect tab.value("Rate of keyframe 1") == "61"
}

fn with_a_burst() -> Effect {
  var effect = drizzle_and_blast()
  effect.emitters[0].bursts = [plain_burst(2, 1)]
  effect
}

// What a control shows, whether it's one of the browser's or a handle.
fn reading(tab: BrowserTab, control: Str) -> Text {
  tab.attribute(control, "aria-valuetext")
    else tab.attribute(control, "aria-valuenow")
    else tab.value(control)
}

test "on every kind of control, the page follows each repeat, and each hold is one step" {
  set_time_limit(120s)
  (topic, control, key) = each(
    ("Timing", "Drizzle clip", "right"),
    ("Timing", "Start of Drizzle", "right"),
    ("Timing", "End of Drizzle", "left"),
    ("Timing", "Keyframe 1 of Drizzle", "right"),
    ("Timing", "Source of Drizzle", "down"),
    ("Timing", "Limit line", "down"),
    ("Timing", "Particle limit", "up"),
    ("Timing", "Ends at slider", "left"),
    ("Timing", "Rate of keyframe 1", "down"),
    ("Timing", "Frame of keyframe 1", "up"),
    ("Timing", "Keep at least", "up"),
    ("Timing", "Length", "down"),
    ("Source", "Across slider", "pageup"),
    ("Particle", "Least life", "left"),
    ("Particle", "Most speed", "right"),
    ("Particle", "Least life, in frames", "up"),
    ("Bursts", "Count", "up"),
  )

  tab = open_effect(with_a_burst())
  tab.click(topic)
  var saves: List<Effect> = [with_a_burst()]
  for _ in 0..2 {
    hold_key(tab, control, key, 1)
    before = reading(tab, control)
    tab.key_repeat(key)
    expect reading(tab, control) != before
    tab.key_up(key)
    expect not saves.has(saved_effect(tab))
    saves.push(saved_effect(tab))
  }

  for earlier in reverse saves[..2] {
    tab.click("Undo")
    expect saved_effect(tab) == earlier
  }

  expect tab.is_disabled("Undo")
}

test "a hold that's cut short is saved as far as it got" {
  set_time_limit(120s)
  var tab = open_effect(drizzle_and_blast())
  control = each("Limit line", "Particle limit slider", "Particle limit")
  hold_key(tab, control, "up", 5)
  way = each("tab", "click", "window", "hide", "reload", "close")
  match way {
    "tab" => tab.press("tab")
    "click" => tab.click("Emitter name")
    "window" => tab.fire_event(control, "blur")
    "hide" => tab.hide()
    "reload" => tab.reload()
    else => {
      tab.close()
      tab = open_tab("/")
    }
  }

  wait(10ms)
  expect saved_effect(tab).limit == 105
  if way is "reload" | "close" { return }
  tab.show()
  tab.click("Undo")
  expect saved_effect(tab).limit == 100 and tab.is_disabled("Undo")
}

test "a second arrow key begins a step of its own, and Shift doesn't" {
  tab = open_effect(drizzle_and_blast())
  hold_key(tab, "Limit line", "up", 5)
  tab.key_down("down")
  tab.key_up("up")
  tab.key_down("shift")
  tab.key_repeat("down")
  tab.key_up("shift")
  tab.key_repeat("down")
  tab.key_up("down")
  expect saved_effect(tab).limit == 93
  tab.click("Undo")
  expect saved_effect(tab).limit == 105
  tab.click("Undo")
  expect saved_effect(tab).limit == 100
}

test "a hold that reaches the most particles keeps the last value that fitted" {
  set_time_limit(120s)
  var effect = drizzle_and_blast()
  effect.emitters[0].clip.trim_end(6, 180)
  effect.emitters[0].bursts = [plain_burst(60, 1), plain_burst(60, 1)]
  tab = open_effect(effect)
  (control, key) = each(("End of Drizzle", "right"), ("Ends at slider", "right"), ("Ends at", "up"))
  hold_key(tab, control, key, 4)
  tab.key_up(key)
  expect saved_effect(tab).emitters[0].clip.end == 8 and tab.value("Ends at") == "8"
  tab.click("Undo")
  expect saved_effect(tab) == effect
}
