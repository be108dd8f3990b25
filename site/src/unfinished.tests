// An edit that's been typed or slid into place counts, though it wasn't ended in the usual way.
import json
import test_tabs { css, open_tab, wait }
import ./page_helpers { drizzle_and_blast, drop_file, go_back_to, open_effect, saved_effect }
import ./rules/helpers { effect_of }

with test_tabs

test "a name that's just been typed is kept when a finger touches another clip" {
  tab = open_effect(drizzle_and_blast())
  tab.type("Emitter name", "Mist")
  tab.tap("Blast clip")
  expect tab.texts(css(".track strong")) == ["Mist", "Blast"]
}

test "a name that's just been typed outlasts a reload" {
  tab = open_effect(drizzle_and_blast())
  tab.type("Effect name", "Mine")
  tab.reload()
  expect tab.value("Effect name") == "Mine"
}

test "a slider whose touch is interrupted has saved what it shows" {
  tab = open_effect(drizzle_and_blast())
  tab.finger_down("Particle limit slider", 20.0, 8.0)
  tab.finger_move("Particle limit slider", 50.0, 8.0)
  tab.cancel_touch()
  expect tab.value("Particle limit") != "100"
  expect "{saved_effect(tab).limit}" == tab.value("Particle limit")
}

test "what's typed in a field goes where it was typed, however the field is left" {
  set_time_limit(120s)
  var wanted = drizzle_and_blast()
  field = each("Effect name", "Emitter name", "Particle limit", "Rate of keyframe 1")
  match field {
    "Effect name" => wanted.name = "33"
    "Emitter name" => wanted.emitters[0].name = "33"
    "Particle limit" => wanted.limit = 33
    else => wanted.emitters[0].clip.move_key(0, 0, 33)
  }

  var tab = open_effect(drizzle_and_blast())
  tab.type(field, "33")
  match each("click", "touch", "reload", "close", "drop") {
    "click" => tab.click("Blast clip")
    "touch" => tab.tap("Blast clip")
    "reload" => tab.reload()
    "close" => {
      tab.close()
      tab = open_tab("/")
    }
    else => {
      drop_file(tab, "empty.json", json.encode(effect_of([])))
      wait(10ms)
      expect saved_effect(tab) == effect_of([])
      go_back_to(tab, wanted.name)
    }
  }

  expect saved_effect(tab) == wanted
}

test "what a held slider shows is saved, however the hold ends" {
  set_time_limit(120s)
  var effect = drizzle_and_blast()
  effect.emitters[0].spray.life.low = 1
  tab = open_effect(effect)
  tab.click("Particle")
  slider = each("Particle limit slider", "Size slider", "Least life")
  before = tab.value(slider)
  tab.finger_down(slider, 8.0, 8.0)
  tab.finger_move(slider, 60.0, 8.0)
  shown = tab.value(slider)
  expect shown != before

  match each("lift", "interrupt", "reload") {
    "lift" => tab.finger_up()
    "interrupt" => tab.cancel_touch()
    else => tab.reload()
  }

  saved = saved_effect(tab)
  spray = saved.emitters[0].spray
  expect shown == match slider {
    "Particle limit slider" => "{saved.limit}"
    "Size slider" => "{spray.size}"
    else => "{spray.life.low}"
  }
}
