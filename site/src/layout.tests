import test_tabs { css }
import ./page_helpers { drizzle_and_blast, open_effect, open_paused, saved_effect }

with test_tabs

test "the page fits a phone, a tablet and a small laptop, with both versions in sight" {
  (width, height) = each((390, 800), (820, 1100), (1024, 640))
  tab = open_paused()
  tab.resize(width, height)
  expect not tab.overflows_horizontally(css("html"))
  for box in tab.bounding_boxes(css("canvas")) {
    expect box.width > 160.0
      and box.x + box.width <= F64(width)
      and box.y + box.height <= F64(height)
  }
}

test "the divider gives the timeline's room to the phones" {
  tab = open_paused()
  before = tab.bounding_box(css(".stage")).height
  tab.press_in("Timeline height", "down")
  expect tab.bounding_box(css(".stage")).height.is_near(before + 16.0, 1.0)
}

test "a touch that the browser takes over leaves the clip where it was" {
  tab = open_effect(drizzle_and_blast())
  tab.finger_down("Drizzle clip", 100.0, 15.0)
  tab.finger_move("Drizzle clip", 160.0, 15.0)
  expect tab.value("Starts at") != "0"
  tab.cancel_touch()
  expect tab.value("Starts at") == "0" and saved_effect(tab) == drizzle_and_blast()
}

test "random clicks and typing break nothing" {
  set_time_limit(300s)
  tab = open_effect(drizzle_and_blast())
  tab.set_frame_rate(2)
  tab.run_random_steps(120)
  expect tab.texts(css("#lighter .badge")) == ["Within the limit"]
}

test "a clip on the first frame has its trim handle clear of the track names" {
  tab = open_effect(drizzle_and_blast())
  tab.resize(each(390, 1280), 800)
  (head, handle) = (tab.bounding_box(css("#track-0 .head")), tab.bounding_box("Start of Drizzle"))
  expect handle.x >= head.x + head.width and handle.width >= 14.0
  expect tab.bounding_box("Drizzle clip").x == tab.bounding_box(css("#graph")).x
}
