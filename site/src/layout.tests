import test_tabs { css }
import ./page_helpers { drizzle_and_blast, open_effect, open_paused }

with test_tabs

test "the page fits a phone, a tablet and a small laptop, with both versions in sight" {
  (width, height) = each((390, 800), (820, 1100), (1024, 640))
  tab = open_paused()
  tab.resize(width, height)
  expect not tab.overflows_horizontally(css("html"))
  for box in tab.bounding_boxes(css("canvas")) {
    expect box.width > 160.0
      and box.x + box.width <= F64(width)
      and box.y + box.height <= F64(height)
  }
}

test "the divider gives the timeline's room to the phones" {
  tab = open_paused()
  before = tab.bounding_box(css(".stage")).height
  tab.press_in("Timeline height", "down")
  expect tab.bounding_box(css(".stage")).height.is_near(before + 16.0, 1.0)
}

test "a clip on the first frame has its trim handle clear of the track names" {
  tab = open_effect(drizzle_and_blast())
  tab.resize(each(390, 1280), 800)
  (head, handle) = (tab.bounding_box(css("#track-0 .head")), tab.bounding_box("Start of Drizzle"))
  expect handle.x >= head.x + head.width and handle.width >= 14.0
  expect tab.bounding_box("Drizzle clip").x == tab.bounding_box(css("#graph")).x
}
