import test_tabs { BrowserTab, css }
import ./page_helpers { alive, drizzle_and_blast, enter, open_effect, place_in }
import ./rules/helpers { effect_of }

with test_tabs

// The heights at which a line or a band's edges cross this frame.
fn heights(tab: BrowserTab, selector: Str, frame: Int) -> List<Text> {
  points = tab.attribute(css(selector), "points") else ""
  points.split(' ').list().filter_map(point => point.strip_prefix("{frame},")).map(y => "{y}")
}

test "the figures give both peaks, the crowded frames and the share that's kept" {
  tab = open_effect(drizzle_and_blast())

  // Frames 64 to 89 are crowded, and the 45 drizzle particles born on frames 45 to 89 can't fit.
  expect tab.texts(css(".figures dd")) == ["120", "100", "26", "79%"]
  expect tab.attribute(css("rect.crowded"), "x") == "64"
  expect tab.attribute(css("rect.crowded"), "width") == "26"

  enter(tab, "Particle limit", "120")
  expect tab.texts(css(".figures dd")) == ["120", "120", "0", "100%"]
  expect tab.count(css("rect.crowded")) == 0
}

test "the verdict names the thinned emitters, from the least important" {
  tab = open_effect(drizzle_and_blast())
  expect tab.texts(css("#verdict strong")) == ["Thinned to fit: Drizzle."]
  tab.click("Importance 5")
  enter(tab, "Particle limit", "10")
  expect tab.texts(css("#verdict strong")) == ["Thinned to fit: Blast and Drizzle."]
  enter(tab, "Particle limit", "120")
  expect tab.texts(css("#verdict")) == ["Every frame fits the limit, so nothing is removed."]
}

test "the graph stacks the drizzle on the more important blast, in both versions" {
  tab = open_effect(drizzle_and_blast())
  expect heights(tab, "#graph polyline", 9) == ["10"]
  expect heights(tab, "#graph polyline", 70) == ["120"]
  expect heights(tab, "g.original polygon:first-child", 70) == ["100", "0"]
  expect heights(tab, "g.original polygon:last-child", 70) == ["120", "100"]
  expect heights(tab, "g.lighter polygon:last-child", 70) == ["100", "100"]
  expect heights(tab, "g.lighter polygon:last-child", 30) == ["20", "0"]
}

test "the playhead, the limit and both versions' dots are where the counts say" {
  tab = open_effect(drizzle_and_blast())
  graph = css("#graph")
  expect tab.attribute(css("#graph svg"), "viewBox") == "0 0 180 138"
  expect place_in(tab, graph, css(".playhead"), 180, 138).0 == 64.0
  expect place_in(tab, graph, css(".dot:nth-last-child(2)"), 180, 138) == (64.0, 120.0)
  expect place_in(tab, graph, css(".dot:last-child"), 180, 138) == (64.0, 100.0)

  // The line has a thickness, which is about one particle's worth.
  expect place_in(tab, graph, css(".limit-line"), 180, 138).1.is_near(100.0, 1.0)
}

test "dragging on the graph scrubs both ways, and stops at the ends" {
  tab = open_effect(drizzle_and_blast())
  scrubber = css("#scrubber")
  width = tab.bounding_box(scrubber).width
  tab.point_at(scrubber, width * 70.0 / 180.0, 10.0)
  tab.pointer_down()
  expect tab.value("Frame") == "70" and alive(tab) == ["120", "100"]
  tab.point_at(scrubber, width * 9.0 / 180.0, 60.0)
  expect tab.value("Frame") == "9" and alive(tab) == ["10", "10"]
  tab.point_at(scrubber, -50.0, 60.0)
  tab.pointer_up()
  tab.point_at(scrubber, width / 2.0, 60.0)
  expect tab.value("Frame") == "0"
}

test "an effect with no emitters has an empty graph" {
  tab = open_effect(effect_of([]))
  expect tab.texts(css(".figures dd")) == ["0", "0", "0", "100%"]
  expect tab.count(css("#graph polygon")) == 0
}
