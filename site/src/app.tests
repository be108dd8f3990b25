import test_tabs { css, open_tab }

with test_tabs

test "the page opens on a moment that's too busy, beside a version that fits" {
  tab = open_tab("/")
  expect tab.has_text(css("#original .badge"), "over the limit")
  expect tab.texts(css("#lighter .badge")) == ["Within the limit"]
}
