// Helpers for the page tests.
import test_tabs { BrowserTab, css, open_tab }

pub fn open_paused() -> BrowserTab {
  tab = open_tab("/")
  tab.click("Busiest frame")
  tab
}

pub fn enter(tab: BrowserTab, field: Str, text: Str) {
  tab.type(field, text)
  tab.press("enter")
}

// The numbers alive on the two phones.
pub fn alive(tab: BrowserTab) -> List<Text> { tab.texts(css(".alive strong")) }
