// Steps that the page tests share.
import test_tabs { BrowserTab, TestColor, becomes_true, css, open_blank_tab }

pub fn visit() -> BrowserTab {
  tab = open_blank_tab()
  tab.resize(1440, 900)
  tab.visit("/")
  tab.set_frame_rate(4)
  tab
}

pub fn caption(tab: BrowserTab) -> Text { tab.texts(css(".caption")).join("") }

pub fn rates(tab: BrowserTab) -> List<Text> { tab.texts(css(".rate")) }

// Plays on until the caption has these words in it, and pauses there.
pub fn watch_until(tab: BrowserTab, words: Str) {
  tab.click("5x")
  expect becomes_true(90s, () => caption(tab).contains(words))
  tab.click("Pause")
}

// The color of the village's canvas, at a point of the plan.
pub fn ink_at(tab: BrowserTab, x: F64, y: F64) -> TestColor {
  scale = tab.bounding_box(css("#village")).width / 1200.0
  tab.color_at(css("#village"), x * scale, y * scale)
}
