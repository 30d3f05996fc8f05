// Helpers for page tests. Places on the table are in cells.
import test_tabs { BrowserTab, TestColor, css, open_blank_tab, wait }

pub fn open_studio() -> BrowserTab {
  tab = open_blank_tab()
  tab.set_frame_rate(10)
  tab.visit("/")
  wait(200ms)
  tab
}

fn cell_size(tab: BrowserTab) -> F64 { tab.bounding_box(css("#stage")).width / 300.0 }

pub fn color_on(tab: BrowserTab, canvas: Str, x: F64, y: F64) -> TestColor {
  wait(200ms)
  tab.color_at(css(canvas), x * cell_size(tab), y * cell_size(tab))
}

pub fn verdict(tab: BrowserTab) -> Text { tab.texts(css(".verdict")).join("") }
