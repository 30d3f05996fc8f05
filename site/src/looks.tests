// What can be seen, and where, in a real browser.
import test_tabs { css, role }
import ./player { open_studio, play_layout }
import ./puzzle { solved_layout }

with test_tabs

// A test can't read an outline, so the lack of a frame is checked by the picture.
test "keys work straight after Play, and Tab never stops on the panel, which has no ring" {
  set_time_limit(120s)
  tab = open_studio()
  play_layout(tab, "Aunt Harriet", solved_layout(:ada))
  tab.press("h")
  tab.screenshot("no-frame")
  expect tab.texts(css(".hinted")) == ["vase"]
  tab.press("tab")
  expect tab.is_focused(role(:button, "vase"))
  tab.screenshot("tabbed")
  tab.press("shift+tab")
  expect tab.is_focused("How to play")
  tab.press("tab")
  expect tab.is_focused(role(:button, "vase"))
}
