// What can be seen, and where, in a real browser.
import test_tabs { BrowserTab, css, open_blank_tab, role, wait }
import ./guest { face_in }
import ./helpers { crowded }
import ./link { forged }
import ./player { copied_link, open_studio, play_layout }
import ./puzzle { solved_layout }

with test_tabs

// A test can't read an outline, so the lack of a frame is checked by the picture.
test "keys work straight after Play, and Tab never stops on the panel, which has no ring" {
  set_time_limit(120s)
  tab = open_studio()
  play_layout(tab, "Aunt Harriet", solved_layout(:ada))
  tab.press("h")
  tab.screenshot("no-frame")
  expect tab.texts(css(".hinted")) == ["vase"]
  tab.press("tab")
  expect tab.is_focused(role(:button, "vase"))
  tab.screenshot("tabbed")
  tab.press("shift+tab")
  expect tab.is_focused("How to play")
  tab.press("tab")
  expect tab.is_focused(role(:button, "vase"))
}

const phone_height = 740

fn open_on_phone(link: Str, width: Int) -> BrowserTab {
  tab = open_blank_tab(browser: "friend")
  tab.set_frame_rate(10)
  tab.resize(width, phone_height)
  tab.visit(link)
  wait(200ms)
  tab
}

fn is_on_screen(tab: BrowserTab, target: Str) -> Bool {
  box = tab.bounding_box(target)
  box.height > 0.0 and 0.0 <= box.y <= F64(phone_height) - box.height
}

fn expect_to_fit(tab: BrowserTab, name: Str) {
  expect is_on_screen(tab, css(".guest-name", text: name)) and is_on_screen(tab, css("#stage"))
  (hint, put) = (tab.bounding_box("Hint"), tab.bounding_box("Put it there"))
  expect put.y == hint.y and 0.0 <= put.x - (hint.x + hint.width) <= 10.0
  expect not tab.overflows_horizontally(css("html, .report, .hints"))
}

test "a link opens on a phone with its name and the whole table in sight" {
  set_time_limit(120s)
  tab = open_studio()
  play_layout(tab, "Aunt Harriet", solved_layout(:ada))
  expect not tab.is_visible(css(".guest-name"))
  friend = open_on_phone(copied_link(tab, "Aunt Harriet"), 360)
  friend.screenshot("link-360")
  expect_to_fit(friend, "Aunt Harriet")
  expect is_on_screen(friend, "Put it there")
  friend.resize(320, phone_height)
  friend.screenshot("link-320")
  expect_to_fit(friend, "Aunt Harriet")
}

test "so does one with the longest name and the fullest shelf" {
  set_time_limit(120s)
  name = each("李", "W").repeat(40)
  friend = open_on_phone("/#{forged(name, face_in(crowded(:ada, 3)))}", 320)
  friend.screenshot("longest")
  expect_to_fit(friend, name)
}
