// What can be seen, and where, in a real browser.
import test_tabs { BrowserTab, css, role }
import ./guest { blueprint_of }
import ./helpers { crowded }
import ./player { Screen, copied_link, is_in_sight, link_to, open_studio, play_layout }
import ./puzzle { answer_layout }

with test_tabs

// A test can't read an outline, so the lack of a frame is checked by the picture.
test "keys work straight after Play, and Tab never stops on the panel, which has no ring" {
  set_time_limit(120s)
  tab = open_studio()
  play_layout(tab, "Aunt Harriet", answer_layout(:ada))
  tab.press("h")
  tab.screenshot("no-frame")
  expect tab.texts(css(".hinted")) == ["vase"]
  tab.press("tab")
  expect tab.is_focused(role(:button, "vase"))
  tab.screenshot("tabbed")
  tab.press("shift+tab")
  expect tab.is_focused("How to play")
  tab.press("tab")
  expect tab.is_focused(role(:button, "vase"))
}

const phone = Screen { width: 360, height: 740 }
const narrow_phone = Screen { width: 320, height: 740 }

fn expect_to_fit(tab: BrowserTab, screen: Screen, name: Str) {
  for target in [css(".guest-name", text: name), css("#stage")] {
    expect is_in_sight(tab.bounding_box(target), screen)
  }

  (hint, put) = (tab.bounding_box("Hint"), tab.bounding_box("Put it there"))
  expect put.y == hint.y and 0.0 <= put.x - (hint.x + hint.width) <= 10.0
  expect not tab.overflows_horizontally(css("html, .report, .hints"))
}

test "a link opens on a phone with its name and the whole table in sight" {
  set_time_limit(120s)
  tab = open_studio()
  play_layout(tab, "Aunt Harriet", answer_layout(:ada))
  expect not tab.is_visible(css(".guest-name"))
  friend = open_studio(at: copied_link(tab, "Aunt Harriet"), browser: "friend", screen: phone)
  friend.screenshot("link-360")
  expect_to_fit(friend, phone, "Aunt Harriet")
  expect is_in_sight(friend.bounding_box("Put it there"), phone)
  friend.resize(narrow_phone.width, narrow_phone.height)
  friend.screenshot("link-320")
  expect_to_fit(friend, narrow_phone, "Aunt Harriet")
}

test "so does one with the longest name and the fullest shelf" {
  set_time_limit(120s)
  name = each("李", "W").repeat(40)
  friend = open_studio(at: link_to(name, blueprint_of(crowded(:ada, 3))), screen: narrow_phone)
  friend.screenshot("longest")
  expect_to_fit(friend, narrow_phone, name)
}
