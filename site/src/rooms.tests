import test_tabs { css, role, wait }
import ./player { click_table, color_on, drag, on_shelf, open_free_mode, open_studio, verdict }
import ./puzzle { answer_layout }

with test_tabs

test "free mode has every kind of object and no score, and each mode keeps its own table" {
  tab = open_studio()
  tab.click("Free mode")
  expect tab.count(css(".objects button:not(.on-table)")) == 14 and tab.count(css(".likeness")) == 0
  tab.click(role(:button, "banana"))
  tab.click("Sitters")
  expect on_shelf(tab) == ["goblet", "teapot"]
  tab.reload()
  tab.click("Free mode")
  expect tab.is_visible("banana, on the table")
  tab.click("Start over")
  expect tab.count(css(".on-table")) == 0
}

test "in free mode the eye chooses the gap, by the pointer or the keys" {
  tab = open_free_mode(answer_layout(:ada))
  expect verdict(tab) == "The gap is closed."
  drag(tab, (175.0, 126.0), (275.0, 126.0))
  expect verdict(tab) == "The gap leaks to the outside."
  click_table(tab, 20.0, 20.0)
  for _ in 0..5 { tab.press("shift+left") }
  expect verdict(tab) == "The eye is under the goblet."

  // The hole in the scissors' handle is a gap too, and then the head isn't lit.
  drag(tab, (225.0, 126.0), (174.0, 218.0))
  tab.click("Reverse the colors")
  wait(2s)
  expect color_on(tab, "#marks", 171.0, 224.0).r > 220
  expect color_on(tab, "#marks", 140.0, 100.0).r < 200
}

test "a sitter's eye can't be moved" {
  tab = open_studio()
  drag(tab, (175.0, 126.0), (96.0, 200.0))
  tab.press("shift+left")
  expect tab.is_disabled("Undo") and verdict(tab) == "The gap leaks to the outside."
}

test "new objects replace those on the shelf, and leave the table alone" {
  tab = open_free_mode(answer_layout(:ada))
  tab.click("New objects")
  expect tab.count(css(".on-table")) == 6 and tab.count(css(".objects button")) == 14
  expect verdict(tab) == "The gap is closed."
  tab.click("Undo")
  expect tab.count(css(".objects button")) == 6
}

test "choosing a tab by the arrow keys doesn't nudge the eye" {
  tab = open_studio()
  tab.press_in(role(:tab, "Sitters"), "right")
  expect tab.is_visible("Whoever turns up") and tab.is_disabled("Undo")
}
