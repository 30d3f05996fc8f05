import json
import test_tabs { BrowserTab, css, role, wait }
import ./helpers { crowded }
import ./piece { Pose }
import ./player {
  click_table, drag, drag_from_shelf, finish_ada, is_covered, likeness_shown, on_shelf,
  open_free_mode, open_sitter, open_studio, point, saved_table, stored_in, verdict,
}
import ./progress { Progress }
import ./puzzle { answer_layout }

with test_tabs

fn press_times(tab: BrowserTab, key: Str, times: Int) {
  for _ in 0..times { tab.press(key) }
}

test "keys alone pick an object, bring it near enough to click into place, and put it back" {
  tab = open_studio()
  finish_ada(tab)
  drag(tab, (217.0, 153.0), (262.0, 153.0))
  tab.press("escape")
  tab.press_in(role(:button, "goblet, on the table"), "enter")
  press_times(tab, "shift+left", 3)
  expect verdict(tab) != "The gap is closed."
  tab.press("shift+left")
  expect verdict(tab) == "The gap is closed."
  tab.press("delete")
  expect on_shelf(tab) == ["goblet"]
}

test "a nudge opens a crack, without the object clicking straight back" {
  tab = open_studio()
  finish_ada(tab)
  click_table(tab, 217.0, 120.0)
  expect verdict(tab) == "The gap is closed."
  press_times(tab, "right", 4)
  expect verdict(tab).starts_with("The gap leaks between the goblet and the ")

  // The four nudges are one step.
  wait(1s)
  tab.press("ctrl+z")
  expect verdict(tab) == "The gap is closed."
}

test "a key that's held goes on nudging" {
  tab = open_studio()
  drag_from_shelf(tab, "goblet", 240.0, 160.0)
  expect not is_covered(tab, 240.0, 100.0)
  tab.key_down("up")
  for _ in 0..9 { tab.key_repeat("up") }
  tab.key_up("up")
  expect is_covered(tab, 240.0, 100.0)
}

test "the buttons and the wheel turn the selected object clockwise and back" {
  tab = open_studio()
  expect tab.is_disabled("Turn right")
  drag_from_shelf(tab, "goblet", 250.0, 200.0)
  tab.click("Turn right")
  expect is_covered(tab, 275.0, 152.0) and not is_covered(tab, 225.0, 152.0)
  tab.click("Turn left")
  tab.click("Turn left")
  expect is_covered(tab, 225.0, 152.0) and not is_covered(tab, 275.0, 152.0)

  // The wheel turns over the middle of the table.
  drag(tab, (250.0, 200.0), (150.0, 150.0))
  expect not is_covered(tab, 175.0, 102.0)
  for _ in 0..2 { tab.scroll_by(css("#stage"), 0.0, 300.0) }
  expect is_covered(tab, 175.0, 102.0)
}

test "putting back, starting over, undoing and redoing" {
  tab = open_studio()
  expect tab.is_disabled("Undo") and tab.is_disabled("Redo")
  click_table(tab, 96.0, 200.0)
  tab.click("Put back")
  expect on_shelf(tab) == ["vase", "goblet", "teapot"]
  tab.click("Start over")
  expect on_shelf(tab) == ["goblet", "teapot"]
  tab.click("Undo")
  expect on_shelf(tab) == ["vase", "goblet", "teapot"]
  tab.click("Undo")
  expect on_shelf(tab) == ["goblet", "teapot"] and tab.is_disabled("Undo")
  tab.click("Redo")
  expect on_shelf(tab) == ["vase", "goblet", "teapot"]
}

// This doesn't wait, since that would end a run of nudges.
fn vase_place(tab: BrowserTab) -> (Int, Int)? {
  progress = json.decode<Progress>(stored_in(tab)["progress"])
  pose = try progress.layout_for(:ada).entries[0].pose
  (pose.x, pose.y)
}

test "a pause ends a run of nudges, and a new step leaves nothing to redo" {
  tab = open_studio()
  tab.click(role(:button, "vase, on the table"))
  press_times(tab, "left", 2)
  wait(1s)
  press_times(tab, "left", 3)
  expect vase_place(tab) == (91, 184)
  tab.click("Undo")
  expect vase_place(tab) == (94, 184) and tab.is_enabled("Redo")
  tab.press("backspace")
  expect vase_place(tab) is none and tab.is_disabled("Redo")
  tab.click("Undo")
  expect vase_place(tab) == (94, 184)
  tab.click("Undo")
  expect vase_place(tab) == (96, 184) and tab.is_disabled("Undo")
}

test "turns that there's no room for get just one notice, and are no step to undo" {
  before = crowded(:ada, 3)
  tab = open_free_mode(before)
  tab.click(role(:button, "vase, on the table"))
  press_times(tab, "shift+e", 3)
  expect tab.count(css(".toast")) == 1 and tab.is_visible("There's no room to turn it here.")
  expect saved_table(tab, none) == before and tab.is_disabled("Undo")
}

test "Escape or Undo in the middle of a drag takes back just that drag" {
  tab = open_studio()
  drag_from_shelf(tab, "goblet", 240.0, 160.0)
  point(tab, 96.0, 200.0)
  tab.pointer_down()
  point(tab, 45.0, 200.0)
  tab.press(each("escape", "ctrl+z"))
  point(tab, 40.0, 200.0)
  tab.pointer_up()
  expect is_covered(tab, 96.0, 208.0) and not is_covered(tab, 42.0, 208.0)
  expect on_shelf(tab) == ["teapot"]
}

test "pushing together closes a crack, as a step that can be undone" {
  tab = open_studio()
  finish_ada(tab)
  expect tab.is_disabled("Push together")
  click_table(tab, 217.0, 120.0)
  press_times(tab, "right", 6)
  tab.click("Push together")
  expect verdict(tab) == "The gap is closed."
  tab.click("Undo")
  expect verdict(tab).starts_with("The gap leaks between the goblet and the ")
}

test "pushing together says when a leak is too wide, and moves nothing" {
  tab = open_studio()
  tab.click("Push together")
  expect tab.has_text(css(".toast"), "The leak is too wide to push shut.")
  expect tab.is_disabled("Undo")
}

test "the arrows still work after reading about them in the help" {
  tab = open_studio()
  tab.press_in(role(:button, "vase, on the table"), "enter")
  tab.press("shift+left")
  tab.press_in("How to play", "enter")
  tab.press("escape")
  expect tab.is_focused("How to play")
  tab.press("shift+left")
  expect saved_table(tab, :ada).entries[0].pose?.x == 76
}

test "an arrow nudges the chosen object wherever the focus is, except on the tabs" {
  set_time_limit(120s)
  tab = open_studio()
  tab.click(role(:button, "vase, on the table"))
  tab.press("left")
  var x = 95
  for _ in 0..30 {
    tab.press("tab")
    if tab.is_focused(role(:tab, "Sitters")) { continue }
    tab.press("left")
    x -= 1
    expect saved_table(tab, :ada).entries[0].pose?.x == x
  }
}

test "pushing together shuts a crack beside the spares by moving just that object back" {
  set_time_limit(120s)
  tab = open_sitter(:undertaker, answer_layout(:undertaker))
  for name in ["shoe", "telephone"] { tab.click(role(:button, name)) }
  before = saved_table(tab, :undertaker)
  expect likeness_shown(tab) == 95
  expect before.entries.any(
    it => it.design.kind == :bottle and it.pose == Pose { x: 93, y: 174, angle: 359 }
  )
  tab.click(role(:button, "bottle, on the table"))
  tab.press("right")
  tab.click("Push together")
  expect saved_table(tab, :undertaker) == before and likeness_shown(tab) == 95
}

test "pushing together shuts a crack of one cell on a crowded table, as one step" {
  set_time_limit(120s)
  before = crowded(:ada, 2)
  pipe = before.entries.find_where(it => it.design.kind == :pipe) else panic("there's no pipe")
  expect before.entries[pipe].pose == Pose { x: 188, y: 69, angle: 50 }
  tab = open_free_mode(before)
  tab.click(role(:button, "pipe, on the table"))
  tab.press("up")
  tab.click("Push together")
  expect saved_table(tab, none) == before and verdict(tab) == "The gap is closed."
  tab.click("Undo")
  expect saved_table(tab, none).entries[pipe].pose == Pose { x: 188, y: 68, angle: 50 }
}
