import random
import test_tabs { BrowserTab, css, role }
import ./helpers { cell }
import ./piece { Pose }
import ./player {
  click_table, color_on, drag, drag_from_shelf, finish_ada, is_covered, likeness_shown, on_shelf,
  open_free_mode, open_sitter, open_studio, point, save_finished, saved_progress, saved_table,
  verdict,
}
import ./puzzle { answer_layout }
import ./tabletop { Layout, Tabletop }
import ./verdict as verdicts

with test_tabs

test "two objects, dragged and turned into place, close Ada's gap" {
  tab = open_studio()
  finish_ada(tab)
  expect verdict(tab) == "The gap is closed."
  expect tab.texts(css(".likeness p")) == ["97% likeness"]
  expect tab.count(css(".earned")) == 3 and on_shelf(tab) == []
}

test "pulling an object away opens a leak beside it, and takes away the score" {
  tab = open_studio()
  finish_ada(tab)
  drag(tab, (217.0, 120.0), (231.0, 120.0))
  expect verdict(tab) == "The gap leaks between the goblet and the scissors."
  expect tab.count(css(".earned")) == 0
}

test "clicking an object on the shelf twice brings out only one" {
  tab = open_studio()
  tab.click(role(:button, "teapot"))
  expect is_covered(tab, 50.0, 262.0)
  tab.click(role(:button, "teapot, on the table"))
  drag(tab, (50.0, 262.0), (-40.0, 262.0))
  expect on_shelf(tab) == ["goblet", "teapot"] and not is_covered(tab, 50.0, 262.0)
}

test "an object that's carried out and back to the shelf stays on the shelf" {
  tab = open_studio()
  tab.hover(role(:button, "goblet"))
  tab.pointer_down()
  point(tab, 240.0, 150.0)
  expect on_shelf(tab) == ["teapot"]
  point(tab, -80.0, 80.0)
  tab.pointer_up()
  expect on_shelf(tab) == ["goblet", "teapot"]
}

test "an object that's dropped on another doesn't cover it" {
  tab = open_studio()
  before = color_on(tab, "#cloth", 96.0, 208.0)
  drag_from_shelf(tab, "teapot", 96.0, 208.0)
  expect on_shelf(tab) == ["goblet"] and color_on(tab, "#cloth", 96.0, 208.0) == before
}

test "the page says what's on the eye" {
  tab = open_studio()
  drag_from_shelf(tab, "goblet", 175.0, 155.0)
  expect verdict(tab) == "The eye is under the goblet."
}

test "a second finger doesn't take over a drag, and an interrupted drag is undone" {
  tab = open_studio()
  size = tab.bounding_box(css("#stage")).width / 300.0
  tab.finger_down(css("#stage"), 96.0 * size, 200.0 * size)
  tab.finger_move(css("#stage"), 45.0 * size, 200.0 * size)
  tab.finger_down(css("#stage"), 126.0 * size, 66.0 * size, finger: 2)
  tab.finger_move(css("#stage"), 126.0 * size, 20.0 * size, finger: 2)
  tab.finger_up(finger: 2)
  expect is_covered(tab, 45.0, 208.0) and not is_covered(tab, 96.0, 208.0)
  expect is_covered(tab, 126.0, 66.0)
  tab.cancel_touch()
  expect is_covered(tab, 96.0, 208.0) and not is_covered(tab, 45.0, 208.0)
}

test "in free mode nothing clicks into place, but an object that's let go by a leak clings" {
  tab = open_free_mode(answer_layout(:ada))
  point(tab, 217.0, 120.0)
  tab.pointer_down()
  point(tab, each(219.0, 221.0), 120.0)
  expect verdict(tab) == "The gap leaks between the goblet and the scissors."
  tab.pointer_up()
  expect verdict(tab) == "The gap is closed."
}

// Clinging here would put the goblet against the teapot, and leave 1,838 cells.
test "in free mode an object that's let go inside the head leaves the face as it was in the hand" {
  tab = open_studio()
  save_finished(tab, :pip)
  tab.click("Gallery")
  tab.click("Open Pip")
  drag_from_shelf(tab, "goblet", 160.0, 140.0)
  for _ in 0..2 {
    left = Tabletop.from_layout(saved_table(tab, none))
    expect left.pose_of(1) == Pose { x: 160, y: 140, angle: 0 }
    expect verdicts.judge(left.board, left.eye, none) is :enclosed(gap, _) and gap.size == 10_219
    expect verdict(tab) == "The gap is closed." and on_shelf(tab) == []
    tab.reload()
    tab.click("Free mode")
  }
}

// With the shoe out of its place, the teapot closes the gap only when it's out of its own.
fn hold_teapot_against_shoe() -> BrowserTab {
  tab = open_studio()
  tab.click(role(:button, "shoe, on the table"))
  tab.press("shift+right")
  finish_ada(tab)
  expect verdict(tab) == "The gap leaks between the shoe and the teapot."
  point(tab, 52.0, 125.0)
  tab.pointer_down()
  point(tab, 56.0, 125.0)
  expect verdict(tab) == "The gap is closed." and tab.texts(css(".likeness p")) == ["95% likeness"]
  tab
}

test "a gap that's closed in the hand stays closed, and its likeness is the best after a reload" {
  tab = hold_teapot_against_shoe()
  tab.pointer_up()
  for _ in 0..2 {
    expect verdict(tab) == "The gap is closed." and tab.count(css(".earned")) == 3
    expect tab.texts(css(".likeness p")) == ["95% likeness"] and tab.is_visible("Ada, best 95%")
    tab.reload()
  }
}

test "the drag that closed the gap is one step to undo and redo, and the best stays" {
  tab = hold_teapot_against_shoe()
  tab.pointer_up()
  tab.click("Undo")
  expect verdict(tab) == "The gap leaks between the shoe and the teapot."
  expect tab.is_visible("Your best is 95%.")
  tab.click("Redo")
  expect verdict(tab) == "The gap is closed." and likeness_shown(tab) == 95
}

test "Escape takes back a drag that has closed the gap, and no score is kept" {
  tab = hold_teapot_against_shoe()
  tab.press("escape")
  tab.pointer_up()
  expect verdict(tab) == "The gap leaks between the shoe and the teapot."
  expect tab.is_visible("Close the gap to score.") and saved_progress(tab).best_for(:ada) is none
}

test "an object clicks into place from a poorer likeness, or from a leak" {
  (x, held) = each((213.0, some(94)), (223.0, none))
  tab = open_studio()
  finish_ada(tab)
  point(tab, 217.0, 120.0)
  tab.pointer_down()
  point(tab, x, 120.0)
  expect likeness_shown(tab) == held
  tab.pointer_up()
  expect likeness_shown(tab) == 97
}

// Clinging here would wall off part of the head, and leave 42%.
test "an object doesn't cling where that would lower the likeness" {
  tab = open_sitter(:pip, answer_layout(:pip))
  drag_from_shelf(tab, "goblet", 149.0, 131.0)
  expect likeness_shown(tab) == 66
}

test "in free mode an object doesn't cling where that would cover the eye" {
  tab = open_free_mode(answer_layout(:queen))
  drag_from_shelf(tab, "cup", 149.0, 116.0)
  expect tab.is_visible("cup, on the table") and verdict(tab) == "The gap is closed."
}

// Pushing would draw the goblet toward the objects around it.
test "pushing in the middle of a drag takes the drag back, and leaves a closed ring alone" {
  tab = open_sitter(:pip, answer_layout(:pip))
  drag_from_shelf(tab, "goblet", 149.0, 131.0)
  before = saved_progress(tab)
  boot = before.layout_for(:pip).entries.first_where(it => it.design.kind == :boot)?.pose
    else panic("there's no boot")

  point(tab, F64(boot.x), F64(boot.y))
  tab.pointer_down()
  point(tab, -40.0, 150.0)
  expect tab.is_enabled("Push together")
  tab.press("p")
  tab.pointer_up()
  expect likeness_shown(tab) == 66 and saved_progress(tab) == before
}

test "an object stays on the shelf if its drag is given up before it reaches the table" {
  tab = open_studio()
  tab.hover(role(:button, "goblet"))
  tab.pointer_down()
  tab.press("escape")
  point(tab, 150.0, 130.0)
  tab.pointer_up()
  expect on_shelf(tab) == ["goblet", "teapot"]
}

test "an arrow in the middle of a drag from the shelf doesn't move the eye" {
  tab = open_studio()
  tab.click("Free mode")
  tab.hover(role(:button, "banana"))
  tab.pointer_down()
  point(tab, 60.0, 60.0)
  tab.press("left")
  tab.pointer_up()
  expect tab.is_disabled("Undo")
}

// The eye is just under the shoe's toe, where a push would uncover it.
fn with_the_eye_covered() -> Layout { Layout { ..answer_layout(:ada), eye: cell(84, 78) } }

test "pushing in the middle of a drag leaves the table alone if the eye was covered" {
  tab = open_free_mode(with_the_eye_covered())
  point(tab, 126.0, 66.0)
  tab.pointer_down()
  point(tab, 126.0, 30.0)
  expect tab.is_enabled("Push together")
  tab.press("p")
  tab.pointer_up()
  expect verdict(tab) == "The eye is under the shoe." and tab.count(css(".toast")) == 0
  expect saved_table(tab, none) == with_the_eye_covered()
}

type Drag = on_shelf | from_shelf | sliding | turning | moving_eye

fn begin_drag(tab: BrowserTab, kind: Drag) {
  match kind {
    :on_shelf | :from_shelf => tab.hover(role(:button, "goblet"))
    :sliding => point(tab, 126.0, 66.0)
    :turning => {
      click_table(tab, 126.0, 66.0)
      knob = Tabletop.from_layout(with_the_eye_covered()).board.pieces[4].knob()
      point(tab, knob.x, knob.y)
    }
    :moving_eye => point(tab, 84.0, 78.0)
  }

  tab.pointer_down()
  if kind != :on_shelf { point(tab, 126.0, 30.0) }
}

test "a key that ends a drag leaves the table as it was, unless it puts that object back" {
  set_time_limit(120s)
  kind = each(Drag.all)
  var before = with_the_eye_covered()
  if kind is :on_shelf | :from_shelf { before.entries[1].pose = none }
  tab = open_free_mode(before)
  for key in ["escape", "left", "shift+down", "p", "ctrl+z", "delete"] {
    begin_drag(tab, kind)

    // A key that doesn't apply is ignored, and then Escape ends the drag.
    tab.press(key)
    if tab.count(css(".grabbing")) > 0 { tab.press("escape") }
    tab.pointer_up()
    if key == "delete" and kind is :sliding | :turning { before.entries[4].pose = none }
    expect saved_table(tab, none) == before and tab.count(css(".toast")) == 0
  }
}

test "an object that's turned in the hand keeps its angle when the pointer strays off the table" {
  tab = open_studio()
  tab.hover(role(:button, "goblet"))
  tab.pointer_down()
  point(tab, 150.0, 130.0)
  tab.press("shift+e")
  point(tab, 320.0, 130.0)
  point(tab, 150.0, 130.0)
  tab.pointer_up()
  expect saved_table(tab, :ada).entries[1].pose?.angle == 15
}

test "wherever it's carried, an object's angle is the sum of the turns that it's been given" {
  set_time_limit(120s)
  var rng = random.new(each(1, 2)), angle = 0
  tab = open_free_mode(answer_layout(:ada).cleared())
  tab.hover(role(:button, "goblet"))
  for _ in 0..3 {
    tab.pointer_down()
    for _ in 0..4 {
      point(tab, F64(rng.between(100, 200)), F64(rng.between(100, 200)))
      (key, degrees) = [("q", -1), ("e", 1), ("shift+q", -15), ("shift+e", 15)][rng.below(4)]
      tab.press(key)
      angle += degrees
      if rng.below(2) == 0 { point(tab, [-30.0, 330.0][rng.below(2)], 150.0) }
    }

    // The next drag picks it up from here.
    point(tab, 150.0, 150.0)
    tab.pointer_up()
    expect saved_table(tab, none).entries[1].pose?.angle == angle.floor_mod(360)
  }
}
