// Hint, Put it there, and the spares that the card names. Where the card has its words is in
// views/report.tests.
import test_tabs { css, role }
import ./helpers { finished_with, with_object }
import ./piece { Pose }
import ./player {
  click_table, color_on, drag_from_shelf, heading, is_covered, likeness_shown, on_shelf,
  open_sitter, open_studio, play_layout, play_rounds, point, remarks, return_to, saved_guests,
  saved_progress, saved_table, selected, verdict,
}
import ./puzzle { answer_layout, opening_layout }
import ./tabletop { Layout }

with test_tabs

fn ada_with_goblet() -> Layout {
  with_object(opening_layout(:ada), :goblet, Pose { x: 217, y: 153, angle: 1 })
}

// The gap is closed, though the vase and the scissors aren't quite in their places.
fn ada_a_little_out() -> Layout {
  with_object(finished_with(:ada, :vase, 97, 184), :scissors, Pose { x: 158, y: 248, angle: 259 })
}

test "a hint outlines an object's place until it's there, and the next is for another" {
  tab = open_studio()
  expect color_on(tab, "#marks", 217.0, 112.0).a == 0
  tab.click("Hint")
  expect tab.is_visible("The gold outline is a place for the goblet.")
  expect color_on(tab, "#marks", 217.0, 112.0).a > 0 and tab.texts(css(".hinted")) == ["goblet"]
  drag_from_shelf(tab, "goblet", 217.0, 153.0)
  expect color_on(tab, "#marks", 228.0, 112.0).a == 0 and tab.count(css(".hinted")) == 0
  tab.click("Hint")
  expect tab.texts(css(".hinted")) == ["teapot"]
}

test "two rounds finish Ada, and the button is on only while there's an outline" {
  set_time_limit(120s)
  tab = open_studio()
  tab.press("shift+h")
  expect tab.is_disabled("Put it there") and tab.is_disabled("Undo")
  expect on_shelf(tab) == ["goblet", "teapot"] and tab.count(css(".hinted")) == 0

  play_rounds(tab, 1)
  expect saved_table(tab, :ada) == ada_with_goblet() and selected(tab) == ["goblet"]
  expect verdict(tab).starts_with("The gap leaks ") and tab.is_disabled("Put it there")
  expect color_on(tab, "#marks", 228.0, 112.0).a == 0 and tab.count(css(".hinted")) == 0

  play_rounds(tab, 1)
  for _ in 0..2 {
    expect likeness_shown(tab) == 97 and tab.count(css(".earned")) == 3
    expect tab.is_disabled("Hint") and tab.is_disabled("Put it there")
    tab.reload()
  }

  expect saved_table(tab, :ada)
    == with_object(ada_with_goblet(), :teapot, Pose { x: 60, y: 122, angle: 105 })
}

test "a round by the keys is one step to undo, and its likeness stays the best" {
  tab = open_studio()
  play_rounds(tab, 2, using: :keys)
  tab.click("Undo")
  expect saved_table(tab, :ada) == ada_with_goblet() and tab.is_visible("Your best is 97%.")
  expect tab.is_disabled("Put it there")
  tab.click("Redo")
  expect likeness_shown(tab) == 97
}

test "the keys still work once the button has gone off under the focus" {
  set_time_limit(120s)
  tab = open_studio()
  play_rounds(tab, 1)

  // Reading the canvas moves this test to Chromium, whose handling of the focus is what counts.
  expect is_covered(tab, 220.0, 120.0)
  play_rounds(tab, 1, using: :keys)
  expect likeness_shown(tab) == 97
}

test "the outlined object goes from where it lies, though another has been selected" {
  set_time_limit(120s)
  before = with_object(answer_layout(:pip), :key, Pose { x: 265, y: 220 })
  tab = open_sitter(:pip, before)
  tab.click("Hint")
  tab.click(role(:button, "vase, on the table"))
  expect selected(tab) == ["vase"]
  tab.click("Put it there")
  expect saved_table(tab, :pip) == with_object(before, :key, Pose { x: 210, y: 151, angle: 1 })
  expect selected(tab) == ["key"] and likeness_shown(tab) == 96
  tab.click("Undo")
  expect saved_table(tab, :pip) == before
}

test "Put it there is the player's own move, so it may open the gap" {
  set_time_limit(120s)
  tab = open_sitter(:ada, ada_a_little_out())
  expect likeness_shown(tab) == 96
  play_rounds(tab, 1)
  expect saved_table(tab, :ada) == finished_with(:ada, :scissors, 158, 248)
  expect verdict(tab) == "The gap leaks between the scissors and the vase."
  play_rounds(tab, 1)
  expect saved_table(tab, :ada) == answer_layout(:ada) and likeness_shown(tab) == 97
}

test "six rounds finish a guest and leave its spare, and free mode has no such move" {
  set_time_limit(120s)
  (tab, saved) = (open_studio(), finished_with(:pip, :goblet, 265, 220))
  return_to(tab, :pip, opening_layout(:pip))
  play_rounds(tab, 1)
  progress = saved_progress(tab)
  play_layout(tab, "Spare", saved)
  play_rounds(tab, 6)
  expect heading(tab) == "guest Spare" and likeness_shown(tab) == 100
  expect on_shelf(tab) == ["goblet"] and tab.is_disabled("Hint")
  expect saved_guests(tab).records[saved].best == 100 and saved_progress(tab) == progress

  // An outline is left showing, and doesn't follow the player there.
  for label in ["Undo", "Hint", "Free mode"] { tab.click(label) }
  tab.press("shift+h")
  expect not tab.is_visible("Put it there") and tab.is_disabled("Undo")
  expect saved_table(tab, none) == saved
}

test "a drag is taken back first, and letting go then moves nothing" {
  set_time_limit(120s)
  tab = open_studio()
  tab.click("Hint")
  point(tab, 96.0, 200.0)
  tab.pointer_down()
  point(tab, 76.0, 200.0)
  expect not is_covered(tab, 110.0, 208.0)
  tab.press("shift+h")
  expect saved_table(tab, :ada) == ada_with_goblet() and is_covered(tab, 110.0, 208.0)
  point(tab, 70.0, 200.0)
  tab.pointer_up()
  expect saved_table(tab, :ada) == ada_with_goblet() and selected(tab) == ["goblet"]
  tab.click("Undo")
  expect saved_table(tab, :ada) == opening_layout(:ada) and tab.is_disabled("Undo")
}

test "an object in the way goes back on the shelf, and one Undo brings back both" {
  before = with_object(opening_layout(:ada), :teapot, Pose { x: 230, y: 160 })
  tab = open_sitter(:ada, before)
  expect on_shelf(tab) == ["goblet"]
  play_rounds(tab, 1)
  expect saved_table(tab, :ada) == ada_with_goblet()
  expect tab.is_visible("To make room, the teapot went back on the shelf.")
  tab.click("Undo")
  expect saved_table(tab, :ada) == before and tab.is_disabled("Undo")
}

test "nudges just before a press are a step of their own" {
  tab = open_studio()
  tab.press("h")
  tab.click(role(:button, "vase, on the table"))
  for key in ["left", "left", "shift+h", "ctrl+z"] { tab.press(key) }
  expect saved_table(tab, :ada)
    == with_object(opening_layout(:ada), :vase, Pose { x: 94, y: 184, angle: 346 })
}

test "Put it there is off while the reversed colors hide the outline" {
  tab = open_sitter(:ada, ada_a_little_out())
  for key in ["h", "r", "shift+h"] { tab.press(key) }
  expect tab.is_visible("Back to the objects") and tab.is_disabled("Undo")
  for key in ["r", "shift+h"] { tab.press(key) }
  expect saved_table(tab, :ada) == finished_with(:ada, :scissors, 158, 248)
}

test "the card names a spare that's in the head, until it's put back" {
  set_time_limit(120s)
  spoiled = finished_with(:queen, :cup, 162, 143)
  tab = open_sitter(:queen, spoiled)
  expect likeness_shown(tab) == 82 and tab.is_disabled("Hint")
  expect remarks(tab) == ["Try it without the cup."] and saved_table(tab, :queen) == spoiled
  for label in [role(:button, "cup, on the table"), "Put back"] { tab.click(label) }
  expect likeness_shown(tab) == 97 and remarks(tab) == []

  return_to(tab, :queen, finished_with(:queen, :cup, 150, 130))
  expect remarks(tab) == ["Try it without the cup."] and verdict(tab) == "The eye is under the cup."

  return_to(tab, :queen, with_object(spoiled, :boot, none))
  expect tab.is_enabled("Hint") and remarks(tab) == []

  return_to(tab, :josephine, with_object(answer_layout(:josephine), :shoe, Pose {
    x: 179,
    y: 118,
    angle: 106,
  }))

  expect likeness_shown(tab) == 89 and remarks(tab) == ["Try it without the shoe."]
}

test "the card names every spare in the head, and none that's outside" {
  set_time_limit(120s)
  tab = open_sitter(:undertaker, answer_layout(:undertaker))
  for name in ["shoe", "telephone"] { tab.click(role(:button, name)) }
  expect likeness_shown(tab) == 95 and remarks(tab) == []

  both =
    with_object(finished_with(:undertaker, :telephone, 150, 130), :shoe, Pose { x: 150, y: 170 })
  return_to(tab, :undertaker, both)
  expect remarks(tab) == ["Try it without the shoe and the telephone."]
  tab.screenshot("spares")
}

test "a guest's spare is named too, but not an object whose place is within the head" {
  set_time_limit(120s)
  (x, y, said) = each((265, 220, 1), (160, 140, 0))
  tab = open_studio()
  play_layout(tab, "Pip", finished_with(:pip, :goblet, x, y))
  while tab.is_enabled("Hint") { play_rounds(tab, 1, using: :keys) }

  if tab.is_visible(role(:button, "goblet")) { drag_from_shelf(tab, "goblet", 158.0, 140.0) }
  expect tab.is_visible("goblet, on the table")
  expect remarks(tab) == List.filled(said, "Try it without the goblet.")
}

type NextStep = arrow | undo | reload | shelf | hint

test "the words about making room outlast a click on the table, and no more than that" {
  set_time_limit(120s)
  tab = open_sitter(:ada, with_object(opening_layout(:ada), :teapot, Pose { x: 230, y: 160 }))
  play_rounds(tab, 1)
  click_table(tab, 96.0, 200.0)
  expect selected(tab) == ["vase"]
  expect remarks(tab) == ["To make room, the teapot went back on the shelf."]
  step = each(NextStep.all)
  match step {
    :arrow => tab.press("left")
    :undo => tab.click("Undo")
    :reload => tab.reload()
    :shelf => tab.click(role(:button, "vase, on the table"))
    :hint => tab.click("Hint")
  }

  expect remarks(tab).join("")
    == if step == :hint { "The gold outline is a place for the teapot." } else { "" }
}

test "a hint is for the selected object, and outlasts the gallery and Undo, but not Start over" {
  tab = open_studio()
  tab.click(role(:button, "teapot"))
  for labels in [["Hint"][..], ["Gallery", "Sitters"], ["Undo"], ["Redo"]] {
    for label in labels { tab.click(label) }
    expect remarks(tab) == ["The gold outline is a place for the teapot."]
    expect tab.is_enabled("Put it there")
  }

  tab.click("Start over")
  expect remarks(tab) == [] and tab.is_disabled("Put it there")
}
