// A spare lies in a face that's otherwise finished.
import test_tabs { role }
import ./helpers { finished_with, with_pose }
import ./piece { Pose }
import ./player {
  drag_from_shelf, likeness_shown, open_sitter, open_studio, play_layout, play_rounds, remarks,
  return_to, saved_table, verdict,
}
import ./puzzle { solved_layout }

with test_tabs

test "the card names a spare that's in the head, until it's put back" {
  set_time_limit(120s)
  spoiled = finished_with(:queen, :cup, 162, 143)
  tab = open_sitter(:queen, spoiled)
  expect likeness_shown(tab) == 82 and tab.is_disabled("Hint")
  expect remarks(tab) == ["Try it without the cup."] and saved_table(tab, :queen) == spoiled
  for label in [role(:button, "cup, on the table"), "Put back"] { tab.click(label) }
  expect likeness_shown(tab) == 97 and remarks(tab) == []

  return_to(tab, :queen, finished_with(:queen, :cup, 150, 130))
  expect remarks(tab) == ["Try it without the cup."] and verdict(tab) == "The eye is under the cup."

  return_to(tab, :queen, with_pose(spoiled, :boot, none))
  expect tab.is_enabled("Hint") and remarks(tab) == []

  return_to(tab, :josephine, with_pose(solved_layout(:josephine), :shoe, Pose {
    x: 179,
    y: 118,
    angle: 106,
  }))

  expect likeness_shown(tab) == 89 and remarks(tab) == ["Try it without the shoe."]
}

test "it names every spare in the head, and none that's outside" {
  set_time_limit(120s)
  tab = open_sitter(:undertaker, solved_layout(:undertaker))
  for name in ["shoe", "telephone"] { tab.click(role(:button, name)) }
  expect likeness_shown(tab) == 95 and remarks(tab) == []

  both = with_pose(finished_with(:undertaker, :telephone, 150, 130), :shoe, Pose { x: 150, y: 170 })
  return_to(tab, :undertaker, both)
  expect remarks(tab) == ["Try it without the shoe and the telephone."]
  tab.screenshot("spares")
}

test "a guest's spare is named too, but not an object whose place is within the head" {
  set_time_limit(120s)
  (x, y, said) = each((265, 220, 1), (160, 140, 0))
  tab = open_studio()
  play_layout(tab, "Pip", finished_with(:pip, :goblet, x, y))
  while tab.is_enabled("Hint") { play_rounds(tab, 1, using: :keys) }

  if tab.is_visible(role(:button, "goblet")) { drag_from_shelf(tab, "goblet", 158.0, 140.0) }
  expect tab.is_visible("goblet, on the table")
  expect remarks(tab) == List.filled(said, "Try it without the goblet.")
}
