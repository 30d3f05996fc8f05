// Removes guests, and brings them back.
import test_tabs { wait }
import ./player {
  copied_link, guest_names, heading, likeness_shown, open_studio, play_layout, put_in_place,
  saved_guests, shelved,
}
import ./puzzle { solved_layout }
import ./sitters { Sitter }

with test_tabs

test "a guest outlasts its face, leaves every tab when it's removed, and is brought back whole" {
  set_time_limit(120s)
  tab = open_studio()
  tab.click("The Queen")
  for (name, sitter) in [("One", Sitter.pip), ("Two", :senator), ("Three", :queen)] {
    play_layout(tab, name, solved_layout(sitter))
  }

  tab.click("Guest Two")
  other = open_studio()
  for entry in solved_layout(:senator).entries { put_in_place(tab, entry) }
  expect heading(other) == "guest Two" and other.is_visible("Guest Two, best 100%")
  tab.click("Gallery")
  tab.click("Delete Two")
  wait(1s)
  tab.reload()
  expect heading(tab) == "guest Two" and guest_names(tab) == ["One", "Two", "Three"]

  before = saved_guests(tab).cards
  tab.click("Remove Two")
  for it in [tab, other] {
    expect heading(it) == "Ada" and shelved(it) == ["goblet", "teapot"]
    expect guest_names(it) == ["One", "Three"] and it.is_disabled("Undo")
  }

  tab.click("Bring back")
  expect guest_names(other) == ["One", "Two", "Three"] and saved_guests(tab).cards == before
  tab.click("Guest Two, best 100%")
  expect likeness_shown(tab) == 100
  link = copied_link(tab, "Two")
  wait(6s)
  tab.click("Remove Two")
  tab.reload()
  expect heading(tab) == "Ada" and guest_names(tab) == ["One", "Three"]

  tab.visit(link)
  expect guest_names(tab) == ["One", "Three", "Two"] and heading(tab) == "guest Two"
  expect shelved(tab).size == 5 and tab.is_visible("Close the gap to score.")
}
