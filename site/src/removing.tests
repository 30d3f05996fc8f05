// Removes guests, and brings them back.
import test_tabs { role, wait }
import ./guest_store { key_for }
import ./player {
  copied_link, guest_names, heading, likeness_shown, open_studio, play_layout, point, put_in_place,
  saved_guests, saved_progress, shelved,
}
import ./puzzle { solved_layout }
import ./sitters { Sitter }

with test_tabs

test "a guest outlasts its face, leaves every tab when it's removed, and is brought back whole" {
  set_time_limit(120s)
  tab = open_studio()
  tab.click("The Queen")
  for (name, sitter) in [("One", Sitter.pip), ("Two", :senator), ("Three", :queen)] {
    play_layout(tab, name, solved_layout(sitter))
  }

  tab.click("Guest Two")
  other = open_studio()
  for entry in solved_layout(:senator).entries { put_in_place(tab, entry) }
  expect heading(other) == "guest Two" and other.is_visible("Guest Two, best 100%")
  tab.click("Gallery")
  tab.click("Delete Two")
  wait(1s)
  tab.reload()
  expect heading(tab) == "guest Two" and guest_names(tab) == ["One", "Two", "Three"]

  before = saved_guests(tab).cards
  tab.click("Remove Two")
  for it in [tab, other] {
    expect heading(it) == "Ada" and shelved(it) == ["goblet", "teapot"]
    expect guest_names(it) == ["One", "Three"] and it.is_disabled("Undo")
  }

  tab.click("Bring back")
  expect guest_names(other) == ["One", "Two", "Three"] and saved_guests(tab).cards == before
  tab.click("Guest Two, best 100%")
  expect likeness_shown(tab) == 100
  link = copied_link(tab, "Two")
  wait(6s)
  tab.click("Remove Two")
  tab.reload()
  expect heading(tab) == "Ada" and guest_names(tab) == ["One", "Three"]

  tab.visit(link)
  expect guest_names(tab) == ["One", "Three", "Two"] and heading(tab) == "guest Two"
  expect shelved(tab).size == 5 and tab.is_visible("Close the gap to score.")
}

type Doing =
  | dragging
  | nudging
  | browsing
  | playing_freely
  | sleeping
  | moving_unaware
  | choosing_unaware

test "whatever a tab is doing when its guest is removed elsewhere, it goes to Ada's own table" {
  set_time_limit(120s)
  (tab, doing) = (open_studio(), each(Doing.all))
  tab.click("The Queen")

  // This guest has Ada's objects and eye, so its table would pass for hers.
  play_layout(tab, "Vera", solved_layout(:ada))
  tab.click(role(:button, "vase"))
  expect saved_guests(tab).cards.size == 1
  match doing {
    :dragging => {
      tab.hover(role(:button, "teapot"))
      tab.pointer_down()
      point(tab, 140.0, 140.0)
    }
    :nudging => tab.press("up")
    :browsing => tab.click("Gallery")
    :playing_freely => tab.click("Free mode")
    :sleeping => tab.hide()
    :moving_unaware => {}
    :choosing_unaware => tab.click("Pip")
  }

  is_heard = doing is :dragging | :nudging | :browsing | :playing_freely
  tab.store(:local, key_for(solved_layout(:ada)), none, is_heard: is_heard)
  match doing {
    :dragging => tab.pointer_up()
    :nudging => {}
    :browsing | :playing_freely => tab.click("Sitters")
    :sleeping => tab.show()
    :moving_unaware => tab.click(role(:button, "pipe"))
    :choosing_unaware => tab.click("Guest Vera")
  }

  expect saved_guests(tab).cards.is_empty() and saved_progress(tab).layouts.is_empty()
  expect heading(tab) == "Ada" and shelved(tab) == ["goblet", "teapot"] and tab.is_disabled("Undo")
}
