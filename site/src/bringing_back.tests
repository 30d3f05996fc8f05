// Brings back a guest that has been played again since it was removed.
import random
import test_tabs { BrowserTab, css, role }
import ./guest_store { book_stored_in }
import ./player {
  guest_names, heading, likeness_shown, open_studio, play_layout, play_rounds, point, selected,
  shelved,
}
import ./puzzle { solved_layout }

with test_tabs

fn finish_vera() -> BrowserTab {
  tab = open_studio()
  play_layout(tab, "Vera", solved_layout(:ada))
  play_rounds(tab, 6, using: :keys)
  expect likeness_shown(tab) == 100
  tab
}

fn remove_and_play_again(tab: BrowserTab) {
  for label in ["Remove Vera", "Gallery", "Play Vera"] { tab.press_in(label, "enter") }
  expect heading(tab) == "guest Vera" and shelved(tab).size == 6
}

// The notices are counted from the newest.
fn bring_back(tab: BrowserTab, notice: Int = 1) {
  tab.press_in(css(".toast:nth-child({notice}) button", text: "Bring back"), "enter")
}

test "the old table shows at once, in every tab that's playing the guest" {
  set_time_limit(120s)
  tab = finish_vera()
  remove_and_play_again(tab)
  other = open_studio()
  bring_back(tab)
  for it in [tab, other] { expect shelved(it) == [] and likeness_shown(it) == 100 }
  tab.click(role(:button, "vase, on the table"))
  expect selected(tab) == ["vase"] and likeness_shown(tab) == 100
  expect other.is_disabled("Undo")
}

test "one Undo gives the table that Bring back replaced" {
  set_time_limit(120s)
  tab = finish_vera()
  remove_and_play_again(tab)
  tab.click(role(:button, "vase"))
  bring_back(tab)
  expect likeness_shown(tab) == 100
  tab.click("Undo")
  expect tab.texts(css(".on-table")) == ["vase"] and tab.is_visible("Your best is 100%.")
  tab.click("Redo")
  expect likeness_shown(tab) == 100
  tab.reload()
  expect likeness_shown(tab) == 100
}

test "a guest that was removed twice gets its finished table, whichever is brought back first" {
  set_time_limit(120s)
  tab = finish_vera()
  remove_and_play_again(tab)
  tab.press_in("Remove Vera", "enter")
  bring_back(tab, notice: each(1, 2))
  bring_back(tab)
  expect guest_names(tab) == ["Vera"] and heading(tab) == "Ada"
  tab.press_in("Guest Vera, best 100%", "enter")
  expect likeness_shown(tab) == 100
}

test "whatever tables a guest has had, every tab shows the one that Bring back should leave" {
  set_time_limit(120s)
  var rng = random.new(each(0..4))
  tab = open_studio()
  play_layout(tab, "Vera", solved_layout(:ada))

  // Each table is bare or has one object, which tells it from the others.
  var tables = List<List<Text>>()
  for i, object in ["vase", "shoe", "pipe"] {
    if i > 0 { remove_and_play_again(tab) }
    tables.push(if rng.below(2) == 0 { [] } else { [object] })
    for name in tables[i] { tab.press_in(role(:button, name), "enter") }
  }

  other = open_studio()
  var showing = tables.remove(2)
  while not tables.is_empty() {
    notice = rng.between(1, tables.size)
    (replaced, brought) = (copy showing, tables.remove(tables.size - notice))
    if not brought.is_empty() { showing = brought }
    bring_back(tab, notice: notice)
    for it in [tab, other] { expect it.texts(css(".on-table")) == showing }
    if showing != replaced {
      tab.press_in("Undo", "enter")
      for it in [tab, other] { expect it.texts(css(".on-table")) == replaced }
      tab.press_in("Redo", "enter")
    }
  }

  tab.reload()
  expect tab.texts(css(".on-table")) == showing
}

test "a drag is taken back first, and nudges just before are part of the table that Undo gives" {
  set_time_limit(120s)
  tab = finish_vera()
  remove_and_play_again(tab)
  tab.click(role(:button, "vase"))
  if each(false, true) {
    tab.hover(role(:button, "teapot"))
    tab.pointer_down()
    point(tab, 140.0, 140.0)
    bring_back(tab)
    tab.pointer_up()
    expect likeness_shown(tab) == 100
    tab.click("Undo")
    expect tab.texts(css(".on-table")) == ["vase"]
  } else {
    tab.press("up")
    nudged = book_stored_in(tab).layout_for(solved_layout(:ada))
    bring_back(tab)
    tab.click("Undo")
    expect book_stored_in(tab).layout_for(solved_layout(:ada)) == nudged
  }
}
