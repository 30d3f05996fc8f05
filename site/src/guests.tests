// Play, Remove and Bring back. How guests are listed is in views/guest_list.tests.
import json
import random
import test_tabs { BrowserTab, css, role, wait }
import ./contour { contours }
import ./gallery { Face }
import ./guest_store { book_stored_in }
import ./helpers { cell, finished_with, guest_of }
import ./player {
  color_on, colors_on, copied_link, drag, finish_ada, guest_names, heading, likeness_shown,
  on_shelf, open_studio, play_layout, play_rounds, point, put_in_place, save_as, save_finished,
  saved_guests, selected,
}
import ./puzzle { answer_layout }
import ./sitters { Sitter }
import ./tabletop { Tabletop }
import ./vector { middle_of }

with test_tabs

test "finished Ada is played from a bare table to 100%, apart from the sitter" {
  set_time_limit(120s)
  tab = open_studio()
  finish_ada(tab)
  tab.click("Reverse the colors")
  save_as(tab, "Ada")
  tab.click("Gallery")
  tab.click("Play Ada")
  expect heading(tab) == "guest Ada" and tab.texts(css("[aria-selected=true]")) == ["Sitters"]
  expect on_shelf(tab) == ["vase", "goblet", "teapot", "scissors", "shoe", "pipe"]

  // The eye can't be moved.
  drag(tab, (175.0, 126.0), (96.0, 200.0))
  tab.press("shift+left")
  expect tab.is_disabled("Undo") and color_on(tab, "#marks", 175.5, 126.5).b == 255

  for entry in answer_layout(:ada).entries {
    tab.press("h")
    expect tab.texts(css(".hinted")) == [entry.design.kind.name]
    put_in_place(tab, entry)
  }

  for _ in 0..2 {
    expect heading(tab) == "guest Ada" and likeness_shown(tab) == 100
    expect tab.count(css(".earned")) == 3
    tab.reload()
  }

  tab.click("Start over")
  expect on_shelf(tab).size == 6 and tab.is_visible("Your best is 100%.")
  tab.click("Ada, best 97%")
  tab.reload()
  expect heading(tab) == "Ada" and likeness_shown(tab) == 97
}

// At 160 the goblet's foot touches the ring, and at 155 it's an island.
test "the dashed outline goes round the place of an object within the head" {
  set_time_limit(120s)
  (tab, saved) = (open_studio(), finished_with(:pip, :goblet, each(160, 155), 140))
  play_layout(tab, "Pip", saved)
  goblet = Tabletop.from_layout(saved).board.pieces[1].cells.map(it => middle_of(it))
  around = contours(guest_of(saved).gap)
    .flat_map(outline => outline.chunks(7).map(it => it[0]))
    .filter(point => goblet.any(it => (it - point).length() < 1.0))

  // About half of a dashed line is chalk, and the target is a little lighter than its hole.
  chalked = colors_on(tab, "#cloth", around).count(it => it.r > 100)
  expect around.size > 60 and around.size / 3 < chalked < around.size
  expect color_on(tab, "#cloth", 105.0, 125.0).b > color_on(tab, "#cloth", 150.0, 100.0).b + 6
}

test "an object within the head is hinted, and is needed for 100%" {
  set_time_limit(120s)
  (tab, saved) = (open_studio(), finished_with(:pip, :goblet, 160, 140))
  play_layout(tab, "Pip", saved)
  for entry in answer_layout(:pip).entries { put_in_place(tab, entry) }
  expect likeness_shown(tab) == 69 and tab.count(css(".earned")) == 0
  expect color_on(tab, "#marks", 160.0, 140.0).a == 0
  tab.click("Hint")
  expect tab.texts(css(".hinted")) == ["goblet"] and color_on(tab, "#marks", 160.0, 140.0).a > 0
  put_in_place(tab, saved.entries[1])
  expect likeness_shown(tab) == 100 and saved_guests(tab).layout_for(saved) == saved
}

test "a spare is on the shelf but is never hinted, and without it the face is another guest" {
  set_time_limit(120s)
  tab = open_studio()
  play_layout(tab, "Spare", finished_with(:pip, :goblet, 265, 220))
  expect on_shelf(tab).size == 7
  for entry in answer_layout(:pip).entries.filter(it => it.pose is not none) {
    tab.press("h")
    expect tab.texts(css(".hinted")) == [entry.design.kind.name]
    put_in_place(tab, entry)
  }

  expect likeness_shown(tab) == 100 and on_shelf(tab) == ["goblet"] and tab.is_disabled("Hint")
  play_layout(tab, "Plain", answer_layout(:pip))
  expect heading(tab) == "guest Plain" and tab.count(css(".objects button")) == 6
  expect on_shelf(tab).size == 6 and saved_guests(tab).records.size == 2
}

test "the scissors alone finish the face in their handle" {
  set_time_limit(120s)
  (tab, ada) = (open_studio(), answer_layout(:ada))
  play_layout(tab, "Handle", Layout { ..ada, eye: cell(182, 270) })
  expect on_shelf(tab).size == 6
  put_in_place(tab, ada.entries[3])
  expect likeness_shown(tab) == 100 and on_shelf(tab).size == 5 and tab.is_disabled("Hint")
}

test "a guest that the browser won't keep can still be played, and the page says so" {
  set_time_limit(120s)
  tab = open_studio()
  save_finished(tab, :ada)
  tab.click("Gallery")
  tab.set_storage_full(true)
  tab.click("Play Ada")
  tab.click(role(:button, "vase"))
  tab.hide()
  tab.show()
  expect heading(tab) == "guest Ada" and on_shelf(tab).size == 5 and tab.count(role(:alert)) > 0
}

test "a saved face that no longer closes is refused, with the reason" {
  tab = open_studio()
  layout = finished_with(:ada, :goblet, 219, 153)
  tab.store_file(
    "faces/1",
    json.encode(Face { id: "1", name: "Old", saved_at: Clock.now(), layout }).bytes,
  )
  tab.reload()
  tab.click("Gallery")
  tab.click(each("Play Old", "Copy link to Old"))
  expect tab.is_visible("“Old” can't be a puzzle, because its gap no longer closes.")
  expect tab.is_visible("Play Old") and tab.stored_keys(:local) == [] and tab.copied() is none
}

test "a guest outlasts its face, leaves every tab when it's removed, and is brought back whole" {
  set_time_limit(120s)
  tab = open_studio()
  tab.click("The Queen")
  for (name, sitter) in [("One", Sitter.pip), ("Two", :senator), ("Three", :queen)] {
    play_layout(tab, name, answer_layout(sitter))
  }

  tab.click("Guest Two")
  other = open_studio()
  for entry in answer_layout(:senator).entries { put_in_place(tab, entry) }
  expect heading(other) == "guest Two" and other.is_visible("Guest Two, best 100%")
  tab.click("Gallery")
  tab.click("Delete Two")
  wait(1s)
  tab.reload()
  expect heading(tab) == "guest Two" and guest_names(tab) == ["One", "Two", "Three"]

  before = saved_guests(tab).records
  tab.click("Remove Two")
  for it in [tab, other] {
    expect heading(it) == "Ada" and on_shelf(it) == ["goblet", "teapot"]
    expect guest_names(it) == ["One", "Three"] and it.is_disabled("Undo")
  }

  tab.click("Bring back")
  expect guest_names(other) == ["One", "Two", "Three"] and saved_guests(tab).records == before
  tab.click("Guest Two, best 100%")
  expect likeness_shown(tab) == 100
  link = copied_link(tab, "Two")
  wait(6s)
  tab.click("Remove Two")
  tab.reload()
  expect heading(tab) == "Ada" and guest_names(tab) == ["One", "Three"]

  tab.visit(link)
  expect guest_names(tab) == ["One", "Three", "Two"] and heading(tab) == "guest Two"
  expect on_shelf(tab).size == 5 and tab.is_visible("Close the gap to score.")
}

// In the rest, a guest is brought back that has been played again since it was removed.

fn finish_vera() -> BrowserTab {
  tab = open_studio()
  play_layout(tab, "Vera", answer_layout(:ada))
  play_rounds(tab, 6, using: :keys)
  expect likeness_shown(tab) == 100
  tab
}

fn remove_and_play_again(tab: BrowserTab) {
  for label in ["Remove Vera", "Gallery", "Play Vera"] { tab.press_in(label, "enter") }
  expect heading(tab) == "guest Vera" and on_shelf(tab).size == 6
}

// The notices are counted from the newest.
fn press_bring_back(tab: BrowserTab, notice: Int = 1) {
  tab.press_in(css(".toast:nth-child({notice}) button", text: "Bring back"), "enter")
}

test "Bring back shows the old table at once, in every tab that's playing the guest" {
  set_time_limit(120s)
  tab = finish_vera()
  remove_and_play_again(tab)
  other = open_studio()
  press_bring_back(tab)
  for it in [tab, other] { expect on_shelf(it) == [] and likeness_shown(it) == 100 }
  tab.click(role(:button, "vase, on the table"))
  expect selected(tab) == ["vase"] and likeness_shown(tab) == 100
  expect other.is_disabled("Undo")
}

test "one Undo gives the table that Bring back replaced" {
  set_time_limit(120s)
  tab = finish_vera()
  remove_and_play_again(tab)
  tab.click(role(:button, "vase"))
  press_bring_back(tab)
  expect likeness_shown(tab) == 100
  tab.click("Undo")
  expect tab.texts(css(".on-table")) == ["vase"] and tab.is_visible("Your best is 100%.")
  tab.click("Redo")
  expect likeness_shown(tab) == 100
  tab.reload()
  expect likeness_shown(tab) == 100
}

test "a guest that was removed twice gets its finished table, whichever is brought back first" {
  set_time_limit(120s)
  tab = finish_vera()
  remove_and_play_again(tab)
  tab.press_in("Remove Vera", "enter")
  press_bring_back(tab, notice: each(1, 2))
  press_bring_back(tab)
  expect guest_names(tab) == ["Vera"] and heading(tab) == "Ada"
  tab.press_in("Guest Vera, best 100%", "enter")
  expect likeness_shown(tab) == 100
}

test "whatever tables a guest has had, every tab shows the one that Bring back should leave" {
  set_time_limit(120s)
  var rng = random.new(each(0..4))
  tab = open_studio()
  play_layout(tab, "Vera", answer_layout(:ada))

  // Each table is bare or has one object, which tells it from the others.
  var tables = List<List<Text>>()
  for i, object in ["vase", "shoe", "pipe"] {
    if i > 0 { remove_and_play_again(tab) }
    tables.push(if rng.below(2) == 0 { [] } else { [object] })
    for name in tables[i] { tab.press_in(role(:button, name), "enter") }
  }

  other = open_studio()
  var showing = tables.remove(2)
  while not tables.is_empty() {
    notice = rng.between(1, tables.size)
    (replaced, brought) = (copy showing, tables.remove(tables.size - notice))
    if not brought.is_empty() { showing = brought }
    press_bring_back(tab, notice: notice)
    for it in [tab, other] { expect it.texts(css(".on-table")) == showing }
    if showing != replaced {
      tab.press_in("Undo", "enter")
      for it in [tab, other] { expect it.texts(css(".on-table")) == replaced }
      tab.press_in("Redo", "enter")
    }
  }

  tab.reload()
  expect tab.texts(css(".on-table")) == showing
}

test "Bring back takes a drag back, and nudges just before are part of the table that Undo gives" {
  set_time_limit(120s)
  tab = finish_vera()
  remove_and_play_again(tab)
  tab.click(role(:button, "vase"))
  if each(false, true) {
    tab.hover(role(:button, "teapot"))
    tab.pointer_down()
    point(tab, 140.0, 140.0)
    press_bring_back(tab)
    tab.pointer_up()
    expect likeness_shown(tab) == 100
    tab.click("Undo")
    expect tab.texts(css(".on-table")) == ["vase"]
  } else {
    tab.press("up")
    nudged = book_stored_in(tab).layout_for(answer_layout(:ada))
    press_bring_back(tab)
    tab.click("Undo")
    expect book_stored_in(tab).layout_for(answer_layout(:ada)) == nudged
  }
}
