// Another tab saves a table while this one is in the middle of something.
import json
import test_tabs { BrowserTab, css, role, wait }
import ./player { open_studio, point, saved_table, shelved, undo_all }
import ./progress { Progress }
import ./puzzle { solved_layout }
import ./sitters { Sitter }
import ./tabletop { Layout }

with test_tabs

type Doing = nothing | nudging | dragging | undoing | browsing | sleeping

fn begin(tab: BrowserTab, doing: Doing) {
  tab.click(role(:button, "goblet"))
  match doing {
    :nothing => {}
    :nudging => tab.press("shift+up")
    :dragging => {
      tab.hover(role(:button, "teapot"))
      tab.pointer_down()
      point(tab, 140.0, 140.0)
    }
    :undoing => tab.click("Undo")
    :browsing => tab.click("Gallery")
    :sleeping => tab.hide()
  }
}

fn finish(tab: BrowserTab, doing: Doing, room: Str) {
  match doing {
    :nothing | :nudging | :undoing => {}
    :dragging => {
      point(tab, 145.0, 140.0)
      tab.pointer_up()
    }
    :browsing => tab.click(room)
    :sleeping => tab.show()
  }
}

fn save_elsewhere(tab: BrowserTab, sitter: Sitter?, layout: Layout, is_heard: Bool = true) {
  playing =
    sitter else return tab.store(:local, "free-table", json.encode(layout), is_heard: is_heard)
  var progress =
    json.decode<Progress>(tab.stored(:local, "progress") else panic("nothing is saved"))
  progress.record(playing, layout, none)
  tab.store(:local, "progress", json.encode(progress), is_heard: is_heard)
}

test "whatever a tab is doing, it carries on from the table that another tab has left" {
  set_time_limit(120s)
  (sitter, room) = each((some(Sitter.ada), "Sitters"), (none, "Free mode"))
  doing = each(Doing.all)
  var theirs = solved_layout(:ada)
  theirs.entries[0].pose = none
  tab = open_studio()
  tab.click(room)
  begin(tab, doing)
  save_elsewhere(tab, sitter, theirs, is_heard: doing != :sleeping)
  finish(tab, doing, room)
  expect saved_table(tab, sitter) == theirs
  expect tab.count(css(".on-table")) == 5 and shelved(tab) == ["vase"]
  expect tab.is_disabled("Undo") and tab.is_disabled("Redo")

  tab.click(role(:button, "vase"))
  expect saved_table(tab, sitter).entries[1..] == theirs.entries[1..] and shelved(tab) == []
  tab.click("Undo")
  expect saved_table(tab, sitter) == theirs
}

test "another tab's work on another table disturbs nothing here" {
  set_time_limit(120s)
  doing = each(Doing.nothing, Doing.nudging, Doing.dragging)
  tab = open_studio()
  begin(tab, doing)
  save_elsewhere(tab, each(some(Sitter.pip), none), solved_layout(:pip))
  finish(tab, doing, "Sitters")
  wait(1s)
  expect tab.count(css(".on-table")) == (if doing == :dragging { 6 } else { 5 })
  undo_all(tab)
  expect shelved(tab) == ["goblet", "teapot"]
}

test "a table that the browser won't save isn't lost by looking away, or to another tab's table" {
  set_time_limit(120s)
  room = each("Sitters", "Free mode")
  tab = open_studio()
  tab.click(room)
  tab.click(role(:button, "goblet"))
  tab.set_storage_full(true)
  tab.click(role(:button, "teapot"))
  tab.hide()
  tab.show()
  wait(1s)
  expect tab.is_visible("teapot, on the table")

  tab.set_storage_full(false)
  var progress = Progress {}
  if tab.stored(:local, "progress") is some(text) { progress = json.decode<Progress>(text) }
  progress.record(:pip, solved_layout(:pip), none)
  tab.store(:local, "progress", json.encode(progress))
  wait(1s)
  expect tab.is_visible("teapot, on the table")
}
