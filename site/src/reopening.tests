// Opens faces from the gallery, onto a table that may have the only copy of something.
import json
import random { Rng }
import test_tabs { BrowserTab, becomes_true, css, role, wait }
import ./objects/design { Kind }
import ./player {
  drag_from_shelf, gallery_names, on_shelf, open_free_mode, open_studio, save_as, save_finished,
  saved_table, verdict,
}
import ./puzzle { answer_layout, restocked }
import ./sitters { Sitter }
import ./tabletop { Layout }

with test_tabs

fn is_asking(tab: BrowserTab) -> Bool { tab.count(css("dialog")) > 0 }
fn room(tab: BrowserTab) -> Text { tab.texts(css("[role=tab][aria-selected=true]")).join("") }

// A full shelf has no captions, so this goes by the buttons' labels.
fn objects_out(tab: BrowserTab) -> List<Text> {
  Kind.all.map(kind => "{kind.name}").filter(name => tab.is_visible("{name}, on the table"))
}

fn open_face(tab: BrowserTab, name: Str) {
  tab.click("Gallery")
  tab.click("Open {name}")
}

fn put_out_vase_and_key(tab: BrowserTab) -> Layout {
  tab.click("Free mode")
  drag_from_shelf(tab, "vase", 80.0, 100.0)
  drag_from_shelf(tab, "key", 220.0, 200.0)
  saved_table(tab, none)
}

test "Open asks before it replaces a table that isn't saved, and Escape or Enter keeps the table" {
  tab = open_studio()
  save_finished(tab, :ada)
  mine = put_out_vase_and_key(tab)
  tab.click("Sitters")
  for key in ["escape", "enter"] {
    open_face(tab, "Ada")
    expect is_asking(tab) and tab.is_focused(role(:button, "Keep my table"))
    tab.press(key)
    expect not is_asking(tab) and room(tab) == "Gallery"
  }

  for _ in 0..2 {
    tab.click("Free mode")
    expect objects_out(tab) == ["vase", "key"] and saved_table(tab, none) == mine
    tab.reload()
  }
}

test "Replace opens the face, and one Undo brings back the table and its shelf" {
  tab = open_studio()
  save_finished(tab, :ada)
  mine = put_out_vase_and_key(tab)
  tab.click("Sitters")
  open_face(tab, "Ada")
  expect tab.has_text(css("dialog"), "Open “Ada”?")
  expect tab.has_text(css("dialog"), "It will replace your table in free mode")
  expect tab.texts(css(".confirm-buttons button")) == ["Keep my table", "Replace"]
  tab.click("Replace")
  expect room(tab) == "Free mode" and verdict(tab) == "The gap is closed."
  expect objects_out(tab).size == 6 and on_shelf(tab) == []
  tab.click("Undo")
  expect objects_out(tab) == ["vase", "key"] and on_shelf(tab).size == 12
  expect saved_table(tab, none) == mine
}

test "keeping the table leaves the steps to undo and redo, in free mode or a sitter's" {
  set_time_limit(120s)
  (playing, sitter) = each(("Free mode", none), ("Sitters", some(Sitter.pip)))
  tab = open_studio()
  save_finished(tab, :pip)
  _ = put_out_vase_and_key(tab)
  tab.click(playing)
  before = saved_table(tab, sitter)
  tab.click(role(:button, "goblet"))
  between = saved_table(tab, sitter)
  tab.click("Put back")
  tab.click("Undo")
  open_face(tab, "Pip")
  tab.click("Keep my table")
  tab.click(playing)
  expect saved_table(tab, sitter) == between and tab.is_enabled("Redo")
  tab.click("Undo")
  expect saved_table(tab, sitter) == before
}

test "Open doesn't ask about a bare table, the shelf or a sitter, but does if the eye has moved" {
  tab = open_studio()
  for sitter in [Sitter.ada, Sitter.pip] { save_finished(tab, sitter) }
  tab.click("The Senator")
  tab.click(role(:button, "pipe"))
  open_face(tab, "Ada")
  expect not is_asking(tab) and saved_table(tab, none) == answer_layout(:ada)
  tab.click("New objects")
  open_face(tab, "Pip")
  expect not is_asking(tab) and saved_table(tab, none) == answer_layout(:pip)
  tab.press("right")
  open_face(tab, "Pip")
  expect is_asking(tab)
}

test "a face that's been deleted, here or in another tab, is no longer a copy of the table" {
  set_time_limit(120s)
  tab = open_studio()
  for sitter in [Sitter.ada, Sitter.pip] { save_finished(tab, sitter) }
  open_face(tab, "Ada")
  tab.click("Gallery")
  deleter = if each(false, true) { open_studio() } else { tab }
  deleter.click("Gallery")
  deleter.click("Delete Ada")
  expect becomes_true(2s, () => gallery_names(tab) == ["Pip"])
  tab.click("Open Pip")
  expect is_asking(tab)
}

test "a face isn't a copy of the table until the browser has kept it, nor is one brought back" {
  set_time_limit(120s)
  tab = open_studio()
  save_finished(tab, :pip)
  tab.store(:local, "free-table", json.encode(answer_layout(:ada)))
  tab.click("Free mode")
  tab.click("Reverse the colors")
  is_brought_back = each(false, true)
  tab.set_storage_full(not is_brought_back)
  save_as(tab, "Vera")
  tab.click("Gallery")
  if is_brought_back {
    tab.click("Delete Vera")
    wait(1s)
    tab.set_storage_full(true)
    tab.click("Bring back")
  }

  tab.click("Open Pip")
  expect is_asking(tab)
  tab.click("Keep my table")

  // Any change to the gallery tries the failed save again.
  tab.set_storage_full(false)
  tab.click("Delete Pip")
  wait(1s)
  tab.click("Open Vera")
  expect not is_asking(tab) and room(tab) == "Free mode"
}

test "a table that the browser won't keep is asked about, even from Sitters" {
  tab = open_studio()
  save_finished(tab, :ada)
  tab.click("Free mode")
  tab.set_storage_full(true)
  tab.click(role(:button, "vase"))
  tab.click("Sitters")
  open_face(tab, "Ada")
  expect is_asking(tab)
  tab.click("Keep my table")
  tab.click("Free mode")
  expect objects_out(tab) == ["vase"]
}

test "a table that was built in another tab is asked about, and both tabs keep it" {
  set_time_limit(120s)
  first = open_studio()
  save_finished(first, :ada)
  first.click(each("Sitters", "Free mode"))
  first.click("Gallery")
  second = open_studio()
  second.click("Free mode")
  second.click(role(:button, "vase"))
  first.click("Open Ada")
  expect is_asking(first)
  first.click("Keep my table")
  first.click("Free mode")
  expect objects_out(first) == ["vase"] and objects_out(second) == ["vase"]
}

test "Undo brings back another tab's table, whether it came unheard or during the question" {
  set_time_limit(120s)
  tab = open_studio()
  save_finished(tab, :ada)
  tab.click(each("Sitters", "Free mode"))
  tab.click("Gallery")
  tab.store(:local, "free-table", json.encode(answer_layout(:pip)), is_heard: false)
  tab.click("Open Ada")
  expect is_asking(tab)
  latest = answer_layout(each(Sitter.pip, Sitter.queen))
  if latest != answer_layout(:pip) { tab.store(:local, "free-table", json.encode(latest)) }
  tab.click("Replace")
  expect saved_table(tab, none) == answer_layout(:ada)
  tab.click("Undo")
  expect saved_table(tab, none) == latest
}

test "the question fits a small phone, even with the longest name" {
  name = "W".repeat(40)
  tab = open_free_mode(answer_layout(:ada))
  tab.click("Reverse the colors")
  save_as(tab, name)
  tab.press("right")
  tab.resize(320, 568)
  open_face(tab, name)
  box = tab.bounding_box(css("dialog"))
  expect box.x >= 0.0
    and box.x + box.width <= 320.0
    and box.y >= 0.0
    and box.y + box.height <= 568.0
  expect not tab.overflows_horizontally(css("dialog"))
  tab.tap("Keep my table")
  expect not is_asking(tab) and room(tab) == "Gallery"
}

// All that someone could see on the table, written out so that two tables can be compared.
fn picture_of(layout: Layout) -> (List<Text>, Int) {
  objects = layout.entries.filter(it => it.pose is not none).map(it => json.encode(it))
  (objects.sorted(), layout.eye)
}

fn change_the_table(tab: BrowserTab, edit rng: Rng) {
  tab.click("Free mode")
  match rng.below(7) {
    0 => if saved_table(tab, none).entries.first_where(it => it.pose is none) is some(spare) {
      tab.click(role(:button, spare.design.kind.name))
    }
    1 => if objects_out(tab).first() is some(name) {
      tab.click(role(:button, "{name}, on the table"))
      tab.press(["e", "delete"][rng.below(2)])
    }
    2 => tab.press_in(css("#stage"), "left")
    3 => tab.click("Start over")
    4 => {
      theirs = restocked(answer_layout(Sitter.all[rng.below(3)]), rng.below(100))
      tab.click("Sitters")
      tab.store(:local, "free-table", json.encode(theirs))
    }
    else => tab.click("New objects")
  }
}

test "whatever was done before, Open asks just if work is unsaved, and only Replace loses it" {
  set_time_limit(120s)
  var rng = random.new(each(1, 2, 3)), were_asked = List<Bool>()
  tab = open_studio()
  sitters = [Sitter.ada, Sitter.pip]
  for sitter in sitters { save_finished(tab, sitter) }
  open_face(tab, "Ada")
  for _ in 0..10 {
    change_the_table(tab, edit rng)
    if rng.below(3) == 0 { tab.click("Sitters") }
    if rng.below(4) == 0 { tab.reload() }
    before = saved_table(tab, none)
    is_unsaved = not picture_of(before).0.is_empty()
      and sitters.all(it => picture_of(answer_layout(it)) != picture_of(before))

    chosen = sitters[rng.below(2)]
    open_face(tab, chosen.title)
    expect is_asking(tab) == is_unsaved
    were_asked.push(is_unsaved)
    if is_unsaved {
      expect saved_table(tab, none) == before
      if rng.below(3) == 0 {
        tab.click("Keep my table")
        expect room(tab) == "Gallery" and saved_table(tab, none) == before
        continue
      }

      tab.click("Replace")
    }

    expect room(tab) == "Free mode" and saved_table(tab, none) == answer_layout(chosen)
    if before != answer_layout(chosen) {
      tab.press("ctrl+z")
      expect saved_table(tab, none) == before
      tab.press("ctrl+shift+z")
    }
  }

  expect were_asked.has(true) and were_asked.has(false)
}
