// Opens faces from the gallery, onto a table that may have the only copy of something.
import json
import random { Rng }
import test_tabs { BrowserTab, css, role }
import ./player { drag_from_shelf, open_studio, save_finished, saved_table, shelved }
import ./puzzle { restocked, solved_layout }
import ./sitters { Sitter }
import ./tabletop { Layout }

with test_tabs

fn is_asking(tab: BrowserTab) -> Bool { tab.count(css("dialog")) > 0 }
fn room(tab: BrowserTab) -> Text { tab.texts(css("[role=tab][aria-selected=true]")).join("") }
fn objects_out(tab: BrowserTab) -> List<Text> { tab.texts(css(".on-table")) }

fn open_face(tab: BrowserTab, name: Str) {
  tab.click("Gallery")
  tab.click("Open {name}")
}

fn put_out_vase_and_key(tab: BrowserTab) -> Layout {
  tab.click("Free mode")
  drag_from_shelf(tab, "vase", 80.0, 100.0)
  drag_from_shelf(tab, "key", 220.0, 200.0)
  saved_table(tab, none)
}

test "Open asks before it replaces a table that isn't saved, and Escape or Enter keeps the table" {
  tab = open_studio()
  save_finished(tab, :ada)
  mine = put_out_vase_and_key(tab)
  tab.click("Sitters")
  for key in ["escape", "enter"] {
    open_face(tab, "Ada")
    expect is_asking(tab) and tab.is_focused(role(:button, "Keep my table"))
    tab.press(key)
    expect not is_asking(tab) and room(tab) == "Gallery"
  }

  for _ in 0..2 {
    tab.click("Free mode")
    expect objects_out(tab) == ["vase", "key"] and saved_table(tab, none) == mine
    tab.reload()
  }
}

// All that someone could see on the table, written out so that two tables can be compared.
fn picture_of(layout: Layout) -> (List<Text>, Int) {
  objects = layout.entries.filter(it => it.pose is not none).map(it => json.encode(it))
  (objects.sorted(), layout.eye)
}

fn change_the_table(tab: BrowserTab, edit rng: Rng) {
  tab.click("Free mode")
  match rng.below(7) {
    0 => if shelved(tab).first() is some(name) { tab.click(role(:button, name)) }
    1 => if objects_out(tab).first() is some(name) {
      tab.click(role(:button, "{name}, on the table"))
      tab.press(["e", "delete"][rng.below(2)])
    }
    2 => tab.press_in(css("#stage"), "left")
    3 => tab.click("Start over")
    4 => {
      theirs = restocked(solved_layout(Sitter.all[rng.below(3)]), rng.below(100))
      tab.click("Sitters")
      tab.store(:local, "free-table", json.encode(theirs))
    }
    else => tab.click("New objects")
  }
}

test "whatever was done before, Open asks just if work is unsaved, and only Replace loses it" {
  set_time_limit(120s)
  var rng = random.new(each(1, 2, 3)), were_asked = List<Bool>()
  tab = open_studio()
  faces = [Sitter.ada, Sitter.pip]
  for sitter in faces { save_finished(tab, sitter) }
  open_face(tab, "Ada")
  for _ in 0..10 {
    change_the_table(tab, edit rng)
    if rng.below(3) == 0 { tab.click("Sitters") }
    if rng.below(4) == 0 { tab.reload() }
    before = saved_table(tab, none)
    is_unsaved = not picture_of(before).0.is_empty()
      and faces.all(it => picture_of(solved_layout(it)) != picture_of(before))

    chosen = faces[rng.below(2)]
    open_face(tab, chosen.title)
    expect is_asking(tab) == is_unsaved
    were_asked.push(is_unsaved)
    if is_unsaved {
      expect saved_table(tab, none) == before
      if rng.below(3) == 0 {
        tab.click("Keep my table")
        expect room(tab) == "Gallery" and saved_table(tab, none) == before
        continue
      }

      tab.click("Replace")
    }

    expect room(tab) == "Free mode" and saved_table(tab, none) == solved_layout(chosen)
    if before != solved_layout(chosen) {
      tab.press("ctrl+z")
      expect saved_table(tab, none) == before
      tab.press("ctrl+shift+z")
    }
  }

  expect were_asked.has(true) and were_asked.has(false)
}
