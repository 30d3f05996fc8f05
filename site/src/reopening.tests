// Opens faces from the gallery, onto a table that may have the only copy of something.
import test_tabs { BrowserTab, css, role }
import ./player { drag_from_shelf, open_studio, save_finished, saved_table }
import ./tabletop { Layout }

with test_tabs

fn is_asking(tab: BrowserTab) -> Bool { tab.count(css("dialog")) > 0 }
fn room(tab: BrowserTab) -> Text { tab.texts(css("[role=tab][aria-selected=true]")).join("") }
fn objects_out(tab: BrowserTab) -> List<Text> { tab.texts(css(".on-table")) }

fn open_face(tab: BrowserTab, name: Str) {
  tab.click("Gallery")
  tab.click("Open {name}")
}

fn put_out_vase_and_key(tab: BrowserTab) -> Layout {
  tab.click("Free mode")
  drag_from_shelf(tab, "vase", 80.0, 100.0)
  drag_from_shelf(tab, "key", 220.0, 200.0)
  saved_table(tab, none)
}

test "Open asks before it replaces a table that isn't saved, and Escape or Enter keeps the table" {
  tab = open_studio()
  save_finished(tab, :ada)
  mine = put_out_vase_and_key(tab)
  tab.click("Sitters")
  for key in ["escape", "enter"] {
    open_face(tab, "Ada")
    expect is_asking(tab) and tab.is_focused(role(:button, "Keep my table"))
    tab.press(key)
    expect not is_asking(tab) and room(tab) == "Gallery"
  }

  for _ in 0..2 {
    tab.click("Free mode")
    expect objects_out(tab) == ["vase", "key"] and saved_table(tab, none) == mine
    tab.reload()
  }
}
