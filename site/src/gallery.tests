import test_tabs { BrowserTab, TestColor, becomes_true, css, role }
import ./player {
  gallery_names, link_to, open_free_mode, open_sitter, play_rounds, save_as, verdict,
}
import ./puzzle { answer_layout }

with test_tabs

fn with_a_face_showing() -> BrowserTab {
  tab = open_free_mode(answer_layout(:ada))
  tab.click("Reverse the colors")
  tab
}

test "saved faces hang newest first, after a reload too, and a blank name gets a stand-in" {
  tab = with_a_face_showing()

  // The name has letters that are shortcuts, such as r, which would turn the colors back.
  save_as(tab, " Aunt Harriet ")
  expect tab.is_visible("“Aunt Harriet” is in the gallery.")
  save_as(tab, "  ")
  tab.reload()
  tab.click("Gallery")
  expect becomes_true(2s, () => gallery_names(tab) == ["Somebody", "Aunt Harriet"])

  picture = role(:img, "A portrait of Aunt Harriet")
  size = tab.bounding_box(picture).width
  expect tab.color_at(picture, size * 0.47, size * 0.34)
    == TestColor { r: 246, g: 236, b: 214, a: 255 }
}

test "a face that's given no name is called after its sitter or guest" {
  set_time_limit(120s)
  tab = open_sitter(:queen, answer_layout(:queen))
  tab.click("Reverse the colors")
  save_as(tab, " ")
  tab.visit(link_to("Vera", answer_layout(:ada)))
  play_rounds(tab, 6)
  tab.click("Reverse the colors")
  save_as(tab, "")
  tab.click("Gallery")
  expect gallery_names(tab) == ["Vera", "The Queen"]
}

test "canceling saves nothing" {
  tab = with_a_face_showing()
  tab.click("Save face")
  tab.type("Name", "Nobody")
  tab.click("Cancel")
  tab.click("Gallery")
  expect becomes_true(2s, () => tab.is_visible("Nobody here yet"))
}

test "opening a face puts it on the table, and Undo brings back what was there" {
  tab = with_a_face_showing()
  save_as(tab, "Vera")
  tab.click("Start over")
  tab.click("Gallery")

  // The table is out of sight, so this mustn't undo anything.
  tab.press("ctrl+z")
  tab.click("Open Vera")
  expect verdict(tab) == "The gap is closed." and tab.count(css(".on-table")) == 6
  tab.click("Undo")
  expect tab.count(css(".on-table")) == 0
}

test "a face can be downloaded, deleted and brought back" {
  tab = with_a_face_showing()
  save_as(tab, "Vera")
  tab.click("Gallery")
  tab.click("Download Vera")
  expect tab.downloads().size == 1
  expect tab.downloads()[0].name == "Vera.png" and tab.downloads()[0].body[1..4] == "PNG".bytes
  tab.click("Delete Vera")
  expect tab.is_visible("Nobody here yet")
  tab.click("Bring back")
  expect gallery_names(tab) == ["Vera"]
}

test "a face that the browser won't keep isn't said to be saved" {
  tab = with_a_face_showing()
  tab.set_storage_full(true)
  save_as(tab, "Vera")
  expect not tab.has_text(css("body"), "is in the gallery")
  expect tab.count(role(:alert)) > 0
}

test "a face that's saved after one that failed is said to be saved" {
  tab = with_a_face_showing()
  tab.set_storage_full(true)
  save_as(tab, "Vera")
  tab.set_storage_full(false)
  save_as(tab, "Walter")
  was_told = tab.is_visible("“Walter” is in the gallery.")
  tab.reload()
  tab.click("Gallery")
  expect becomes_true(2s, () => gallery_names(tab).has("Walter"))
  expect was_told
}

test "whichever saves fail, the faces that are said to be saved are those that are kept" {
  set_time_limit(120s)
  tab = with_a_face_showing()
  are_refused = each([true, false, true], [false, true, true], [true, true, false])
  var confirmed = Set<Text>()
  for i, is_refused in are_refused {
    tab.set_storage_full(is_refused)
    save_as(tab, "Face {i}")
    for earlier in 0..=i {
      if tab.is_visible("“Face {earlier}” is in the gallery.") { confirmed.add("Face {earlier}") }
    }

    expect confirmed.has("Face {i}") == not is_refused
  }

  tab.reload()
  tab.click("Gallery")
  expect becomes_true(2s, () => not gallery_names(tab).is_empty())
  expect gallery_names(tab).sorted() == confirmed.keys().sorted()
}
