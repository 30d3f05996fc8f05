import test_tabs { BrowserTab, becomes_true, css, role, wait }
import ./helpers { crowded, finished_with }
import ./piece { Pose }
import ./player {
  copied_link, finish_ada, gallery_names, guest_names, heading, likeness_shown, link_to, on_shelf,
  open_studio, play_layout, point, put_in_place, save_as, save_layout, saved_guests, stored_in,
}
import ./puzzle { answer_layout }
import ./tabletop { Entry }

with test_tabs

fn stored(tab: BrowserTab, keys: [Str]) -> List<Text?> { keys.map(it => tab.stored(:local, it)) }

test "a friend gets the puzzle and its name, and no progress and no face" {
  set_time_limit(120s)
  (tab, name, ada) = (open_studio(), "Zoë #1 & <b>李</b> 🙂", answer_layout(:ada))
  play_layout(tab, name, ada)
  for entry in ada.entries { put_in_place(tab, entry) }
  expect likeness_shown(tab) == 100

  friend = open_studio(at: copied_link(tab, name), browser: "friend")
  expect heading(friend) == "guest {name}" and guest_names(friend) == [name]
  expect on_shelf(friend).size == 6 and friend.is_visible("Close the gap to score.")
  expect friend.address() == "/" and saved_guests(friend).records.keys() == [ada]
  for entry in ada.entries { put_in_place(friend, entry) }
  expect likeness_shown(friend) == 100

  friend.click("Remove {name}")
  friend.reload()
  expect guest_names(friend) == []
  friend.click("Gallery")
  expect becomes_true(2s, () => friend.is_visible("Nobody here yet"))
}

test "fourteen objects and a name of forty Chinese characters make the trip" {
  set_time_limit(120s)
  (tab, name, saved) = (open_studio(), "李".repeat(40), crowded(:ada, 3))
  expect saved.entries.count(it => it.pose is not none) == 14
  save_layout(tab, name, saved)
  friend = open_studio(at: copied_link(tab, name), browser: "friend")
  expect heading(friend) == "guest {name}" and saved_guests(friend).records.keys() == [saved]
  expect tab.stored_keys(:local) == ["free-table"]
}

test "the same face is one guest by any name or link, and playing it disturbs nothing else" {
  set_time_limit(120s)
  tab = open_studio()
  finish_ada(tab)
  tab.click("Reverse the colors")
  save_as(tab, "Ada")
  for label in ["Gallery", "Open Ada", "New objects", "Reverse the colors"] { tab.click(label) }
  save_as(tab, "Again")

  // Free mode now has unsaved work.
  tab.click(role(:button, "spoon"))
  others = stored(tab, ["progress", "free-table"])
  for label in ["Gallery", "Play Ada"] { tab.click(label) }
  tab.click(role(:button, "vase"))
  (book, register) = (saved_guests(tab), stored(tab, ["guests"]))
  for is_pasted in [false, true, true] {
    tab.click("Gallery")
    expect gallery_names(tab) == ["Again", "Ada"]
    if is_pasted { tab.visit(copied_link(tab, "Again")) } else { tab.click("Play Again") }
    expect heading(tab) == "guest Ada" and guest_names(tab) == ["Ada"] and tab.address() == "/"
    expect tab.is_visible("vase, on the table") and tab.count(css("dialog")) == 0
    expect saved_guests(tab) == book and stored(tab, ["guests"]) == register
    expect stored(tab, ["progress", "free-table"]) == others
  }

  // So the page wasn't loaded again.
  expect tab.is_enabled("Undo")
}

test "a link that arrives during a drag takes the drag back" {
  tab = open_studio()
  tab.hover(role(:button, "teapot"))
  tab.pointer_down()
  point(tab, 140.0, 140.0)
  tab.visit(link_to("Vera", answer_layout(:ada)))
  tab.pointer_up()
  expect heading(tab) == "guest Vera" and on_shelf(tab).size == 6
  expect tab.stored(:local, "progress") is none
}

test "a damaged or forged link is refused, and all that's saved is as it was" {
  set_time_limit(120s)
  (tab, ada) = (open_studio(), answer_layout(:ada))
  play_layout(tab, "Ada", ada)
  link = copied_link(tab, "Ada")
  before = stored_in(tab)
  second_vase = Entry { design: ada.entries[0].design, pose: Pose { x: 25, y: 240 } }
  refused: List<Text> = [
    link[..3],
    link[..link.size - 1],
    "{link[..90]}%{link[91..]}",
    "{link[..2]}#{link[3..]}",
    link_to("Ada", finished_with(:ada, :goblet, 219, 153)),
    link_to("Ada", finished_with(:ada, :teapot, 60, 125)),
    link_to("Ada", Layout { ..ada, entries: [second_vase] + ada.entries }),
  ]

  for address in refused {
    wait(11s)
    expect tab.texts(css(".toast")) == []
    tab.visit(address)
    expect tab.is_visible("This link isn't a whole puzzle.") and tab.address() == "/"
    expect stored_in(tab) == before
    tab.hover(css("h1"))
  }

  tab.click(role(:button, "vase"))
  expect heading(tab) == "guest Ada" and on_shelf(tab).size == 5

  friend = open_studio(at: refused[1], browser: "friend")
  expect friend.is_visible("This link isn't a whole puzzle.") and friend.stored_keys(:local) == []
}

type RefusingCopier {}

RefusingCopier is Copier {
  fn write(self, text: Str) -> Copier.write { :refused }
}

test "a link that the browser won't copy is shown, to be copied by hand"
    with Copier = RefusingCopier {} {
  tab = open_studio()
  save_layout(tab, "Vera", answer_layout(:ada))
  tab.click("Copy link to Vera")
  expect tab.is_focused("Link") and tab.copied() is none
  expect tab.value("Link").ends_with(link_to("Vera", answer_layout(:ada)))
  tab.click("Done")
  expect tab.count(css("dialog")) == 0
}
