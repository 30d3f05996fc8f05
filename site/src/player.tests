// Helpers for page tests. Places on the table are in cells.
import json
import test_tabs { BoundingBox, BrowserTab, TestColor, css, open_blank_tab, role, wait }
import ./guest_book { GuestBook }
import ./guest_store { book_stored_in }
import ./link { forged }
import ./progress { Progress }
import ./puzzle { answer_layout }
import ./sitters { Sitter }
import ./tabletop { Entry, Layout }
import ./vector { Vector }

pub data Screen { width: Int, height: Int, is_touched: Bool = false }

// All that a browser has in its local storage.
pub type Stored = Map<Text, Text>

// Tabs in the same `browser` share their storage. `stored` is put there before the page loads.
pub fn open_studio(
  at: Str = "/",
  browser: Str = "tab",
  screen: Screen? = none,
  stored: Stored = Map(),
  frame_rate: Int = 10,
) -> BrowserTab {
  tab = open_blank_tab(browser: browser)
  tab.set_frame_rate(frame_rate)
  if screen is some(Screen { width, height, is_touched }) {
    if is_touched { tab.add_touch_screen() }
    tab.resize(width, height)
  }

  for key, text in stored { tab.store(:local, key, text) }
  tab.visit(at)
  wait(200ms)
  tab
}

pub fn stored_in(tab: BrowserTab) -> Stored {
  Map.of(
    tab.stored_keys(:local),
    key => (copy key, tab.stored(:local, key) else panic("it's gone")),
  )
}

// The address of a link that's well formed, whatever it holds.
pub fn link_to(name: Text, layout: Layout) -> Text { "/#{forged(name, layout)}" }

pub fn is_in_sight(box: BoundingBox, screen: Screen) -> Bool {
  box.height > 0.0
    and 0.0 <= box.y <= F64(screen.height) - box.height
    and 0.0 <= box.x <= F64(screen.width) - box.width
}

fn cell_size(tab: BrowserTab) -> F64 { tab.bounding_box(css("#stage")).width / 300.0 }

pub fn color_on(tab: BrowserTab, canvas: Str, x: F64, y: F64) -> TestColor {
  wait(200ms)
  tab.color_at(css(canvas), x * cell_size(tab), y * cell_size(tab))
}

pub fn colors_on(tab: BrowserTab, canvas: Str, places: [Vector]) -> List<TestColor> {
  wait(200ms)
  size = cell_size(tab)
  places.map(place => tab.color_at(css(canvas), place.x * size, place.y * size))
}

pub fn verdict(tab: BrowserTab) -> Text { tab.texts(css(".verdict")).join("") }

// This is none unless a likeness is showing.
pub fn likeness_shown(tab: BrowserTab) -> Int? {
  (try tab.texts(css(".likeness strong")).join("").strip_suffix("%")).to_int()
}

pub fn point(tab: BrowserTab, x: F64, y: F64) {
  tab.point_at(css("#stage"), x * cell_size(tab), y * cell_size(tab))
}

pub fn finger_down_at(tab: BrowserTab, x: F64, y: F64) {
  tab.finger_down(css("#stage"), x * cell_size(tab), y * cell_size(tab))
}

pub fn finger_to(tab: BrowserTab, x: F64, y: F64) {
  tab.finger_move(css("#stage"), x * cell_size(tab), y * cell_size(tab))
}

pub fn click_table(tab: BrowserTab, x: F64, y: F64) {
  point(tab, x, y)
  tab.pointer_down()
  tab.pointer_up()
}

pub fn drag(tab: BrowserTab, from: (F64, F64), to: (F64, F64)) {
  point(tab, from.0, from.1)
  tab.pointer_down()
  point(tab, to.0, to.1)
  tab.pointer_up()
}

pub fn drag_from_shelf(tab: BrowserTab, name: Str, x: F64, y: F64) {
  tab.hover(role(:button, name))
  tab.pointer_down()
  point(tab, x, y)
  tab.pointer_up()
}

// The names of the objects that are still on the shelf.
pub fn on_shelf(tab: BrowserTab) -> List<Text> { tab.texts(css(".objects button:not(.on-table)")) }

pub fn selected(tab: BrowserTab) -> List<Text> { tab.texts(css(".objects [aria-pressed=true]")) }

// What the card says about hints and spares.
pub fn remarks(tab: BrowserTab) -> List<Text> { tab.texts(css(".report [role=status] p")) }

pub type Input = mouse | keys | touch

// A round is Hint and then Put it there.
pub fn play_rounds(tab: BrowserTab, count: Int, using: Input = :mouse) {
  for _ in 0..count {
    for (label, key) in [("Hint", "h"), ("Put it there", "shift+h")] {
      match using {
        :mouse => tab.click(label)
        :keys => tab.press(key)
        :touch => tab.tap(label)
      }
    }
  }
}

pub fn undo_all(tab: BrowserTab) {
  while tab.is_enabled("Undo") { tab.click("Undo") }
}

// The teapot's knob starts about 44 cells above it, and this swings it round by about 105 degrees.
pub fn finish_ada(tab: BrowserTab) {
  drag_from_shelf(tab, "goblet", 221.0, 150.0)
  drag_from_shelf(tab, "teapot", 140.0, 140.0)
  drag(tab, (140.0, 96.0), (180.0, 151.0))
  drag(tab, (140.0, 140.0), (62.0, 120.0))
}

// Whether an object's own color shows here, and not just the dark cloth.
pub fn is_covered(tab: BrowserTab, x: F64, y: F64) -> Bool {
  color = color_on(tab, "#cloth", x, y)
  color.r + color.g + color.b > 260
}

// Opens free mode on a table that was left with this layout.
pub fn open_free_mode(layout: Layout) -> BrowserTab {
  tab = open_studio()
  tab.store(:local, "free-table", json.encode(layout))
  tab.click("Free mode")
  tab
}

// Opens a sitter's table that was left with this layout, and has no best score.
pub fn open_sitter(sitter: Sitter, layout: Layout) -> BrowserTab {
  tab = open_studio()
  return_to(tab, sitter, layout)
  tab
}

pub fn return_to(tab: BrowserTab, sitter: Sitter, layout: Layout) {
  var progress = Progress { latest: sitter }
  progress.keep_table(sitter, layout, none)
  tab.store(:local, "progress", json.encode(progress))
  tab.reload()
}

pub fn save_as(tab: BrowserTab, name: Str) {
  tab.click("Save face")
  tab.type("Name", name)
  tab.press("enter")
  wait(1s)
}

// Saves a finished sitter's face under that sitter's name.
pub fn save_finished(tab: BrowserTab, sitter: Sitter) {
  return_to(tab, sitter, answer_layout(sitter))
  tab.click("Reverse the colors")
  save_as(tab, sitter.title)
}

pub fn saved_progress(tab: BrowserTab) -> Progress {
  wait(1s)
  json.decode<Progress>(tab.stored(:local, "progress") else panic("nothing is saved"))
}

// The table that's saved for a sitter, or for free mode.
pub fn saved_table(tab: BrowserTab, sitter: Sitter?) -> Layout {
  if sitter is some(playing) { return saved_progress(tab).layout_for(playing) }
  wait(1s)
  json.decode<Layout>(tab.stored(:local, "free-table") else panic("nothing is saved"))
}

pub fn saved_guests(tab: BrowserTab) -> GuestBook {
  wait(1s)
  book_stored_in(tab)
}

// Saves a face from free mode, and leaves the tab in the gallery.
pub fn save_layout(tab: BrowserTab, name: Str, layout: Layout) {
  tab.click("Sitters")
  tab.store(:local, "free-table", json.encode(layout))
  tab.click("Free mode")
  tab.click("Reverse the colors")
  save_as(tab, name)
  tab.click("Gallery")

  // The notice would cover the buttons in its corner.
  wait(6s)
}

pub fn play_layout(tab: BrowserTab, name: Str, layout: Layout) {
  save_layout(tab, name, layout)
  tab.click("Play {name}")
}

// Takes an object from the shelf, turns it roughly on the way, and lets go near the entry's place.
pub fn put_in_place(tab: BrowserTab, entry: Entry) {
  pose = entry.pose else return
  tab.hover(role(:button, entry.design.kind.name))
  tab.pointer_down()
  point(tab, 150.0, 145.0)
  key = if pose.angle < 180 { "shift+e" } else { "shift+q" }
  for _ in 0..(min(pose.angle, 360 - pose.angle) + 7) / 15 { tab.press(key) }
  point(tab, F64(pose.x + 1), F64(pose.y - 1))
  tab.pointer_up()
}

// Who is being played, and whether that's a guest.
pub fn heading(tab: BrowserTab) -> Text {
  name = tab.texts(css(".report h2")).join("")
  if tab.has_text(css(".report hgroup p"), "A guest") { "guest {name}" } else { name }
}

pub fn gallery_names(tab: BrowserTab) -> List<Text> { tab.texts(css(".wall h2")) }
pub fn guest_names(tab: BrowserTab) -> List<Text> { tab.texts(css(".guests .name")) }

// Returns the link from its path on, which is what `visit` takes.
pub fn copied_link(tab: BrowserTab, name: Str) -> Text {
  tab.click("Copy link to {name}")
  link = tab.copied() else panic("nothing was copied")
  (site, some(puzzle)) = link.cut_text("/#") else panic("the link has no puzzle")
  expect site.starts_with("http") and site.bytes.count(it => it == '/') == 2
  expect puzzle.size <= 1000
  "/#{puzzle}"
}
