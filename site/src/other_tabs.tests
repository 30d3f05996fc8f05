// What one tab does about the work of another.
import json
import random
import test_tabs { BrowserTab, css, role, wait }
import ./guest { blueprint_of }
import ./guest_store { key_for }
import ./player {
  Stored, drag_from_shelf, guest_names, heading, likeness_shown, link_to, on_shelf, open_sitter,
  open_studio, play_layout, play_rounds, point, saved_guests, saved_progress, saved_table, selected,
  stored_in, undo_all,
}
import ./progress { Progress }
import ./puzzle { answer_layout }
import ./sitters { Sitter }
import ./tabletop { Layout }

with test_tabs

// Another tab saves a table while this one is in the middle of something.
type Doing = nothing | nudging | dragging | undoing | browsing | sleeping

fn begin(tab: BrowserTab, doing: Doing) {
  tab.click(role(:button, "goblet"))
  match doing {
    :nothing => {}
    :nudging => tab.press("shift+up")
    :dragging => {
      tab.hover(role(:button, "teapot"))
      tab.pointer_down()
      point(tab, 140.0, 140.0)
    }
    :undoing => tab.click("Undo")
    :browsing => tab.click("Gallery")
    :sleeping => tab.hide()
  }
}

fn finish(tab: BrowserTab, doing: Doing, room: Str) {
  match doing {
    :nothing | :nudging | :undoing => {}
    :dragging => {
      point(tab, 145.0, 140.0)
      tab.pointer_up()
    }
    :browsing => tab.click(room)
    :sleeping => tab.show()
  }
}

fn save_elsewhere(tab: BrowserTab, sitter: Sitter?, layout: Layout, is_heard: Bool = true) {
  playing =
    sitter else return tab.store(:local, "free-table", json.encode(layout), is_heard: is_heard)
  var progress =
    json.decode<Progress>(tab.stored(:local, "progress") else panic("nothing is saved"))
  progress.keep_table(playing, layout, none)
  tab.store(:local, "progress", json.encode(progress), is_heard: is_heard)
}

test "whatever a tab is doing, it carries on from the table that another tab has left" {
  set_time_limit(120s)
  (sitter, room) = each((some(Sitter.ada), "Sitters"), (none, "Free mode"))
  doing = each(Doing.all)
  var theirs = answer_layout(:ada)
  theirs.entries[0].pose = none
  tab = open_studio()
  tab.click(room)
  begin(tab, doing)
  save_elsewhere(tab, sitter, theirs, is_heard: doing != :sleeping)
  finish(tab, doing, room)
  expect saved_table(tab, sitter) == theirs
  expect tab.count(css(".on-table")) == 5 and on_shelf(tab) == ["vase"]
  expect tab.is_disabled("Undo") and tab.is_disabled("Redo")

  tab.click(role(:button, "vase"))
  expect saved_table(tab, sitter).entries[1..] == theirs.entries[1..] and on_shelf(tab) == []
  tab.click("Undo")
  expect saved_table(tab, sitter) == theirs
}

test "another tab's work on another table disturbs nothing here" {
  set_time_limit(120s)
  doing = each(Doing.nothing, Doing.nudging, Doing.dragging)
  tab = open_studio()
  begin(tab, doing)
  save_elsewhere(tab, each(some(Sitter.pip), none), answer_layout(:pip))
  finish(tab, doing, "Sitters")
  wait(1s)
  expect tab.count(css(".on-table")) == (if doing == :dragging { 6 } else { 5 })
  undo_all(tab)
  expect on_shelf(tab) == ["goblet", "teapot"]
}

test "nor does a save that this tab hasn't heard of, which it finds as it saves a move" {
  set_time_limit(120s)
  tab = open_studio()
  tab.click(role(:button, "goblet"))
  save_elsewhere(tab, :pip, answer_layout(:pip), is_heard: false)
  tab.click(role(:button, "teapot"))
  expect on_shelf(tab) == [] and selected(tab) == ["teapot"]
  expect saved_table(tab, :pip) == answer_layout(:pip)
  undo_all(tab)
  expect on_shelf(tab) == ["goblet", "teapot"]
}

test "a table that the browser won't save isn't lost by looking away, or to another tab's table" {
  set_time_limit(120s)
  room = each("Sitters", "Free mode")
  tab = open_studio()
  tab.click(room)
  tab.click(role(:button, "goblet"))
  tab.set_storage_full(true)
  tab.click(role(:button, "teapot"))
  tab.hide()
  tab.show()
  wait(1s)
  expect tab.is_visible("teapot, on the table")

  tab.set_storage_full(false)
  var progress = Progress {}
  if tab.stored(:local, "progress") is some(text) { progress = json.decode<Progress>(text) }
  progress.keep_table(:pip, answer_layout(:pip), none)
  tab.store(:local, "progress", json.encode(progress))
  wait(1s)
  expect tab.is_visible("teapot, on the table")
}

test "two tabs that play different sitters keep each other's work" {
  (first, second) = (open_studio(), open_studio())
  second.click("Pip")
  first.click(role(:button, "goblet"))
  wait(1s)
  second.click(role(:button, "boot"))
  wait(1s)
  first.reload()
  expect first.is_visible("boot, on the table")
  first.click("Ada")
  expect on_shelf(first) == ["teapot"]
}

test "two tabs that play the same sitter keep the better score, whichever is saved last" {
  first = open_sitter(:pip, answer_layout(:pip))
  second = open_studio()
  first.click(role(:button, "goblet"))
  expect likeness_shown(first) == 96
  second.click(role(:button, "goblet, on the table"))
  second.click("Put back")
  drag_from_shelf(second, "goblet", 135.0, 140.0)
  expect likeness_shown(first) == 66 and likeness_shown(second) == 66
  expect saved_progress(first).best_for(:pip) == 96
  expect first.is_visible("Pip, best 96%") and second.is_visible("Pip, best 96%")
}

test "a move in one tab doesn't throw away what was done in another" {
  first = open_studio()
  first.hide()
  second = open_studio()
  second.click(role(:button, "goblet"))
  second.hide()
  first.show()
  first.click(role(:button, "teapot"))
  first.close()
  second.show()
  second.reload()
  expect on_shelf(second) == []
}

test "another tab follows Put it there, and loses the outline that it was showing" {
  (first, second) = (open_studio(), open_studio())
  second.click("Hint")
  play_rounds(first, 1)
  expect on_shelf(second) == ["teapot"] and second.is_disabled("Put it there")
  play_rounds(second, 1)
  expect likeness_shown(first) == 97
}

test "a guest is still there after a visit to free mode, and another tab follows its table" {
  set_time_limit(120s)
  first = open_studio()
  play_layout(first, "Vera", answer_layout(:ada))
  second = open_studio()
  first.click(role(:button, "vase"))
  second.click(role(:button, "pipe"))
  expect on_shelf(first) == ["goblet", "teapot", "scissors", "shoe"] and first.is_disabled("Undo")
  first.click("Free mode")
  second.click("Undo")
  first.click("Sitters")
  expect heading(first) == "guest Vera" and on_shelf(first).size == 5
}

test "two tabs that play different guests keep each other's work" {
  set_time_limit(120s)
  (first, second) = (open_studio(), open_studio())
  play_layout(first, "Vera", answer_layout(:ada))
  play_layout(second, "Walter", answer_layout(:senator))
  for tab in [first, second] { tab.click(role(:button, "pipe")) }
  for tab in [first, second] { tab.click(role(:button, "teapot")) }
  first.click("Undo")
  book = saved_guests(first)
  tables = book.oldest_first().map(blueprint => book.layout_for(blueprint))
  expect tables.map(it => it.entries.count(entry => entry.pose is not none)) == [1, 2]
}

type DoingWithGuest =
  | dragging
  | nudging
  | browsing
  | playing_freely
  | sleeping
  | moving_unaware
  | choosing_unaware

test "whatever a tab is doing when its guest is removed elsewhere, it goes to Ada's own table" {
  set_time_limit(120s)
  (tab, doing) = (open_studio(), each(DoingWithGuest.all))
  tab.click("The Queen")

  // This guest has Ada's objects and eye, so its table would pass for hers.
  play_layout(tab, "Vera", answer_layout(:ada))
  tab.click(role(:button, "vase"))
  expect saved_guests(tab).records.size == 1
  match doing {
    :dragging => {
      tab.hover(role(:button, "teapot"))
      tab.pointer_down()
      point(tab, 140.0, 140.0)
    }
    :nudging => tab.press("up")
    :browsing => tab.click("Gallery")
    :playing_freely => tab.click("Free mode")
    :sleeping => tab.hide()
    :moving_unaware => {}
    :choosing_unaware => tab.click("Pip")
  }

  is_heard = doing is :dragging | :nudging | :browsing | :playing_freely
  tab.store(:local, key_for(answer_layout(:ada)), none, is_heard: is_heard)
  match doing {
    :dragging => tab.pointer_up()
    :nudging => {}
    :browsing | :playing_freely => tab.click("Sitters")
    :sleeping => tab.show()
    :moving_unaware => tab.click(role(:button, "pipe"))
    :choosing_unaware => tab.click("Guest Vera")
  }

  expect saved_guests(tab).records.is_empty() and saved_progress(tab).layouts.is_empty()
  expect heading(tab) == "Ada" and on_shelf(tab) == ["goblet", "teapot"] and tab.is_disabled("Undo")
}

test "a tab that opened a link comes back to its guest, and the others to whoever was played last" {
  set_time_limit(120s)
  first = open_studio(at: link_to("Vera", answer_layout(:ada)))
  second = open_studio()
  expect heading(second) == "guest Vera"
  second.click("The Queen")
  for tab in [first, second] { tab.reload() }
  expect [first, second, open_studio()].map(tab => heading(tab))
    == ["guest Vera", "The Queen", "The Queen"]
}

// In the rest, several tabs save at the same moment. A browser gives each tab its own copy of
// what's stored, and passes its writes on to the others a little later. So each tab here has a
// browser to itself, and `pass_on` imitates that.

fn differences(before: Stored, after: Stored) -> List<(Text, Text?)> {
  (before.keys() + after.keys().filter(key => not before.has(key)))
    .filter(key => before.get(key) != after.get(key))
    .map(key => (copy key, copy after.get(key)))
}

// Tells every tab what they've all written since they agreed on `shared`. A later tab's write wins.
fn pass_on(tabs: [BrowserTab], edit shared: Stored) {
  for (key, text) in tabs.flat_map(tab => differences(shared, stored_in(tab))) {
    if text is some(written) { shared[key] = written } else { _ = shared.swap_remove(key) }
  }

  for tab in tabs {
    for (key, text) in differences(stored_in(tab), shared) { tab.store(:local, key, text) }
  }

  wait(1s)
  for tab in tabs { expect stored_in(tab) == shared }
}

const party: List<(Text, Sitter)> = [
  ("Vera", :ada), ("Otto", :senator), ("Pia", :pip), ("Quin", :queen),
]

fn load_links_together(invited: [(Text, Sitter)]) -> List<BrowserTab> {
  invited.map(((name, sitter)) => {
    open_studio(
      at: link_to(name, blueprint_of(answer_layout(sitter))),
      browser: name,
      frame_rate: 2,
    )
  })
}

test "links that load together each open as their own puzzle, and every tab lists them all" {
  set_time_limit(120s)
  invited = party[..each(2, 4)]
  var shared = Stored()
  tabs = load_links_together(invited)
  pass_on(tabs, edit shared)
  listed = guest_names(tabs[0])
  expect listed.sorted() == invited.map(it => copy it.0).sorted()
  for _ in 0..2 {
    for i, tab in tabs {
      expect heading(tab) == "guest {invited[i].0}" and guest_names(tab) == listed
      tab.reload()
    }
  }
}

test "a guest that came together with another stays removed" {
  set_time_limit(120s)
  var shared = Stored()
  tabs = load_links_together(party[..2])
  pass_on(tabs, edit shared)
  tabs[1].click("Remove Vera")
  pass_on(tabs, edit shared)
  for _ in 0..2 {
    expect tabs.map(tab => heading(tab)) == ["Ada", "guest Otto"]
    for tab in tabs {
      expect guest_names(tab) == ["Otto"]
      tab.reload()
    }
  }
}

// `out` is how many of the guest's objects are on its table.
type Standing = absent | listed(out: Int) | just_removed(out: Int)

// Takes one step with this tab's own guest, and returns how that guest should then stand.
fn take_a_step(tab: BrowserTab, name: Str, sitter: Sitter, was: Standing, coin: Bool) -> Standing {
  match was {
    :listed(out) if coin and out < 4 => {
      play_rounds(tab, 1, using: :keys)
      :listed(out + 1)
    }
    :listed(out) => {
      tab.press_in("Remove {name}", "enter")
      :just_removed(out)
    }
    :just_removed(out) if coin => {
      tab.click("Bring back")
      tab.press_in("Guest {name}", "enter")
      :listed(out)
    }
    :just_removed(_) => {
      tab.reload()
      :absent
    }
    :absent => {
      tab.visit(link_to(name, blueprint_of(answer_layout(sitter))))
      :listed(0)
    }
  }
}

test "whatever tabs do to different guests at the same moment, none undoes another's work" {
  set_time_limit(120s)
  var rng = random.new(each(0..3)), shared = Stored()
  tabs = party[..3].map(((name, _)) => open_studio(browser: name, frame_rate: 2))
  var standings = List.filled(tabs.size, Standing.absent)
  for _ in 0..7 {
    for i, tab in tabs {
      standings[i] = take_a_step(tab, party[i].0, party[i].1, standings[i], rng.below(3) > 0)
    }

    var order = copy tabs
    rng.shuffle(edit order)
    pass_on(order, edit shared)
    listed = guest_names(tabs[0])
    for i, tab in tabs {
      name = party[i].0
      expect guest_names(tab) == listed and listed.has(name) == (standings[i] is :listed(_))
      if standings[i] is :listed(out) {
        expect heading(tab) == "guest {name}" and tab.count(css(".on-table")) == out
      }
    }
  }
}

test "a tab stays with its link's guest only until somebody else is chosen there" {
  set_time_limit(120s)
  var shared = Stored()
  tabs = load_links_together(party[..2])
  pass_on(tabs, edit shared)
  for label in ["Free mode", "Sitters"] { tabs[0].click(label) }
  expect heading(tabs[0]) == "guest Vera"
  tabs[0].click("Pip")
  tabs[0].reload()
  expect heading(tabs[0]) == "Pip"
}
