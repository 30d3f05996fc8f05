// Several tabs save at the same moment. A browser gives each tab its own copy of what's stored, and
// passes its writes on to the others a little later. So each tab here has a browser to itself, and
// `pass_on` does the rest.
import random
import test_tabs { BrowserTab, css, wait }
import ./guest { face_in }
import ./player { Stored, guest_names, heading, link_to, open_studio, play_rounds, stored_in }
import ./puzzle { solved_layout }
import ./sitters { Sitter }

with test_tabs

fn differences(before: Stored, after: Stored) -> List<(Text, Text?)> {
  (before.keys() + after.keys().filter(key => not before.has(key)))
    .filter(key => before.get(key) != after.get(key))
    .map(key => (copy key, copy after.get(key)))
}

// Tells every tab what they've all written since they agreed on `shared`. A later tab's write wins.
fn pass_on(tabs: [BrowserTab], edit shared: Stored) {
  for (key, text) in tabs.flat_map(tab => differences(shared, stored_in(tab))) {
    if text is some(written) { shared[key] = written } else { _ = shared.swap_remove(key) }
  }

  for tab in tabs {
    for (key, text) in differences(stored_in(tab), shared) { tab.store(:local, key, text) }
  }

  wait(1s)
  for tab in tabs { expect stored_in(tab) == shared }
}

const party: List<(Text, Sitter)> = [
  ("Vera", :ada), ("Otto", :senator), ("Pia", :pip), ("Quin", :queen),
]

fn load_links_together(invited: [(Text, Sitter)]) -> List<BrowserTab> {
  invited.map(((name, sitter)) => {
    open_studio(at: link_to(name, face_in(solved_layout(sitter))), browser: name, frame_rate: 2)
  })
}

test "links that load together each open as their own puzzle, and every tab lists them all" {
  set_time_limit(120s)
  invited = party[..each(2, 4)]
  var shared = Stored()
  tabs = load_links_together(invited)
  pass_on(tabs, edit shared)
  listed = guest_names(tabs[0])
  expect listed.sorted() == invited.map(it => copy it.0).sorted()
  for _ in 0..2 {
    for i, tab in tabs {
      expect heading(tab) == "guest {invited[i].0}" and guest_names(tab) == listed
      tab.reload()
    }
  }
}

test "a guest that came together with another stays removed" {
  set_time_limit(120s)
  var shared = Stored()
  tabs = load_links_together(party[..2])
  pass_on(tabs, edit shared)
  tabs[1].click("Remove Vera")
  pass_on(tabs, edit shared)
  for _ in 0..2 {
    expect tabs.map(tab => heading(tab)) == ["Ada", "guest Otto"]
    for tab in tabs {
      expect guest_names(tab) == ["Otto"]
      tab.reload()
    }
  }
}

// `out` is how many of the guest's objects are on its table.
type Standing = absent | listed(out: Int) | just_removed(out: Int)

// Takes one step with this tab's own guest, and returns how that guest should then stand.
fn take_a_step(tab: BrowserTab, name: Str, sitter: Sitter, was: Standing, coin: Bool) -> Standing {
  match was {
    :listed(out) if coin and out < 4 => {
      play_rounds(tab, 1, using: :keys)
      :listed(out + 1)
    }
    :listed(out) => {
      tab.press_in("Remove {name}", "enter")
      :just_removed(out)
    }
    :just_removed(out) if coin => {
      tab.click("Bring back")
      tab.press_in("Guest {name}", "enter")
      :listed(out)
    }
    :just_removed(_) => {
      tab.reload()
      :absent
    }
    :absent => {
      tab.visit(link_to(name, face_in(solved_layout(sitter))))
      :listed(0)
    }
  }
}

test "whatever tabs do to different guests at the same moment, none undoes another's work" {
  set_time_limit(120s)
  var rng = random.new(each(0..3)), shared = Stored()
  tabs = party[..3].map(((name, _)) => open_studio(browser: name, frame_rate: 2))
  var standings = List.filled(tabs.size, Standing.absent)
  for _ in 0..7 {
    for i, tab in tabs {
      standings[i] = take_a_step(tab, party[i].0, party[i].1, standings[i], rng.below(3) > 0)
    }

    var order = copy tabs
    rng.shuffle(edit order)
    pass_on(order, edit shared)
    listed = guest_names(tabs[0])
    for i, tab in tabs {
      name = party[i].0
      expect guest_names(tab) == listed and listed.has(name) == (standings[i] is :listed(_))
      if standings[i] is :listed(out) {
        expect heading(tab) == "guest {name}" and tab.count(css(".on-table")) == out
      }
    }
  }
}

test "a tab stays with its link's guest only until somebody else is chosen there" {
  set_time_limit(120s)
  var shared = Stored()
  tabs = load_links_together(party[..2])
  pass_on(tabs, edit shared)
  for label in ["Free mode", "Sitters"] { tabs[0].click(label) }
  expect heading(tabs[0]) == "guest Vera"
  tabs[0].click("Pip")
  tabs[0].reload()
  expect heading(tabs[0]) == "Pip"
}
