import test_tabs { BrowserTab, role, wait }
import ./guest { blueprint_of }
import ./player {
  guest_names, heading, likeness_shown, on_shelf, open_studio, play_layout, stored_in,
}
import ./puzzle { answer_layout }
import ./sitters { Sitter }

with test_tabs

// This reads the stored text for itself, apart from the page's own reading of it.
pub fn book_stored_in(tab: BrowserTab) -> GuestBook {
  var found = json.decode<Register>(stored_in(tab)["guests"]).old_book()
  for key, text in stored_in(tab) {
    blueprint = json.decode<Layout>(key.strip_prefix("guest/") else continue)
    found.set_record(blueprint, json.decode<GuestRecord?>(text))
  }

  found
}

pub fn key_for(blueprint: Layout) -> Text { "guest/{json.encode(blueprint)}" }

// An earlier version kept every guest under the one key "guests".
pub type SavedBy = this_version | earlier_version

// Stores a book's guests as another tab would have.
pub fn store_guests(tab: BrowserTab, book: GuestBook, saved_by: SavedBy, latest: Layout? = none) {
  var saved = Register { arrivals: book.arrivals, latest }
  match saved_by {
    :this_version => for blueprint, record in book.records {
      tab.store(:local, key_for(blueprint), json.encode(record))
    }
    :earlier_version => saved.old_records = book.records
  }

  tab.store(:local, "guests", json.encode(saved))
}

test "guests that an earlier version saved are kept, and can be played, removed and brought back" {
  set_time_limit(120s)
  var earlier = GuestBook {}
  for (name, sitter) in [("Vera", Sitter.ada), ("Otto", :senator), ("Pia", :pip)] {
    blueprint = blueprint_of(answer_layout(sitter))
    earlier.admit(name, blueprint)
    earlier.keep_table(blueprint, blueprint, 100)
  }

  tab = open_studio()
  store_guests(tab, earlier, :earlier_version, latest: answer_layout(:ada))
  tab.reload()
  expect heading(tab) == "guest Vera" and likeness_shown(tab) == 100
  for label in ["Start over", "Remove Otto", "Bring back", "Remove Pia"] { tab.click(label) }
  play_layout(tab, "Quin", answer_layout(:queen))
  tab.reload()
  expect guest_names(tab) == ["Vera", "Otto", "Quin"]
  tab.click("Guest Vera, best 100%")
  expect on_shelf(tab).size == 6
  tab.click("Guest Otto, best 100%")
  expect likeness_shown(tab) == 100
}

test "a newcomer comes after a removed guest that's brought back, and a removal frees its room" {
  set_time_limit(120s)
  tab = open_studio()
  play_layout(tab, "Otto", answer_layout(:senator))
  tab.click("Remove Otto")
  expect tab.stored_keys(:local).count(key => key.starts_with("guest/")) == 0
  play_layout(tab, "Vera", answer_layout(:ada))
  tab.click("Bring back")
  expect book_stored_in(tab).records.values().map(it => (copy it.name, it.place)).sorted()
    == [("Otto", 0), ("Vera", 1)]
}

test "a table that the browser wouldn't keep is saved with the next change to any guest" {
  set_time_limit(120s)
  tab = open_studio()
  play_layout(tab, "Vera", answer_layout(:ada))
  tab.set_storage_full(true)
  tab.click(role(:button, "vase"))
  expect tab.is_visible("Your changes couldn't be saved on this device.")
  tab.set_storage_full(false)
  wait(11s)
  play_layout(tab, "Otto", answer_layout(:senator))
  tab.reload()
  tab.click("Guest Vera")
  expect tab.is_visible("vase, on the table")
}

test "a key or a record that can't be read is passed over" {
  tab = open_studio()
  tab.store(:local, "guest/nobody", "null")
  tab.store(:local, key_for(answer_layout(:senator)), "[")
  play_layout(tab, "Vera", answer_layout(:ada))
  expect guest_names(tab) == ["Vera"]
}
