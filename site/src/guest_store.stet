// Keeps the guest book in the browser: a key for each guest, and a register for the rest.
import json { Json }
import storage
import widgets/toasts
import ./guest_book { GuestBook, GuestRecord }
import ./guest_keys
import ./tabletop { Layout }

// `latest` is the guest that was played last, unless a sitter was. An earlier version kept every
// guest here too. Those `old_records` are never rewritten, and each counts until its guest has a
// key.
data Register {
  old_records: Map<Layout, GuestRecord> = Map(),
  arrivals: Int = 0,
  latest: Layout? = none,
}

Register is Json { old_records as "cards" }

live register = storage.slot("guests", Register {}, on.outside_change: read_again())
live other_tabs = storage.watch(guest_keys.prefix, on.outside_change: read_again())

pub live book = guest_keys.laid_over(@register.value.old_book())
pub live latest = @register.value.latest

fn Register.old_book(self) -> GuestBook { GuestBook { records: @old_records, arrivals: @arrivals } }

// If a removed guest has an old record, it keeps its key, or that record would count again.
fn set_key(blueprint: Layout, record: GuestRecord?) {
  if record is none and not @register.value.old_records.has(blueprint) {
    guest_keys.remove(blueprint)
  } else {
    guest_keys.set(blueprint, record)
  }
}

pub fn read_again() {
  @register.read_again()
  guest_keys.read_again()
}

// Changes the newest book, and saves the record of this one guest.
pub fn change<R: Owned>(blueprint: Layout, make_change: fn(edit GuestBook) -> R) -> R {
  read_again()
  var changed = copy @book
  outcome = make_change(edit changed)
  record = copy changed.records.get(blueprint)
  if record != @book.records.get(blueprint) { set_key(blueprint, record) }
  is_saved = guest_keys.save()
  count_arrivals(changed.arrivals)
  if not is_saved { report_failure() }
  outcome
}

fn count_arrivals(arrivals: Int) {
  if arrivals <= @register.value.arrivals { return }
  @register.change(it => it.arrivals = max(it.arrivals, arrivals))
}

pub fn set_latest(blueprint: Layout?) { @register.change(it => it.latest = copy blueprint) }

// A key that's held down would otherwise pile up a notice for each repeat.
action report_failure() {
  skip if running

  toasts.show("Your changes couldn't be saved on this device.", kind: :error, duration: 10s)
  await sleep(10s)
}
