// Keeps the guest book in the browser. If two tabs write one key at the same moment, one write is
// lost, so each guest's card has a key of its own.
import json
import storage
import widgets/toasts
import ./guest_book { Card, GuestBook }
import ./tabletop { Layout }

// The rest of a card's key is its guest's face.
const prefix = "guest/"

// The cards' texts, by key. Writing none removes a key.
type Texts = Map<Text, Text?>

pub helper guest_store(on.outside_change) {
  // This has `latest` and `arrivals`. Any cards in it are from an earlier version, and are never
  // rewritten. Each counts until its guest has a key.
  live common = storage.slot("guests", GuestBook {}, on.outside_change: catch_up())
  live other_tabs = storage.watch(prefix, on.outside_change: catch_up())
  var stored = stored_texts()

  // These are tried again with the next change, unless another tab has saved that guest by then.
  var unsaved = Texts()

  pub live book = book_of(@common.value, @stored, @unsaved)

  pub fn read_again() {
    @common.read_again()
    fresh = stored_texts()
    @unsaved.retain((key, _) => fresh.get(key) == @stored.get(key))
    @stored = fresh
  }

  fn catch_up() {
    read_again()
    on.outside_change()
  }

  // Changes the newest book, and saves the card of this one guest.
  pub fn change<R: Owned>(face: Layout, make_change: fn(edit GuestBook) -> R) -> R {
    read_again()
    var changed = copy @book
    outcome = make_change(edit changed)
    card = copy changed.cards.get(face)
    if card != @book.cards.get(face) {
      // An earlier version's card is hidden by a null.
      is_needed = card is not none or @common.value.cards.has(face)
      @unsaved["{prefix}{json.encode(face)}"] = if is_needed { json.encode(card) } else { none }
    }

    @unsaved.retain((key, text) => not Storage.set(:local, key, text))
    @stored = stored_texts()
    arrivals = changed.arrivals
    if arrivals > @common.value.arrivals {
      @common.change(it => it.arrivals = max(it.arrivals, arrivals))
    }

    if not @unsaved.is_empty() { report_failure() }
    outcome
  }

  pub fn set_latest(face: Layout?) { @common.change(it => it.latest = copy face) }
}

fn stored_texts() -> Texts {
  keys = Storage.keys(:local).filter(key => key.starts_with(prefix))
  Map.of(keys, key => (copy key, Storage.get(:local, key)))
}

// Guests that came together can share a place. The keys are sorted, so every tab lists those alike.
fn book_of(common: GuestBook, stored: Texts, unsaved: Texts) -> GuestBook {
  var book = copy common, texts = copy stored
  for key, text in unsaved { texts[key] = text }
  for key in texts.keys().sorted() {
    face = json.try_decode<Layout>(key[prefix.size..]) else continue
    card = json.try_decode<Card?>(texts[key] else continue) else continue
    book.set_card(face, card)
  }

  book
}

// A key that's held down would otherwise pile up a notice for each repeat.
action report_failure() {
  skip if running

  toasts.show("Your changes couldn't be saved on this device.", kind: :error, duration: 10s)
  await sleep(10s)
}
