// Keeps the guest book in the browser. If two tabs write one key at the same moment, one write is
// lost, so each guest's card has a key of its own.
import json
import storage
import widgets/toasts
import ./guest_book { Card, GuestBook }
import ./tabletop { Layout }

// The rest of a card's key is its guest's blueprint.
const prefix = "guest/"

// What's under one guest's key. Saving a leaf that has no text removes the key.
data Leaf { blueprint: Layout, card: Card?, text: Text? }
type Leaves = Map<Text, Leaf>

pub helper guest_store() {
  // This has `latest` and `arrivals`. Any cards in it are from an earlier version, and are never
  // rewritten. Each counts until its guest has a key.
  live common = storage.slot("guests", GuestBook {}, on.outside_change: read_again())
  live other_tabs = storage.watch(prefix, on.outside_change: read_again())
  var stored = stored_leaves(Leaves())

  // These are tried again with the next change, unless another tab has saved that guest by then.
  var unsaved = Leaves()

  pub live book = book_of(@common.value, @stored, @unsaved)

  pub fn read_again() {
    @common.read_again()
    fresh = stored_leaves(@stored)
    @unsaved.retain((key, _) => fresh.get(key)?.text == @stored.get(key)?.text)
    @stored = fresh
  }

  // Changes the newest book, and saves the card of this one guest.
  pub fn change<R: Owned>(blueprint: Layout, make_change: fn(edit GuestBook) -> R) -> R {
    read_again()
    var changed = copy @book
    outcome = make_change(edit changed)
    card = copy changed.cards.get(blueprint)
    if card != @book.cards.get(blueprint) {
      // An earlier version's card is hidden by a null.
      is_needed = card is not none or @common.value.cards.has(blueprint)
      text = if is_needed { some(json.encode(card)) } else { none }
      @unsaved["{prefix}{json.encode(blueprint)}"] = Leaf { blueprint, card, text }
    }

    @unsaved.retain((key, leaf) => not Storage.set(:local, key, leaf.text))
    @stored = stored_leaves(@stored)
    arrivals = changed.arrivals
    if arrivals > @common.value.arrivals {
      @common.change(it => it.arrivals = max(it.arrivals, arrivals))
    }

    if not @unsaved.is_empty() { report_failure() }
    outcome
  }

  pub fn set_latest(blueprint: Layout?) { @common.change(it => it.latest = copy blueprint) }
}

fn read_leaf(key: Str, text: Str) -> Leaf? {
  blueprint = try json.try_decode<Layout>(try key.strip_prefix(prefix))
  Leaf { blueprint, card: try json.try_decode<Card?>(text), text }
}

// Decoding every card would slow each move, so this decodes only those that have changed.
fn stored_leaves(known: Leaves) -> Leaves {
  var leaves = Leaves()
  for key in Storage.keys(:local).filter(key => key.starts_with(prefix)) {
    text = Storage.get(:local, key) else continue
    leaves[key] = if known.get(key) is some(leaf) and leaf.text == text {
      leaf
    } else {
      read_leaf(key, text) else continue
    }
  }

  leaves
}

// Guests that came together can share a place. The keys are sorted, so every tab lists those alike.
fn book_of(common: GuestBook, stored: Leaves, unsaved: Leaves) -> GuestBook {
  var book = copy common
  for _, leaf in stored { book.set_card(leaf.blueprint, leaf.card) }
  for _, leaf in unsaved { book.set_card(leaf.blueprint, leaf.card) }
  book
}

// A key that's held down would otherwise pile up a notice for each repeat.
action report_failure() {
  skip if running

  toasts.show("Your changes couldn't be saved on this device.", kind: :error, duration: 10s)
  await sleep(10s)
}
