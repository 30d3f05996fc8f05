// Keeps each guest under a key of its own in the browser, since if two tabs write one key at the
// same moment, one write is lost.
import json
import ./guest_book { GuestBook, GuestRecord }
import ./tabletop { Layout }

// The rest of a key is its guest's blueprint.
pub const prefix = "guest/"

// What one key says of its guest, and the text that says so. Saving no text removes the key.
data Slip { blueprint: Layout, record: GuestRecord?, text: Text? }
type Slips = Map<Text, Slip>

var stored = stored_slips(Slips())

// What the browser wouldn't keep. Each is tried again by the next `save`, unless another tab has
// saved that guest by then.
var unsaved = Slips()

pub fn read_again() {
  fresh = stored_slips(@stored)
  @unsaved.retain((key, _) => fresh.get(key)?.text == @stored.get(key)?.text)
  @stored = fresh
}

// Guests that came together can share a place. The keys are sorted, so every tab lists those alike.
pub fn laid_over(take book: GuestBook) -> GuestBook {
  for _, slip in @stored { book.set_record(slip.blueprint, slip.record) }
  for _, slip in @unsaved { book.set_record(slip.blueprint, slip.record) }
  book
}

// With no record, the key stays, and holds a null to say that there's no such guest.
pub fn set(blueprint: Layout, record: GuestRecord?) {
  @unsaved[key_for(blueprint)] = Slip { blueprint, record, text: json.encode(record) }
}

pub fn remove(blueprint: Layout) {
  @unsaved[key_for(blueprint)] = Slip { blueprint, record: none, text: none }
}

// Writes what's been set and removed. Returns false if the browser wouldn't keep it all.
pub fn save() -> Bool {
  @unsaved.retain((key, slip) => not Storage.set(:local, key, slip.text))
  @stored = stored_slips(@stored)
  @unsaved.is_empty()
}

fn key_for(blueprint: Layout) -> Text { "{prefix}{json.encode(blueprint)}" }

fn read_slip(key: Str, text: Str) -> Slip? {
  blueprint = try json.try_decode<Layout>(try key.strip_prefix(prefix))
  Slip { blueprint, record: try json.try_decode<GuestRecord?>(text), text }
}

// Decoding every record would slow each move, so this decodes only those that have changed.
fn stored_slips(known: Slips) -> Slips {
  var slips = Slips()
  for key in Storage.keys(:local).filter(key => key.starts_with(prefix)) {
    text = Storage.get(:local, key) else continue
    slips[key] = if known.get(key) is some(slip) and slip.text == text {
      slip
    } else {
      read_slip(key, text) else continue
    }
  }

  slips
}
