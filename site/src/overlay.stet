// What's shown along with the table, but is never saved or undone, and how long each part lasts.
import ./piece { ObjectId }

// `hinted` has the gold outline until it's in its place, and `sent_back` are the objects that went
// back on the shelf to make room for one.
pub data Overlay {
  is_reversed: Bool = false,
  selected: ObjectId? = none,
  hinted: ObjectId? = none,
  sent_back: List<ObjectId> = [],
}

// Undo, Redo and taking back a drag count as moves.
pub type Happening =
  | table_replaced
  | move
  | selection(ObjectId?)
  | hint(ObjectId)
  | put_there(id: ObjectId, sent_back: List<ObjectId>)
  | hint_followed
  | colors(are_reversed: Bool)

// Each line has all that's left afterward. Whatever it doesn't name is gone.
pub fn Overlay.after(self, happening: Happening) -> Overlay {
  match happening {
    :table_replaced => Overlay {}
    :move => Overlay { selected: @selected, hinted: @hinted }
    :selection(id) => Overlay { selected: id, hinted: @hinted, sent_back: @sent_back }
    :hint(id) => Overlay { selected: id, hinted: id }
    :put_there(id, sent_back) => Overlay { selected: id, hinted: @hinted, sent_back }
    :hint_followed => Overlay { ..self, hinted: none }
    :colors(is_reversed) => Overlay { is_reversed, hinted: @hinted, sent_back: @sent_back }
  }
}
