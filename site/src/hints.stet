// The help that the answer gives: Hint, Put it there, clicking into place, and the spares to try
// without. Free mode has no answer, and so none of these.
import ./advice { next_hint, spoilers }
import ./piece { ObjectId, Piece, Pose }
import ./session
import ./settle { clicks_into }

live answer = session.subject.map(it => it.answer())
live answer_gap = session.subject.map(it => it.answer_gap())

// A sitter or a guest is always played with its own objects and eye, which the hints rely on too.
tested claim if @answer is some(answer) {
  session.tabletop.objects == answer.designs() and session.tabletop.eye == answer.eye
}

pub live next = if @answer is some(answer) {
  next_hint(session.tabletop, answer, session.selected)
} else {
  none
}

pub live spoiling_spares = if @answer is some(answer) and @answer_gap is some(gap) {
  spoilers(session.tabletop, answer, gap)
} else {
  []
}

// The hinted object as it would be in its place, until it's there.
pub live gold_outline = gold_outline_of(session.hinted)

// It isn't drawn while the colors are reversed.
pub live is_gold_outline_showing = @gold_outline is not none and session.portrait is none

fn gold_outline_of(hinted: ObjectId?) -> Piece? {
  id = try hinted
  home = try home_of(id)
  if session.tabletop.pose_of(id) == home { return none }
  Piece.at(id, session.tabletop.objects[id], home)
}

// Where an object belongs in the answer.
fn home_of(id: ObjectId) -> Pose? { (try @answer).entries[id].pose }

// The same, if the object would click into it from `pose`.
pub fn home_near(id: ObjectId, pose: Pose) -> Pose? {
  home = try home_of(id)
  if clicks_into(pose, home) { home } else { none }
}

pub fn give() { session.note(:hint(@next else return)) }

pub fn put_there() {
  piece = copy @gold_outline else return
  sent_back = session.rearrange((edit it) => it.put_there(piece))
  session.note(:put_there(piece.id, sent_back))
}

// An object that ends a step in its place isn't outlined again when it leaves.
pub fn drop_if_followed() {
  if @gold_outline is none { session.note(:hint_followed) }
}
