// What's being played, and how it stands. The steps that it changes by are in history.stet.
import ./board { Board }
import ./grid { cell_at }
import ./guest_store
import ./moves { Spot }
import ./overlay { Happening, Overlay }
import ./piece { ObjectId, Piece }
import ./portrait { Portrait }
import ./saves
import ./subject { Subject }
import ./tabletop { Layout, Tabletop }
import ./verdict { judge }

// This is none in free mode.
pub var subject: Subject? = saves.subject_to_resume()

// These are none unless a guest is being played.
pub live guest_blueprint = @subject?.blueprint()

pub live guest_record = if @guest_blueprint is some(blueprint) {
  copy guest_store.book.records.get(blueprint)
} else {
  none
}

pub live saved_layout = saves.table_of(@subject)
pub var tabletop = Tabletop.from_layout(@saved_layout)

// The layout that this tab last saved or loaded. A drag that's under way has moved on from this.
var kept = @saved_layout

live is_guest_gone = @guest_blueprint is not none and @guest_record is none

// Whether what's saved of this table has been changed by anything but a move here.
pub live is_behind = @saved_layout != @kept or @is_guest_gone

pub live target = @subject.map(it => it.target())
pub live target_outlines = @subject?.outlines() else []
pub live verdict = judge(@tabletop.board, @tabletop.eye, @target)
pub live score = if @verdict is :enclosed(_, score) { score } else { none }

var overlay = Overlay {}
live is_reversed = @overlay.is_reversed
pub live selected = @overlay.selected
pub live hinted = @overlay.hinted
pub live sent_back = @overlay.sent_back

// This is the face while the colors are reversed. It follows the table, so it's never a stale one.
pub live portrait = if @is_reversed { Portrait.of(@tabletop) } else { none }
pub live selected_piece = selected_in(@tabletop.board, @selected)

fn selected_in(board: Board, id: ObjectId?) -> Piece? { copy board.pieces.get(try id) }

// The overlay changes only here.
pub fn note(happening: Happening) { @overlay = @overlay.after(happening) }

pub fn select(id: ObjectId?) { note(:selection(id)) }

// Reverses the colors if the gap is closed, or else turns them back.
pub fn reverse_colors() {
  note(:colors(not @is_reversed and @verdict is :enclosed(_, _)))
}

// The change isn't saved, and can be taken back, until it's committed.
pub fn rearrange<R: Owned>(change: fn(edit Tabletop) -> R) -> R {
  var changed = copy @tabletop
  outcome = change(edit changed)
  @tabletop = changed
  note(:move)
  outcome
}

// Only free mode's eye can be moved.
pub fn move_eye(spot: Spot) {
  if @subject is not none { return }
  @tabletop.eye = cell_at(spot.x, spot.y) else return
  note(:move)
}

// Goes back or forward to how this table once was.
pub fn lay_out(layout: Layout) {
  @tabletop = Tabletop.from_layout(layout)
  note(:move)
}

pub fn replace_table(layout: Layout) {
  @tabletop = Tabletop.from_layout(layout)
  note(:table_replaced)
}

// Shows the table that's saved for a subject. Ada stands in for a guest that has been removed.
pub fn load(chosen: read Subject?) {
  if chosen != @subject { @subject = copy chosen }
  if @is_guest_gone { @subject = :sitter(:ada) }
  @kept = @saved_layout
  replace_table(@kept)
}

pub fn save() {
  layout = @tabletop.layout()
  if layout == @kept { return }
  @kept = layout

  // A table that was brought back with its guest is saved already.
  if layout != @saved_layout { saves.keep_table(@subject, layout, @score) }
}
