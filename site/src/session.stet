// What's being played, and how it stands.
import extra/undo
import ./board { Board }
import ./grid { cell_at }
import ./guest_store
import ./hand
import ./hints
import ./moves { Spot }
import ./overlay { Happening, Overlay }
import ./piece { ObjectId, Piece }
import ./portrait { Portrait }
import ./saves
import ./subject { Subject }
import ./tabletop { Layout, Tabletop }
import ./verdict { judge }

// This is none in free mode.
pub var subject: Subject? = saves.subject_to_resume()

// These are none unless a guest is being played.
pub live guest_blueprint = @subject?.blueprint()
pub live guest_record = if @guest_blueprint is some(blueprint) {
  copy guest_store.book.records.get(blueprint)
} else {
  none
}

pub live saved_layout = saves.table_of(@subject)
pub var tabletop = Tabletop.from_layout(@saved_layout)

// Nothing but a drag that's under way can be lost by leaving the page.
tested claim hand.is_holding or Tabletop.from_layout(@saved_layout).layout() == @tabletop.layout()

pub live target = @subject.map(it => it.target())
pub live target_outlines = @subject?.outlines() else []
pub live verdict = judge(@tabletop.board, @tabletop.eye, @target)
pub live score = if @verdict is :enclosed(_, score) { score } else { none }

var overlay = Overlay {}
live is_reversed = @overlay.is_reversed
pub live selected = @overlay.selected
pub live hinted = @overlay.hinted
pub live sent_back = @overlay.sent_back

// This is the face while the colors are reversed. It follows the table, so it's never a stale one.
pub live portrait = if @is_reversed { Portrait.of(@tabletop) } else { none }

pub live selected_piece = selected_in(@tabletop.board, @selected)

// The layout that this tab last saved or loaded. A drag that's under way has moved on from this.
var kept = @saved_layout

live is_guest_gone = @guest_blueprint is not none and @guest_record is none

// Whether what's saved of this table has been changed by anything but a move here.
pub live is_behind = @saved_layout != @kept or @is_guest_gone

// The layout after the last whole step. A run of nudges has moved on from this too.
var committed = @tabletop.layout()
var history = undo.History<Layout>.new()

pub live can_undo = @history.can_undo() or @tabletop.layout() != @committed
pub live can_redo = @history.can_redo() and @tabletop.layout() == @committed

fn selected_in(board: Board, id: ObjectId?) -> Piece? { copy board.pieces.get(try id) }

// The overlay changes only here.
pub fn note(happening: Happening) { @overlay = @overlay.after(happening) }

pub fn select(id: ObjectId?) { note(:selection(id)) }

// The change can be taken back by `revert`, until `commit` makes it a step to undo.
pub fn rearrange<R: Owned>(change: fn(edit Tabletop) -> R) -> R {
  var changed = copy @tabletop
  outcome = change(edit changed)
  @tabletop = changed
  note(:move)
  outcome
}

// Only free mode's eye can be moved.
pub fn move_eye(spot: Spot) {
  if @subject is not none { return }
  @tabletop.eye = cell_at(spot.x, spot.y) else return
  note(:move)
}

pub fn commit() {
  commit_soon.stop()
  record_step()
}

// A run of small nudges is one step to undo, but each is saved as it's made.
pub action commit_soon() {
  restart if running

  save()
  await sleep(500ms)
  record_step()
}

fn record_step() {
  save()
  layout = @tabletop.layout()
  hints.drop_if_followed()
  if layout == @committed { return }
  @history.record(@committed)
  @committed = layout
}

fn save() {
  layout = @tabletop.layout()
  if layout == @kept { return }
  @kept = layout

  // A table that was brought back with its guest is saved already.
  if layout != @saved_layout { saves.keep_table(@subject, layout, @score) }
}

pub fn revert() { lay_out(@committed) }

fn lay_out(layout: Layout) {
  @tabletop = Tabletop.from_layout(layout)
  note(:move)
}

pub fn step_back() {
  commit()
  @history.undo(edit @committed)
  revert()
  save()
}

pub fn step_forward() {
  commit()
  @history.redo(edit @committed)
  revert()
  save()
}

// Replaces the whole layout, as a step that can be undone.
pub fn change_to(layout: Layout) {
  commit()
  lay_out(layout)
  note(:table_replaced)
  commit()
}

// Reverses the colors if the gap is closed, or else turns them back.
pub fn reverse_colors() {
  commit()
  note(:colors(not @is_reversed and @verdict is :enclosed(_, _)))
}

pub fn sit(chosen: Subject) {
  commit()
  saves.keep_choice(chosen)
  @subject = chosen
  take_up_saved_table()
}

pub fn play_freely() {
  commit()
  @subject = none
  take_up_saved_table()
}

// Ada stands in for a guest that has been removed.
pub fn take_up_saved_table() {
  if @is_guest_gone { @subject = :sitter(:ada) }
  @kept = @saved_layout
  lay_out(@kept)
  @committed = @tabletop.layout()
  @history.clear()
  note(:table_replaced)
}
