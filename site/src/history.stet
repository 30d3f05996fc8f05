// Divides what happens to the table into steps, for Undo and Redo, and has each of them saved.
import extra/undo
import ./hints
import ./session
import ./subject { Subject }
import ./tabletop { Layout }

// The layout after the last whole step. A drag or a run of nudges has moved on from this.
var committed = session.tabletop.layout()
var steps = undo.History<Layout>.new()

pub live can_undo = @steps.can_undo() or session.tabletop.layout() != @committed
pub live can_redo = @steps.can_redo() and session.tabletop.layout() == @committed

// All that `act` does to the table is one step, which nudges just before it are no part of.
pub fn in_one_step(act: fn()) {
  commit()
  act()
  commit()
}

// Replaces the whole table, as one step.
pub fn change_to(layout: Layout) { in_one_step(() => session.replace_table(layout)) }

// Reversing the colors ends a run of nudges.
pub fn reverse_colors() {
  commit()
  session.reverse_colors()
}

// Ends the step that's under way, if there is one.
pub fn commit() {
  commit_soon.stop()
  record_step()
}

// A run of small nudges is one step to undo, but each is saved as it's made.
pub action commit_soon() {
  restart if running

  session.save()
  await sleep(500ms)
  record_step()
}

fn record_step() {
  session.save()
  hints.drop_if_followed()
  layout = session.tabletop.layout()
  if layout == @committed { return }
  @steps.record(@committed)
  @committed = layout
}

// Takes back the step that's under way.
pub fn revert() { session.lay_out(@committed) }

pub fn step_back() {
  commit()
  @steps.undo(edit @committed)
  revert()
  session.save()
}

pub fn step_forward() {
  commit()
  @steps.redo(edit @committed)
  revert()
  session.save()
}

// Shows the table that's saved for a subject, or for free mode, with no steps to undo. It saves
// nothing.
pub fn start_afresh(subject: read Subject?) {
  session.load(subject)
  @committed = session.tabletop.layout()
  @steps.clear()
}
