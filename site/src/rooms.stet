// The page's tabs.
import widgets/dialog
import ./commands { choose }
import ./gallery { Face }
import ./hand
import ./history
import ./other_tabs
import ./saves
import ./session
import ./subject { Subject }
import ./tabletop { Layout }
import ./unsaved { has_unsaved_work }

pub table Room | title: Str {
  sitters      | "Sitters"
  free         | "Free mode"
  gallery      | "Gallery"
}

pub var room = Room.sitters

pub fn enter(chosen: Room) {
  hand.let_go()
  history.commit()
  @room = chosen
  match chosen {
    :sitters => if session.subject is none { choose(saves.subject_to_resume()) }
    :free => if session.subject is not none { history.start_afresh(none) }
    :gallery => {}
  }
}

// The table may be far above the face or the guest that was pressed.
pub fn go_to(subject: Subject) {
  choose(subject)
  enter(:sitters)
  Window.scroll("html", 0, 0)
}

// This asks before it enters free mode, since that would forget a sitter's steps to undo.
pub action open(face: Face) {
  skip if running

  if has_unsaved_work(other_tabs.look_at_free_table(), gallery.kept_layouts) {
    is_agreed = await dialog.confirm(
      "Open “{face.name}”?",
      detail: "It will replace your table in free mode, which isn't saved in the gallery.",
      accept: "Replace",
      decline: "Keep my table",
      is_destructive: true,
    )

    if not is_agreed { return }
  }

  reopen(face.layout)
}

// Puts a saved face on free mode's table. Undo brings back what was there.
fn reopen(layout: Layout) {
  enter(:free)
  history.change_to(layout)
}
