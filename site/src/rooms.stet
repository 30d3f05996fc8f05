// The page's tabs.
import ./hand
import ./session
import ./tabletop { Layout }

pub table Room | title: Str {
  sitters      | "Sitters"
  free         | "Free mode"
  gallery      | "Gallery"
}

pub var room = Room.sitters

pub fn enter(chosen: Room) {
  hand.let_go()
  session.commit()
  @room = chosen
  match chosen {
    :sitters => if session.sitter is none { session.sit(session.progress.latest) }
    :free => if session.sitter is not none { session.play_freely() }
    :gallery => {}
  }
}

// Puts a saved face on free mode's table. Undo brings back what was there.
pub fn reopen(layout: Layout) {
  enter(:free)
  session.change_to(layout)
}
