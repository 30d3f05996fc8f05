// The page's tabs.
import ./hand
import ./session

pub table Room | title: Str {
  sitters      | "Sitters"
  free         | "Free mode"
}

pub var room = Room.sitters

pub fn enter(chosen: Room) {
  hand.let_go()
  session.commit()
  @room = chosen
  match chosen {
    :sitters => if session.sitter is none { session.sit(session.progress.latest) }
    :free => if session.sitter is not none { session.play_freely() }
  }
}
