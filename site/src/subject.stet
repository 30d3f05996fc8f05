// Whoever the player is trying to match.
import ./contour { contours }
import ./gap { explore }
import ./grid { Region }
import ./guest { Guest }
import ./guest_book { GuestBook }
import ./outline { Outline }
import ./progress { Progress }
import ./puzzle { answer_layout, opening_layout }
import ./sitters { Sitter }
import ./tabletop { Layout, Tabletop }

pub type Subject = sitter(Sitter) | guest(Guest)

// This is none for a sitter.
pub fn Subject.blueprint(self) -> Layout? {
  if self is :guest(guest) { copy guest.blueprint } else { none }
}

pub fn Subject.opening(self) -> Layout {
  match self {
    :sitter(sitter) => opening_layout(sitter)
    :guest(guest) => guest.blueprint.cleared()
  }
}

// Every object is in its hinted place, or on the shelf if it's a spare.
pub fn Subject.answer(self) -> Layout {
  match self {
    :sitter(sitter) => answer_layout(sitter)
    :guest(guest) => guest.answer
  }
}

pub fn Subject.target(self) -> Region {
  match self {
    :sitter(sitter) => sitter.target()
    :guest(guest) => Region.of(guest.gap)
  }
}

// The gap that the hinted objects alone enclose.
pub fn Subject.answer_gap(self) -> Region {
  if self is :guest(guest) { return Region.of(guest.gap) }
  finished = Tabletop.from_layout(@answer())
  :enclosed(gap) =
    explore(finished.board.walls(), finished.eye) else panic("the answer doesn't close")

  Region.of(gap)
}

// These go round the target, and round any holes in it.
pub fn Subject.outlines(self) -> List<Outline> {
  match self {
    :sitter(sitter) => [sitter.profile()]
    :guest(guest) => contours(guest.gap)
  }
}

// The guest that has this blueprint, or with none the sitter who was played last. Ada stands in for
// a guest that's been removed, or no longer closes.
pub fn latest_subject(progress: Progress, book: GuestBook, latest_guest: Layout?) -> Subject {
  blueprint = latest_guest else return :sitter(progress.latest)
  if not book.records.has(blueprint) { return :sitter(:ada) }
  :guest(Guest.of(blueprint) catch _ { return :sitter(:ada) })
}
