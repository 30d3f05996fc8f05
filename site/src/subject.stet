// Whoever the player is trying to match.
import ./contour { contours }
import ./grid { Region }
import ./guest { Guest }
import ./guest_book { GuestBook }
import ./outline { Outline }
import ./progress { Progress }
import ./puzzle { answer_layout, opening_layout }
import ./sitters { Sitter }
import ./tabletop { Layout }

pub type Subject = sitter(Sitter) | guest(Guest)

pub fn Subject.opening(self) -> Layout {
  match self {
    :sitter(sitter) => opening_layout(sitter)
    :guest(guest) => guest.blueprint.cleared()
  }
}

// Every object is in its hinted place, or on the shelf if it's a spare.
pub fn Subject.answer(self) -> Layout {
  match self {
    :sitter(sitter) => answer_layout(sitter)
    :guest(guest) => guest.answer
  }
}

pub fn Subject.target(self) -> Region {
  match self {
    :sitter(sitter) => sitter.target()
    :guest(guest) => Region.of(guest.gap)
  }
}

// These go round the target, and round any holes in it.
pub fn Subject.outlines(self) -> List<Outline> {
  match self {
    :sitter(sitter) => [sitter.profile()]
    :guest(guest) => contours(guest.gap)
  }
}

// Whoever was played last, unless this tab is for a `linked` guest. Ada stands in for a guest
// that's been removed, or no longer closes.
pub fn latest_subject(progress: Progress, book: GuestBook, linked: Layout?) -> Subject {
  blueprint = linked else book.latest else return :sitter(progress.latest)
  if not book.cards.has(blueprint) { return :sitter(:ada) }
  :guest(Guest.of(blueprint) catch _ { return :sitter(:ada) })
}
