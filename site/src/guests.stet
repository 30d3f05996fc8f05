// What the player can do with a guest.
import widgets/toasts
import ./guest { Invitation, face_in }
import ./rooms
import ./session
import ./tabletop { Layout }

pub live oldest_first = session.guest_book.oldest_first()

// Who comes after the last sitter, or after the guest that's being played.
pub live next = match session.subject {
  some(:sitter(sitter)) if sitter.next() is none => copy @oldest_first.first()
  some(:guest(guest)) => face_after(guest.face, @oldest_first)
  else => none
}

fn face_after(face: Layout, faces: [Layout]) -> Layout? {
  copy faces.get((try faces.find(face)) + 1)
}

// If the face can't be a puzzle, this says why and returns none.
pub fn invite(name: Text, saved: Layout) -> Invitation? {
  Invitation.of(name, face_in(saved)) catch flaw {
    toasts.show("“{name}” can't be a puzzle, because {flaw.reason}.", kind: :error)
    return none
  }
}

pub fn play(name: Text, saved: Layout) { receive(invite(name, saved) else return) }

pub fn receive(invitation: Invitation) {
  session.admit(invitation)
  rooms.go_to(:guest(invitation.guest))
}

// Goes to a guest that's already in the book.
pub fn visit(face: Layout) {
  name = session.guest_book.cards.get(face)?.name else return
  rooms.go_to(:guest(invite(name, face)?.guest else return))
}

pub action remove(face: Layout) {
  overlap if running

  card = session.dismiss(face) else return
  if await toasts.show_with_button("“{card.name}” was removed.", "Bring back") {
    session.readmit(face, card)
  }
}
