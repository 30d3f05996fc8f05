// What the player can do with a guest.
import widgets/toasts
import ./commands { choose }
import ./guest { Invitation, blueprint_of }
import ./guest_book { GuestRecord }
import ./guest_store
import ./hand
import ./history
import ./rooms
import ./session
import ./tabletop { Layout }

pub live oldest_first = guest_store.book.oldest_first()

// Who comes after the last sitter, or after the guest that's being played.
pub live next = match session.subject {
  some(:sitter(sitter)) if sitter.next() is none => copy @oldest_first.first()
  some(:guest(guest)) => blueprint_after(guest.blueprint, @oldest_first)
  else => none
}

fn blueprint_after(blueprint: Layout, blueprints: [Layout]) -> Layout? {
  copy blueprints.get((try blueprints.find(blueprint)) + 1)
}

// If the face can't be a puzzle, this says why and returns none.
pub fn invite(name: Text, saved: Layout) -> Invitation? {
  Invitation.of(name, blueprint_of(saved)) catch flaw {
    toasts.show("“{name}” can't be a puzzle, because {flaw.reason}.", kind: :error)
    return none
  }
}

pub fn play(name: Text, saved: Layout) { receive(invite(name, saved) else return) }

pub fn receive(invitation: Invitation) {
  blueprint = invitation.guest.blueprint
  guest_store.change(blueprint, it => it.admit(invitation.name, blueprint))
  rooms.go_to(:guest(invitation.guest))
}

// Goes to a guest that's already in the book.
pub fn visit(blueprint: Layout) {
  name = guest_store.book.records.get(blueprint)?.name else return
  rooms.go_to(:guest(invite(name, blueprint)?.guest else return))
}

pub action remove(blueprint: Layout) {
  overlap if running

  if session.guest_blueprint == blueprint { choose(:sitter(:ada)) }
  removed = guest_store.change(blueprint, it => it.remove(blueprint)) else return
  if await toasts.show_with_button("“{removed.name}” was removed.", "Bring back") {
    bring_back(blueprint, removed)
  }
}

// If the guest is being played again here, its change of table is a step that can be undone.
pub fn bring_back(blueprint: Layout, removed: GuestRecord) {
  is_playing = session.guest_blueprint == blueprint
  if is_playing {
    hand.let_go()
    history.commit()
  }

  guest_store.change(blueprint, it => it.bring_back(blueprint, removed))
  if is_playing and session.is_behind { history.change_to(session.saved_layout) }
}
