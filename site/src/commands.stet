// What the buttons and the keys do.
import widgets/shortcuts { Command }
import widgets/toasts
import ./grid { column_of, row_of }
import ./hand
import ./hints
import ./history
import ./moves { Spot }
import ./piece { Piece }
import ./puzzle { restocked }
import ./saves
import ./session
import ./subject { Subject }

pub type Order =
  | nudge(across: Int, down: Int)
  | turn(degrees: Int)
  | put_back
  | let_go
  | undo
  | redo
  | start_over
  | restock
  | push_together
  | hint
  | put_there
  | reverse_colors

pub const long_turn = 15

pub const shortcut_keys: List<Command<Order>> = [
  Command { id: :nudge(-1, 0), label: "Nudge left", keys: "left" },
  Command { id: :nudge(1, 0), label: "Nudge right", keys: "right" },
  Command { id: :nudge(0, -1), label: "Nudge up", keys: "up" },
  Command { id: :nudge(0, 1), label: "Nudge down", keys: "down" },
  Command { id: :nudge(-10, 0), label: "Slide left", keys: "shift+left" },
  Command { id: :nudge(10, 0), label: "Slide right", keys: "shift+right" },
  Command { id: :nudge(0, -10), label: "Slide up", keys: "shift+up" },
  Command { id: :nudge(0, 10), label: "Slide down", keys: "shift+down" },
  Command { id: :turn(-1), label: "Turn left a little", keys: "q" },
  Command { id: :turn(1), label: "Turn right a little", keys: "e" },
  Command { id: :turn(-long_turn), label: "Turn left", keys: "shift+q" },
  Command { id: :turn(long_turn), label: "Turn right", keys: "shift+e" },
  Command { id: :put_back, label: "Put back", keys: "backspace" },
  Command { id: :put_back, label: "Put back", keys: "delete" },
  Command { id: :let_go, label: "Let go", keys: "escape" },
  Command { id: :push_together, label: "Push together", keys: "p" },
  Command { id: :reverse_colors, label: "Reverse the colors", keys: "r" },
  Command { id: :hint, label: "Hint", keys: "h" },
  Command { id: :put_there, label: "Put it there", keys: "shift+h" },
  Command { id: :undo, label: "Undo", keys: "mod+z" },
  Command { id: :redo, label: "Redo", keys: "mod+shift+z" },
]

pub fn can_run(order: Order) -> Bool {
  match order {
    :nudge(_, _) => session.selected_piece is not none or session.subject is none
    :turn(_) | :put_back => session.selected_piece is not none
    :let_go => hand.is_holding or session.selected is not none
    :undo => history.can_undo
    :redo => history.can_redo
    :start_over => true
    :restock => session.subject is none
    :push_together => session.verdict is :leaking(_)
    :reverse_colors => session.verdict is :enclosed(_, _)
    :hint => hints.next is not none
    :put_there => hints.is_gold_outline_showing
  }
}

pub fn run(order: Order) {
  // An object can be turned while it's being dragged. Anything else takes the drag back, which is
  // all that Undo or a nudge does then. The rest may no longer apply to the table that's left.
  if hand.is_holding and order is not :turn(_) {
    hand.let_go()
    if order is :undo | :nudge(_, _) or not can_run(order) { return }
  }

  match order {
    :nudge(across, down) => nudge(across, down)
    :turn(degrees) => turn(degrees)
    :put_back => history.in_one_step(() => put_back())
    :let_go => session.select(none)
    :undo => history.step_back()
    :redo => history.step_forward()
    :start_over => start_over()
    :restock => history.change_to(restocked(session.tabletop.layout(), Random.below(1_000_000_000)))
    :push_together => history.in_one_step(() => push_together())
    :hint => hints.give()
    :put_there => history.in_one_step(() => hints.put_there())
    :reverse_colors => history.reverse_colors()
  }
}

fn nudge(across: Int, down: Int) {
  piece = copy session.selected_piece else return nudge_eye(across, down)
  goal = Spot { x: piece.pose.x + across, y: piece.pose.y + down }
  session.rearrange((edit it) => it.slide(piece.id, goal))
  finish_small_move(piece)
}

fn nudge_eye(across: Int, down: Int) {
  eye = session.tabletop.eye
  session.move_eye(Spot { x: column_of(eye) + across, y: row_of(eye) + down })
  history.commit_soon()
}

fn turn(degrees: Int) {
  piece = copy session.selected_piece else return
  angle = (piece.pose.angle + degrees).floor_mod(360)
  if not session.rearrange((edit it) => it.turn_to(piece.id, angle)) { report_no_room() }

  if not hand.is_holding { finish_small_move(piece) }
}

// A key that's held down would otherwise pile up a notice for each repeat.
action report_no_room() {
  skip if running

  toasts.show("There's no room to turn it here.", duration: 3s)
  await sleep(3s)
}

// An object clicks home only as it comes into range, so that it can be nudged away again.
fn finish_small_move(before: Piece) {
  if hints.home_near(before.id, before.pose) is none
      and session.selected_piece is some(piece)
      and hints.home_near(piece.id, piece.pose) is some(home) {
    _ = session.rearrange((edit it) => it.click_home(piece.id, home, session.target))
  }

  history.commit_soon()
}

fn put_back() {
  id = session.selected else return
  session.rearrange((edit it) => it.put_back(id))
  session.select(none)
}

fn start_over() {
  history.change_to(match session.subject {
    some(subject) => subject.opening()
    none => session.tabletop.layout().cleared()
  })
}

fn push_together() {
  if not session.rearrange((edit it) => it.push_together(session.target)) {
    toasts.show("The leak is too wide to push shut. Bring the objects nearer, or add another.")
  }
}

// The wheel scrolls the page as usual, unless it's over an object that's selected.
pub fn turn_by_wheel(event: PointerEvent) {
  if event.ctrl or event.dy == 0.0 or not hand.is_near_selection(event) { return }
  event.prevent_default()
  size = (event.dy.abs() / 20.0).ceil().to_int_clamped(1, long_turn)
  run(:turn(if event.dy < 0.0 { -size } else { size }))
}

pub fn choose(subject: Subject) {
  hand.let_go()
  if session.subject == subject { return }
  history.commit()
  saves.keep_choice(subject)
  history.start_afresh(subject)
}
