// Plays on rings that aren't a sitter's answer, or that are in free mode, where whatever the page
// adds to a move could do harm.
import random
import test_tabs { BrowserTab, css, role }
import ./helpers { Move, after_move, cell, own_ring, rearranged, score_of }
import ./objects/design { Kind }
import ./piece { Piece, Pose }
import ./player {
  finger_down_at, finger_to, likeness_shown, open_free_mode, open_sitter, point, saved_progress,
  saved_table, undo_all, verdict,
}
import ./puzzle { answer_layout, restocked }
import ./sitters { Sitter }
import ./snug { cling }
import ./tabletop { Tabletop }
import ./vector { heading, middle_of, xy }
import ./verdict as verdicts

with test_tabs

const closed = "The gap is closed."

fn choose(tab: BrowserTab, piece: Piece) {
  tab.click(role(:button, "{piece.design.kind.name}, on the table"))
}

fn shuffled(moves: [Move], edit rng: random.Rng) -> List<Move> {
  var drawn = moves.list()
  rng.shuffle(edit drawn)
  drawn
}

const small_moves: List<Move> = [
  :push(3, 0), :push(-3, 0), :push(0, 3), :push(0, -3), :turn(2), :turn(-2),
]

// Slides an object or turns it by its knob, and doesn't let go.
fn hold(tab: BrowserTab, piece: Piece, move: Move, by_touch: Bool) {
  (grip, center) = (middle_of(piece.cells[piece.cells.size / 2]), piece.pose.center())
  (from, to) = match move {
    :push(across, down) => (grip, grip + xy(F64(across), F64(down)))
    :turn(degrees) => {
      choose(tab, piece)

      // The pointer draws outward too, or a small turn of a short object would count as a click.
      (piece.knob(), center + (piece.knob() - center).turned(heading(F64(degrees))) * 1.2)
    }
  }

  if by_touch {
    finger_down_at(tab, from.x, from.y)
    finger_to(tab, to.x, to.y)
  } else {
    point(tab, from.x, from.y)
    tab.pointer_down()
    point(tab, to.x, to.y)
  }
}

fn let_go(tab: BrowserTab, by_touch: Bool) {
  if by_touch { tab.finger_up() } else { tab.pointer_up() }
}

test "letting go keeps a closed gap closed, and keeps the likeness that was showing" {
  set_time_limit(120s)
  (sitter, is_free) = (each(Sitter.all), each(false, true))
  ring = own_ring(sitter, 1)
  tab = if is_free { open_free_mode(ring.layout()) } else { open_sitter(sitter, ring.layout()) }
  var rng = random.new(Int(sitter)), closed_in_hand = 0
  for id, piece in ring.board.pieces {
    move = shuffled(small_moves, edit rng)
        .first_where(it => score_of(after_move(ring.board, id, it), sitter) is not none)
      else continue
    by_touch = rng.below(2) == 0
    hold(tab, piece, move, by_touch)
    (was_closed, showing) = (verdict(tab) == closed, likeness_shown(tab))
    let_go(tab, by_touch)
    if was_closed {
      closed_in_hand += 1
      expect verdict(tab) == closed
      if not is_free {
        expect (likeness_shown(tab), showing) is (some(kept), some(held)) and kept >= held
      }
    }

    undo_all(tab)
  }

  expect closed_in_hand >= 3
}

// Lets go of a closed face, expects the table that was in the hand, and then undoes the move.
fn expect_to_stay(tab: BrowserTab, held: Tabletop, by_touch: Bool) {
  expect verdict(tab) == closed
  let_go(tab, by_touch)
  expect saved_table(tab, none) == held.layout()
  undo_all(tab)
}

test "in free mode an object that's slid or turned stays where it's held, if the gap is closed" {
  set_time_limit(120s)
  sitter = each(Sitter.all)
  ring = Tabletop.from_layout(answer_layout(sitter))
  tab = open_free_mode(ring.layout())
  var rng = random.new(Int(sitter)), tried = List<Move>()
  for id, piece in ring.board.pieces {
    for moves in [small_moves[..4], small_moves[4..]] {
      move = shuffled(moves, edit rng).first_where(it => {
        moved = after_move(ring.board, id, it)
        moved != ring.board and score_of(moved, sitter) is not none
      }) else continue

      by_touch = rng.below(2) == 0
      hold(tab, piece, move, by_touch)
      expect_to_stay(tab, rearranged(ring, after_move(ring.board, id, move)), by_touch)
      tried.push(move)
    }
  }

  expect tried.any(move => move is :push(_, _)) and tried.any(move => move is :turn(_))
}

// Draws a spare and a place for it, where it fits and is near enough to something to cling.
fn spare_beside(ring: Tabletop, is_inside: Bool, edit rng: random.Rng) -> (Piece, Tabletop) {
  :enclosed(gap, _) = verdicts.judge(ring.board, ring.eye, none) else panic("the ring is open")
  loop {
    id = rng.below(ring.objects.size)
    (x, y) = (rng.between(20, 280), rng.between(20, 280))
    if ring.pose_of(id) is not none or gap.has(cell(x, y)) != is_inside { continue }
    spare = Piece.at(id, ring.objects[id], Pose { x, y }) else continue
    var board = copy ring.board
    if not board.place(spare) or board.walls().has(ring.eye) { continue }
    held = rearranged(ring, board)
    cling(edit board, id)
    if board != held.board { return (spare, held) }
  }
}

test "in free mode a spare stays where it's held, inside the head or outside it" {
  set_time_limit(120s)
  sitter = each(Sitter.all)
  ring = Tabletop.from_layout(restocked(answer_layout(sitter), 1))
  tab = open_free_mode(ring.layout())
  var rng = random.new(Int(sitter))
  for (is_inside, by_touch) in [(true, false), (true, true), (false, false), (false, true)] {
    (spare, held) = spare_beside(ring, is_inside, edit rng)
    (shelf_button, place) = (role(:button, spare.design.kind.name), spare.pose.center())
    if by_touch {
      tab.finger_down(shelf_button, 20.0, 20.0)
      finger_to(tab, place.x, place.y)
    } else {
      tab.hover(shelf_button)
      tab.pointer_down()
      point(tab, place.x, place.y)
    }

    expect_to_stay(tab, held, by_touch)
  }
}

// Each of these is long enough to bring an object into the range in which it would click.
const long_moves: List<Move> = [
  :push(10, 0), :push(-10, 0), :push(0, 10), :push(0, -10), :turn(15), :turn(-15),
]

fn opposite(move: Move) -> Move {
  match move {
    :push(across, down) => :push(-across, -down)
    :turn(degrees) => :turn(-degrees)
  }
}

fn press_for(tab: BrowserTab, move: Move) {
  match move {
    :push(across, 0) => tab.press(if across < 0 { "shift+left" } else { "shift+right" })
    :push(_, down) => tab.press(if down < 0 { "shift+up" } else { "shift+down" })
    :turn(degrees) => tab.click(if degrees < 0 { "Turn left" } else { "Turn right" })
  }
}

test "a key or a button that closes the gap earns at least what that move alone would" {
  set_time_limit(120s)
  sitter = each(Sitter.all)
  ring = own_ring(sitter, 1)
  var rng = random.new(Int(sitter)), closed_by_move = 0
  for id, piece in ring.board.pieces {
    for move in shuffled(long_moves, edit rng) {
      pulled_open = rearranged(ring, after_move(ring.board, id, opposite(move)))
      if score_of(pulled_open.board, sitter) is not none { continue }
      asked = score_of(after_move(pulled_open.board, id, move), sitter) else continue
      tab = open_sitter(sitter, pulled_open.layout())
      choose(tab, piece)
      press_for(tab, move)
      expect likeness_shown(tab) is some(kept) and kept >= asked
      expect saved_progress(tab).best_for(sitter) == likeness_shown(tab)
      tab.close()
      closed_by_move += 1
      break
    }
  }

  expect closed_by_move >= 3
}

fn piece_in(ring: Tabletop, kind: Kind) -> Piece {
  copy ring.board.pieces.values().first_where(it => it.design.kind == kind)
    else panic("it's not there")
}

// In its hinted place the teapot would close this ring too, but for only 90%.
test "a key doesn't click an object into a place with a poorer likeness" {
  var ring = own_ring(:punch, 41)
  teapot = piece_in(ring, :teapot)
  for move in [Move.turn(-2), :push(-3, 0), :push(10, 0)] {
    ring = rearranged(ring, after_move(ring.board, teapot.id, move))
  }

  tab = open_sitter(:punch, ring.layout())
  choose(tab, teapot)
  tab.press("shift+left")
  expect likeness_shown(tab) == 92
}

// A test's wheel turns over the middle of the table, which this goblet is near enough to.
test "the wheel doesn't click an object into a place that opens the gap" {
  var ring = own_ring(:ada, 1)
  goblet = piece_in(ring, :goblet)
  for move in [Move.turn(-15), :push(-3, 0)] {
    ring = rearranged(ring, after_move(ring.board, goblet.id, move))
  }

  tab = open_sitter(:ada, ring.layout())
  choose(tab, goblet)
  expect likeness_shown(tab) is none
  tab.scroll_by(css("#stage"), 0.0, 300.0)
  expect likeness_shown(tab) == 93
}
