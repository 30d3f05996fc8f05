// Plays on rings that aren't the answer, where whatever the page adds to a move could do harm.
import random
import test_tabs { BrowserTab, css, role }
import ./helpers { Move, after_move, own_ring, rearranged, score_of }
import ./objects/design { Kind }
import ./piece { Piece }
import ./player {
  finger_down_at, finger_to, likeness_shown, open_free_mode, open_sitter, point, saved_progress,
  verdict,
}
import ./sitters { Sitter }
import ./tabletop { Tabletop }
import ./vector { heading, middle_of, xy }

with test_tabs

const closed = "The gap is closed."

fn choose(tab: BrowserTab, piece: Piece) {
  tab.click(role(:button, "{piece.design.kind.name}, on the table"))
}

fn undo_all(tab: BrowserTab) {
  while tab.is_enabled("Undo") { tab.click("Undo") }
}

fn shuffled(moves: [Move], edit rng: random.Rng) -> List<Move> {
  var drawn = moves.list()
  rng.shuffle(edit drawn)
  drawn
}

const small_moves: List<Move> = [
  :push(3, 0), :push(-3, 0), :push(0, 3), :push(0, -3), :turn(2), :turn(-2),
]

// Slides an object or turns it by its knob, and doesn't let go.
fn hold(tab: BrowserTab, piece: Piece, move: Move, by_touch: Bool) {
  (grip, center) = (middle_of(piece.cells[piece.cells.size / 2]), piece.pose.center())
  (from, to) = match move {
    :push(across, down) => (grip, grip + xy(F64(across), F64(down)))
    :turn(degrees) => {
      choose(tab, piece)
      (piece.knob(), center + (piece.knob() - center).turned(heading(F64(degrees))))
    }
  }

  if by_touch {
    finger_down_at(tab, from.x, from.y)
    finger_to(tab, to.x, to.y)
  } else {
    point(tab, from.x, from.y)
    tab.pointer_down()
    point(tab, to.x, to.y)
  }
}

test "letting go keeps a closed gap closed, and keeps the likeness that was showing" {
  set_time_limit(120s)
  (sitter, is_free) = (each(Sitter.all), each(false, true))
  ring = own_ring(sitter, 1)
  tab = if is_free { open_free_mode(ring.layout()) } else { open_sitter(sitter, ring.layout()) }
  var rng = random.new(Int(sitter)), closed_in_hand = 0
  for id, piece in ring.board.pieces {
    move = shuffled(small_moves, edit rng)
        .first_where(it => score_of(after_move(ring.board, id, it), sitter) is not none)
      else continue
    by_touch = rng.below(2) == 0
    hold(tab, piece, move, by_touch)
    (was_closed, showing) = (verdict(tab) == closed, likeness_shown(tab))
    if by_touch { tab.finger_up() } else { tab.pointer_up() }
    if was_closed {
      closed_in_hand += 1
      expect verdict(tab) == closed
      if not is_free {
        expect (likeness_shown(tab), showing) is (some(kept), some(held)) and kept >= held
      }
    }

    undo_all(tab)
  }

  expect closed_in_hand >= 3
}

// Each of these is long enough to bring an object into the range in which it would click.
const long_moves: List<Move> = [
  :push(10, 0), :push(-10, 0), :push(0, 10), :push(0, -10), :turn(15), :turn(-15),
]

fn opposite(move: Move) -> Move {
  match move {
    :push(across, down) => :push(-across, -down)
    :turn(degrees) => :turn(-degrees)
  }
}

fn press_for(tab: BrowserTab, move: Move) {
  match move {
    :push(across, 0) => tab.press(if across < 0 { "shift+left" } else { "shift+right" })
    :push(_, down) => tab.press(if down < 0 { "shift+up" } else { "shift+down" })
    :turn(degrees) => tab.click(if degrees < 0 { "Turn left" } else { "Turn right" })
  }
}

test "a key or a button that closes the gap earns at least what that move alone would" {
  set_time_limit(120s)
  sitter = each(Sitter.all)
  ring = own_ring(sitter, 1)
  var rng = random.new(Int(sitter)), closed_by_move = 0
  for id, piece in ring.board.pieces {
    for move in shuffled(long_moves, edit rng) {
      pulled_open = rearranged(ring, after_move(ring.board, id, opposite(move)))
      if score_of(pulled_open.board, sitter) is not none { continue }
      asked = score_of(after_move(pulled_open.board, id, move), sitter) else continue
      tab = open_sitter(sitter, pulled_open.layout())
      choose(tab, piece)
      press_for(tab, move)
      expect likeness_shown(tab) is some(kept) and kept >= asked
      expect saved_progress(tab).best_for(sitter) == likeness_shown(tab)
      tab.close()
      closed_by_move += 1
      break
    }
  }

  expect closed_by_move >= 3
}

fn piece_in(ring: Tabletop, kind: Kind) -> Piece {
  copy ring.board.pieces.values().first_where(it => it.design.kind == kind)
    else panic("it's not there")
}

// In its hinted place the teapot would close this ring too, but for only 90%.
test "a key doesn't click an object into a place with a poorer likeness" {
  var ring = own_ring(:punch, 41)
  teapot = piece_in(ring, :teapot)
  for move in [Move.turn(-2), :push(-3, 0), :push(10, 0)] {
    ring = rearranged(ring, after_move(ring.board, teapot.id, move))
  }

  tab = open_sitter(:punch, ring.layout())
  choose(tab, teapot)
  tab.press("shift+left")
  expect likeness_shown(tab) == 92
}

// A test's wheel turns over the middle of the table, which this goblet is near enough to.
test "the wheel doesn't click an object into a place that opens the gap" {
  var ring = own_ring(:ada, 1)
  goblet = piece_in(ring, :goblet)
  for move in [Move.turn(-15), :push(-3, 0)] {
    ring = rearranged(ring, after_move(ring.board, goblet.id, move))
  }

  tab = open_sitter(:ada, ring.layout())
  choose(tab, goblet)
  expect likeness_shown(tab) is none
  tab.scroll_by(css("#stage"), 0.0, 300.0)
  expect likeness_shown(tab) == 93
}
