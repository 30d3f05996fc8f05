// Plays at random, and after each step compares the page with a plain reading of the rules.
import random { Rng }
import test_tabs { BrowserTab, css, role }
import ./grid { Cell, Region, cell_at, cell_count, column_of, row_of }
import ./helpers { own_ring }
import ./piece { Piece }
import ./player {
  drag, drag_from_shelf, likeness_shown, on_shelf, open_sitter, play_rounds, saved_progress,
  verdict,
}
import ./sitters { Sitter }
import ./tabletop { Layout }
import ./vector { middle_of }

with test_tabs

type Standing = covered | leaking | scored(Int)

fn pieces_in(layout: Layout) -> List<Piece> {
  var pieces = List<Piece>()
  for id, entry in layout.entries {
    pose = entry.pose else continue
    pieces.push(Piece.at(id, entry.design, pose) else panic("it was saved off the table"))
  }

  pieces
}

// This shares nothing with the board, the flood or the score that the page uses.
fn standing_of(pieces: [Piece], eye: Cell, target: Region) -> Standing {
  var is_wall = List.filled(cell_count, false), is_gap = List.filled(cell_count, false)
  for cell in pieces.flat_map(piece => copy piece.cells) {
    expect not is_wall[cell]
    is_wall[cell] = true
  }

  if is_wall[eye] { return :covered }
  var waiting: List<Cell> = [eye]
  while waiting.pop() is some(cell) {
    if is_wall[cell] or is_gap[cell] { continue }
    is_gap[cell] = true
    for (across, down) in [(1, 0), (-1, 0), (0, 1), (0, -1)] {
      waiting.push(cell_at(column_of(cell) + across, row_of(cell) + down) else return :leaking)
    }
  }

  cells = List.filled_by(cell_count, cell => (is_gap[cell], target.has(cell)))
  :scored(100 * cells.count(it => it.0 and it.1) / cells.count(it => it.0 or it.1))
}

const keys = ["left", "down", "shift+right", "shift+up", "q", "shift+e", "delete", "h", "r"]

fn take_a_step(tab: BrowserTab, pieces: [Piece], edit rng: Rng) {
  piece = pieces[rng.below(pieces.size)]
  grip = middle_of(piece.cells[piece.cells.size / 2])
  match rng.below(11) {
    0 | 1 => drag(
      tab,
      (grip.x, grip.y),
      (grip.x + F64(rng.between(-12, 12)), grip.y + F64(rng.between(-12, 12))),
    )
    2 => if on_shelf(tab).first() is some(name) {
      drag_from_shelf(tab, name, F64(rng.between(60, 240)), F64(rng.between(60, 240)))
    }
    3 | 4 => {
      tab.click(role(:button, "{piece.design.kind.name}, on the table"))
      tab.press(keys[rng.below(keys.size)])
    }
    5 => tab.press("p")
    6 | 7 => tab.press("ctrl+z")
    8 => tab.press("ctrl+shift+z")
    9 => play_rounds(tab, 1, using: :keys)
    else => tab.reload()
  }
}

test "whatever is done, the page shows and saves what the rules say of the table" {
  set_time_limit(120s)
  sitter = each(Sitter.pip, Sitter.captain, Sitter.queen)
  ring = own_ring(sitter, 1)
  tab = open_sitter(sitter, ring.layout())
  var rng = random.new(Int(sitter)), pieces = pieces_in(ring.layout())
  var best: Int? = none, last_layout = ring.layout(), seen = List<Standing>()
  for _ in 0..30 {
    take_a_step(tab, pieces, edit rng)
    progress = saved_progress(tab)
    layout = copy progress.layouts[sitter.name]
    expect layout.designs() == ring.objects and layout.eye == sitter.eye()
    expect on_shelf(tab)
      == layout.entries.filter(it => it.pose is none).map(it => "{it.design.kind.name}")

    pieces = pieces_in(layout)
    standing = standing_of(pieces, layout.eye, sitter.target())
    expect verdict(tab).starts_with(match standing {
      :covered => "The eye is under the "
      :leaking => "The gap leaks "
      :scored(_) => "The gap is closed."
    })

    score = if standing is :scored(percent) { some(percent) } else { none }
    expect likeness_shown(tab) == score
    expect tab.count(css(".earned")) == [75, 85, 93].count(mark => (score else 0) >= mark)

    // The table that the test began with wasn't played, so it earns nothing until a step comes back
    // to it.
    if layout != last_layout and score is some(percent) { best = max(percent, best else 0) }
    expect progress.best_for(sitter) == best
    last_layout = layout
    seen.push(standing)
  }

  expect seen.has(:leaking) and seen.any(it => it is :scored(_))
}
