import ./helpers { crowded }
import ./sitters { Sitter }
import ./tabletop { Layout, Tabletop }
import ./verdict { judge }

// Every table that one object's move of one cell can lead to, worked out from the saved record.
fn tables_near(layout: Layout) -> List<Tabletop> {
  var tables = List<Tabletop>()
  for id, entry in layout.entries {
    for (across, down) in [(1, 0), (-1, 0), (0, 1), (0, -1)] {
      var moved = copy layout
      moved.entries[id].pose = entry.pose?.moved(across, down) else continue
      tabletop = Tabletop.from_layout(moved)
      if tabletop.layout() == moved { tables.push(tabletop) }
    }
  }

  tables
}

fn worth(tabletop: Tabletop, target: Region?) -> Int? {
  :enclosed(gap, score) = judge(tabletop.board, tabletop.eye, target) else return none
  score else gap.size
}

test "on a crowded table, a crack of one cell is shut by the best move of one cell" {
  set_time_limit(120s)
  (sitter, is_scored) = each((Sitter.ada, false), (Sitter.undertaker, true), (Sitter.queen, false))
  target = if is_scored { some(sitter.target()) } else { none }
  cracked = [2, 3, 4]
    .flat_map(seed => tables_near(crowded(sitter, seed)))
    .filter(it => explore(it.board.walls(), it.eye) is :leaking(_))
  expect cracked.size >= 5
  for tabletop in cracked {
    near = tables_near(tabletop.layout())
    closed = near.filter(it => explore(it.board.walls(), it.eye) is :enclosed(_))
    var pushed = copy tabletop
    expect pushed.push_together(target) and closed.any(it => it.layout() == pushed.layout())
    expect worth(pushed, target) == closed.filter_map(it => worth(it, target)).max()
  }
}
