import ./grid { column_of, row_of }
import ./helpers { cell, crowded, finished_with, guest_of }
import ./objects/design { Kind }
import ./piece { Pose }
import ./puzzle { answer_layout, restocked }
import ./sitters { Sitter }
import ./tabletop { Entry }

fn score_on(layout: Layout, guest: Guest) -> Int? {
  verdict = judge(Tabletop.from_layout(layout).board, layout.eye, Region.of(guest.gap))
  if verdict is :enclosed(_, score) { try score } else { none }
}

fn spares(guest: Guest) -> List<Kind> {
  guest.answer.entries.filter(it => it.pose is none).map(it => it.design.kind)
}

test "finished Ada makes a guest of her own gap and her six objects" {
  guest = guest_of(answer_layout(:ada))
  expect guest.gap.size == 14_696 and guest.answer.eye == cell(175, 126)
  expect guest.answer.designs().map(it => it.kind)
    == [:vase, :goblet, :teapot, :scissors, :shoe, :pipe]
  expect guest.answer == answer_layout(:ada) and score_on(guest.answer, guest) == 100
}

test "an object within the head is a hole in the target, and is needed" {
  guest = guest_of(finished_with(:pip, :goblet, 160, 140))
  expect guest.gap.size == 10_219 and guest.answer.entries[1].pose == Pose { x: 160, y: 140 }
  expect score_on(answer_layout(:pip), guest) == 69 and score_on(guest.answer, guest) == 100
}

test "an object that lay apart from the gap is a spare, and one on the shelf is left out" {
  (guest, plain) = (guest_of(finished_with(:pip, :goblet, 265, 220)), guest_of(answer_layout(:pip)))
  expect guest.gap.size == 14_765 and guest.answer.entries.size == 7 and spares(guest) == [:goblet]
  expect score_on(guest.answer, guest) == 100
  expect plain.blueprint != guest.blueprint and plain.answer.entries.size == 6
}

test "the hole in the scissors' handle needs only the scissors" {
  guest = guest_of(Layout { ..answer_layout(:ada), eye: cell(182, 270) })
  expect guest.gap.size == 153 and spares(guest) == [:vase, :goblet, :teapot, :shoe, :pipe]
  expect score_on(guest.answer, guest) == 100
}

test "neither the shelf nor its order makes another guest, but the eye does" {
  ada = answer_layout(:ada)
  expect blueprint_of(restocked(ada, 7)) == ada
  expect blueprint_of(Layout { ..ada, entries: ada.entries.reversed() }) == ada
  expect blueprint_of(Layout { ..ada, eye: ada.eye + 1 }) != ada
}

test "a face that the page couldn't have saved is refused" {
  ada = answer_layout(:ada)
  expect Guest.of(finished_with(:ada, :goblet, 219, 153)) fails Flaw.not_closed
  expect Guest.of(Layout { ..ada, eye: cell(217, 120) }) fails Flaw.not_closed
  expect Guest.of(Layout { ..ada, entries: [] }) fails Flaw.not_closed
  expect Guest.of(finished_with(:ada, :teapot, 60, 125)) fails Flaw.misplaced

  // The gap would close without the goblet, but it's off the table, on the key, or on the shelf.
  expect Guest.of(finished_with(:pip, :goblet, 295, 220)) fails Flaw.misplaced
  expect Guest.of(finished_with(:pip, :goblet, 230, 160)) fails Flaw.misplaced
  expect Guest.of(answer_layout(:pip)) fails Flaw.misplaced

  second_vase = Entry { design: ada.entries[0].design, pose: Pose { x: 25, y: 240 } }
  expect Guest.of(Layout { ..ada, entries: [second_vase] + ada.entries }) fails Flaw.shared_kind
}

expect ["", " \t", "\u{3000}", "a".repeat(41), "李".repeat(41)].all(it => Name.of(it) is none)
expect ["a", "a".repeat(40), "🙂".repeat(40)].all(it => Name.of(it) is not none)

test "on a crowded table, any closed gap can be finished by just the objects beside it" {
  set_time_limit(120s)
  sitter = each(Sitter.all)
  saved = crowded(sitter, Int(sitter))
  board = Tabletop.from_layout(blueprint_of(saved)).board

  // An empty cell between two walls is often in a cranny, which objects may meet at just a corner.
  walls = board.walls()
  crannies = List
    .filled_by(89_000, i => i + 500)
    .filter(it => not walls.has(it) and walls.has(it - 1) and walls.has(it + 1))
  for eye in [saved.eye] + crannies[..min(crannies.size, 12)] {
    :enclosed(gap) = explore(walls, eye) else continue
    (guest, target) = (guest_of(Layout { ..saved, eye }), Region.of(gap))
    expect guest.gap == gap and score_on(guest.answer, guest) == 100
    for id, piece in board.pieces {
      is_needed = piece.cells.any(it => {
        [(1, 0), (-1, 0), (0, 1), (0, -1)].any(
          ((across, down)) => target.has_place(column_of(it) + across, row_of(it) + down)
        )
      })

      expect guest.answer.entries[id].pose == if is_needed { some(piece.pose) } else { none }
    }
  }
}
