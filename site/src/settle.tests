import random
import ./helpers { Move, after_move, bottle, own_ring, pose_of, score_of }
import ./moves { Spot, set_down }
import ./piece { Piece }
import ./puzzle { answer_layout }
import ./sitters { Sitter }

expect clicks_into(Pose { x: 50, y: 58, angle: 352 }, Pose { x: 50, y: 50, angle: 7 })
expect not clicks_into(Pose { x: 50, y: 58, angle: 351 }, Pose { x: 50, y: 50, angle: 7 })
expect not clicks_into(Pose { x: 51, y: 58 }, Pose { x: 50, y: 50 })

const bystander = 99

// A ring of the player's own, where one object has been moved a little. There's a bottle somewhere
// near it, inside the ring or outside, for it to cling to.
fn in_hand(ring: Board, id: ObjectId, edit rng: random.Rng) -> Board {
  var board = copy ring
  pose = pose_of(board, id)
  beside = Spot { x: pose.x + rng.between(-50, 50), y: pose.y + rng.between(-50, 50) }
  if rng.below(4) > 0 {
    expect set_down(edit board, bystander, bottle(), beside, rng.below(360))
  }

  after_move(
    board,
    id,
    if rng.below(3) == 0 {
      :turn(rng.between(-4, 4))
    } else {
      :push(rng.between(-3, 3), rng.between(-3, 3))
    },
  )
}

// The tables that letting go could lead to, in order of preference.
fn outcomes(held: Board, id: ObjectId, home: Pose?) -> List<Board> {
  var boards = List<Board>(), clicked = copy held, clung = copy held
  design = copy held.pieces.get(id)?.design else panic("it isn't on the table")
  if home is some(pose) and Piece.at(id, design, pose) is some(piece) and clicked.place(piece) {
    boards.push(clicked)
  }

  cling(edit clung, id)
  boards + [clung, copy held]
}

test "an object clicks or else clings, except where that would cost the player something" {
  set_time_limit(120s)
  (sitter, is_free) = (each(Sitter.all), each(false, true))
  ring = own_ring(sitter, 4)
  var rng = random.new(Int(sitter))
  for id in ring.board.pieces.keys() {
    home = if is_free { none } else { answer_layout(sitter).entries[id].pose }
    for _ in 0..10 {
      held = in_hand(ring.board, id, edit rng)
      showing = score_of(held, sitter)
      expected = outcomes(held, id, home).first_where(it => match showing {
        some(_) if is_free => it == held
        some(percent) => score_of(it, sitter) is some(kept) and kept >= percent
        none => true
      }) else panic("staying put costs nothing")

      var board = copy held
      settle(edit board, id, home, sitter.eye(), if is_free { none } else { sitter.target() })
      expect pose_of(board, id) == pose_of(expected, id)
    }
  }
}
