// How far the page's own moves may carry an object, for the claims about them.
import ./board { Board }
import ./moves { Spot, is_within }
import ./piece { ObjectId, Pose, turn_between }

// The object has gone at most `reach` cells along each side of the table, and as many degrees
// round.
pub spec fn stays_within(reach: Int, after: Board, before: Board, id: ObjectId) -> Bool {
  if before.pose_of(id) is some(was) {
    after.pose_of(id) is some(now)
      and is_within(Spot.of(now), reach, Spot.of(was))
      and turn_between(was.angle, now.angle).abs() <= reach
  } else {
    true
  }
}

// The middle has gone at most 16 cells, as the crow flies, and the object has turned at most 16
// degrees.
spec fn is_near(now: Pose, was: Pose) -> Bool {
  (across, down) = (now.x - was.x, now.y - was.y)
  across * across + down * down <= 16 * 16 and turn_between(was.angle, now.angle).abs() <= 16
}

pub spec fn all_stay_near(after: Board, before: Board) -> Bool {
  every id, piece in after.pieces {
    if before.pose_of(id) is some(was) { is_near(piece.pose, was) }
  }
}
