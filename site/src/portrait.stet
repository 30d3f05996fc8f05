// A closed gap, seen as a face.
import ./contour { contours }
import ./gap { explore }
import ./grid { Cell, Region, column_of, row_of }
import ./outline { Outline }
import ./tabletop { Tabletop }
import ./vector { Vector, middle_of, xy }
import ./verdict { judge }

// A head of this many cells gets its features at full size.
const usual_area = 15_000.0

pub table Backdrop | middle: Literal | rim: Literal {
  oxblood          | "#9a4748"       | "#5d2735"
  teal             | "#3c8a86"       | "#1f4f58"
  plum             | "#8a5596"       | "#4d2f66"
  ochre            | "#b9803a"       | "#774726"
}

pub data Portrait {
  gap_outlines: List<Outline>,
  object_outlines: List<Outline>,
  eye: Vector,
  faces_left: Bool,
  scale: F64,
  backdrop: Backdrop,
}

// This is none unless the gap around the eye is closed.
pub fn Portrait.of(tabletop: Tabletop) -> Portrait? {
  // The face that's lit is the gap that's scored, whatever the target.
  claim every target: Region? {
    match judge(tabletop.board, tabletop.eye, target) {
      :enclosed(gap, _) => result is some(portrait)
        and identical(portrait.gap_outlines, contours(gap))
        and identical(portrait.eye, middle_of(tabletop.eye))
      :leaking(_) | :eye_covered => result is none
    }
  }

  :enclosed(gap) = explore(tabletop.board.walls(), tabletop.eye) else return none
  region = Region.of(gap)
  Portrait {
    gap_outlines: contours(gap),
    object_outlines: tabletop.board.pieces.values().flat_map(piece => piece.shape().outlines()),
    eye: middle_of(tabletop.eye),
    // An eye is nearer to the front of a head than to its back.
    faces_left: room_beside(tabletop.eye, -1, region) < room_beside(tabletop.eye, 1, region),
    scale: (F64(gap.size) / usual_area).sqrt().clamp(0.35, 1.1),
    // Any choice would do that varies from face to face, and is the same each time for one face.
    backdrop: Backdrop.all[gap.size % Backdrop.all.size],
  }
}

fn room_beside(eye: Cell, direction: Int, gap: Region) -> Int {
  var steps = 0
  while gap.has_place(column_of(eye) + steps * direction, row_of(eye)) { steps += 1 }
  steps
}

// The place that's this far in front of the eye and below it, on a head of the usual size.
pub fn Portrait.from_eye(self, forward: F64, down: F64) -> Vector {
  @eye + xy(if @faces_left { -forward } else { forward }, down) * @scale
}
