// What an object looks like: a few solid parts, with decoration painted on them.
import ../outline { Bounds, Outline, box, disc }
import ../vector { Vector, xy }

// An object's glaze gives the colors of `body` and `accent`. The rest are the same on any object.
pub type Tone = body | accent | gold | steel | cream | dark

pub data Mark { outline: Outline, tone: Tone }

// Marks are cut off at the part's outline, so only that takes up room on the table.
pub data Part { outline: Outline, tone: Tone = :body, marks: List<Mark> = [] }

// The parts are in the order that they're painted.
pub data Shape { parts: List<Part> }

pub fn Shape.outlines(self) -> List<Outline> { @parts.map(part => copy part.outline) }
pub fn Shape.bounds(self) -> Bounds { Bounds.of(@outlines()) }

pub fn Shape.move_points(edit self, move: fn(Vector) -> Vector) {
  for edit part in @parts {
    for edit point in part.outline { point = move(point) }
    for edit mark in part.marks {
      for edit point in mark.outline { point = move(point) }
    }
  }
}

// A level stripe, wider than any object.
pub fn band(top: F64, height: F64, tone: Tone) -> Mark {
  Mark { outline: box(-60, top, 60, top + height), tone }
}

pub fn flower(center: Vector, radius: F64) -> List<Mark> {
  petals = List.filled_by(6, i => {
    angle = (F64(i) * 60.0).to_radians()
    place = center + xy(angle.sin(), angle.cos()) * (radius * 0.68)
    Mark { outline: disc(place, radius * 0.3), tone: :accent }
  })

  petals + [Mark { outline: disc(center, radius * 0.26), tone: :gold }]
}

// A level row of dots, with one at x = 0.
pub fn dots(y: F64, spacing: F64, radius: F64, tone: Tone) -> List<Mark> {
  List.filled_by(9, i => Mark { outline: disc(xy(F64(i - 4) * spacing, y), radius), tone })
}
