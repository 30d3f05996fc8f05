// Things from a hall table or a drawer.
import ../outline { box, disc, oval, ring, smooth, tube }
import ../vector { Vector, heading, xy }
import ./recipe { Dials }
import ./shape { Mark, Part, Shape, band }

pub fn key(edit dials: Dials) -> Shape {
  (across, down) = (dials.next(12, 18), dials.next(11, 16))
  bit_top = down + dials.next(14, 34)
  var teeth = [xy(0, bit_top)].list(), y = bit_top
  for _ in 0..3 {
    (tooth, cut) = (dials.next(10, 19), dials.next(4.5, 9))
    (tooth_height, cut_height) = (dials.next(3.5, 7), dials.next(3.5, 8))
    teeth.extend([xy(tooth, y), xy(tooth, y + tooth_height * 0.7), xy(cut, y + tooth_height)])
    y += tooth_height + cut_height
    teeth.push(xy(cut, y - cut_height * 0.35))
  }

  teeth.push(xy(0, y))
  Shape {
    parts: [
      Part { outline: teeth },
      Part { outline: box(-3, down - 2, 3, y), marks: [band(bit_top - 4, 1.4, :accent)] },
      Part { outline: disc(xy(0, y), 3.4) },
      Part { outline: ring(xy(0, 0), across, down, 5.5) },
      Part { outline: oval(xy(0, down + 3), 6, 2.6), tone: :accent },
      Part { outline: disc(xy(0, -down - 1), 3.2), tone: :accent },
    ],
  }
}

pub fn scissors(edit dials: Dials) -> Shape {
  opening = dials.next(8, 52)
  length = dials.next(38, 56)
  loop_center = xy(9, dials.next(24, 34))
  (across, down) = (dials.next(8.5, 11), dials.next(10.5, 14))
  blade = smooth([xy(-1, -length), xy(-5.5, -length * 0.45), xy(-4, 4)]) + [xy(3, 4), xy(2.5, -8)]
  shank = tube([xy(0, 0), xy(1, 10), loop_center - xy(4, down - 3)], 6, 4.5)
  var half = Shape {
    parts: [
      Part { outline: blade, tone: :steel },
      Part { outline: shank },
      Part { outline: ring(loop_center, across, down, 4.2) },
    ],
  }

  half.move_points(point => point.turned(heading(-opening)))
  var other = copy half
  other.move_points(point => point.mirrored())
  Shape { parts: half.parts + other.parts + [Part { outline: disc(xy(0, 0), 2.4), tone: :gold }] }
}

// The ground is at y = 0, and the toe points right.
pub fn shoe(edit dials: Dials) -> Shape {
  length = dials.next(72, 94)
  lift = dials.next(18, 32)
  top = xy(dials.next(3, 8), -lift - dials.next(17, 23))
  dip = xy(length * dials.next(0.5, 0.6), -dials.next(12, 17))
  vamp = xy(dip.x + 8, dip.y - dials.next(1, 5))
  heel_width = dials.next(4, 10)
  seat = xy(3, -lift)
  sole = smooth([
    xy(length, -2),
    xy(length * 0.66, 0),
    xy(length * 0.42, -lift * 0.38),
    xy(18, -lift + 1),
    seat,
  ])
  upper = smooth([seat, xy(-1.5, -lift - 9), top])
    + smooth([top, xy(length * 0.3, -lift * 0.6 - 14), dip, vamp])
    + smooth([vamp, xy(length * 0.88, -10), xy(length, -2)])

  heel = smooth([seat - xy(1, 2), xy(7, -lift * 0.5), xy(7, 0)])
    + smooth([xy(7.0 + heel_width, 0), xy(8.0 + heel_width, -lift * 0.6), xy(23, -lift - 1)])

  Shape {
    parts: [
      Part { outline: heel, tone: :accent },
      Part { outline: upper + sole, marks: [Mark { outline: tube(sole, 4, 4), tone: :accent }] },
      Part { outline: disc(vamp + xy(0, 2), 3.4), tone: :gold },
    ],
  }
}

pub fn boot(edit dials: Dials) -> Shape {
  (length, height) = (dials.next(54, 72), dials.next(44, 70))
  cuff = xy(dials.next(23, 30), -height)
  instep = xy(dials.next(27, 35), -dials.next(24, 31))
  toe = xy(length, -dials.next(4, 8))
  lift = dials.next(5, 10)
  front = smooth([cuff, instep, xy(length - 9, toe.y - 8), toe, xy(length - 2, -1)])
  sole = smooth([xy(length - 2, -1), xy(length * 0.62, 0), xy(17, -lift)]) + [xy(1, -lift)]
  back =
    smooth([xy(1, -lift), xy(-1, -lift - 9), xy(3, -lift - 22), xy(-dials.next(0, 5), -height - 2)])
  eyelets = List.filled_by(5, i => {
    Mark { outline: disc(front[front.size * (i + 2) / 12] + xy(-4, 2), 1.3), tone: :cream }
  })

  marks = [
    band(-height - 2, 7, :accent),
    Mark {
      outline: tube([toe + xy(0, 5), xy(length * 0.62, 0), xy(17, -lift), xy(0, -lift)], 5, 5),
      tone: :accent,
    },
  ]
  Shape {
    parts: [
      Part { outline: box(2, -lift - 2, 16, 0), tone: :accent },
      Part { outline: front + sole + back, marks: marks + eyelets },
    ],
  }
}

pub fn pipe(edit dials: Dials) -> Shape {
  (radius, height) = (dials.next(9, 12.5), dials.next(22, 32))
  (length, rise) = (dials.next(56, 82), dials.next(4, 36))
  middle = xy(length * dials.next(0.42, 0.58), -6.0 - rise * dials.next(0.3, 0.6))
  bowl = smooth([
    xy(radius - 1, -height),
    xy(radius, -10),
    xy(0, 1),
    xy(-radius, -10),
    xy(1.0 - radius, -height),
  ])

  stem = tube(
    [
      xy(2, -5),
      xy(length * 0.25, -6),
      middle,
      xy(length * 0.8, -5.0 - rise),
      xy(length, -7.0 - rise),
    ],
    11,
    3.6,
  )
  ferrule = length * 0.42
  marks = [
    Mark { outline: box(ferrule, -60, length + 5, 10), tone: :accent },
    Mark { outline: box(ferrule - 3, -60, ferrule, 10), tone: :gold },
  ]

  Shape {
    parts: [
      Part { outline: stem, marks },
      Part { outline: bowl, marks: [band(-height, 3, :accent)] },
    ],
  }
}

pub fn telephone(edit dials: Dials) -> Shape {
  (half, arch) = (dials.next(27, 39), dials.next(8, 18))
  (radius, depth) = (dials.next(11, 14), dials.next(9, 14))
  cap = smooth([
    xy(-radius, depth),
    xy(-radius * 0.7, 0),
    xy(0, -5),
    xy(radius * 0.7, 0),
    xy(radius, depth),
  ])
  var earpiece = Shape { parts: [Part { outline: cap, marks: [band(depth - 3.5, 4, :accent)] }] }
  tilt = heading(dials.next(10, 40))
  earpiece.move_points(point => point.turned(tilt) + xy(half, 0))
  var mouthpiece = copy earpiece
  mouthpiece.move_points(point => point.mirrored())
  grip = Part { outline: tube([xy(-half, 0), xy(0, -arch), xy(half, 0)], 10.5, 10.5) }
  Shape { parts: [grip] + earpiece.parts + mouthpiece.parts }
}
