// Things from a kitchen table.
import ../outline { Outline, disc, oval, smooth, tube, turned }
import ../vector { heading, xy }
import ./recipe { Dials }
import ./shape { Mark, Part, Shape, band, dots, flower }

pub fn teapot(edit dials: Dials) -> Shape {
  height = dials.next(36, 50)
  collar = xy(dials.next(10, 15), 0)
  belly = xy(dials.next(21, 28), height * dials.next(0.42, 0.68))
  base = xy(belly.x * dials.next(0.5, 0.68), height)
  body = smooth([collar, belly, base]) + [xy(base.x + 1, height + 3)]
  lid = smooth([xy(0, -dials.next(5, 9)), xy(collar.x * 0.6, -4), xy(collar.x + 1.5, 1)])
  marks = [band(1, 3.5, :accent), band(height - 1, 5, :accent)] + flower(xy(0, height * 0.52), 10)
  Shape {
    parts: [
      Part { outline: spout(edit dials, belly.x, height) },
      Part { outline: handle(edit dials, belly.x, height), tone: :accent },
      Part { outline: disc(lid[0] - xy(0, 2.5), 3.6), tone: :gold },
      Part { outline: turned(body), marks },
      Part { outline: turned(lid) },
    ],
  }
}

fn spout(edit dials: Dials, radius: F64, height: F64) -> Outline {
  root = xy(radius * 0.55, height * 0.7)
  bend = xy(radius + dials.next(6, 13), height * dials.next(0.45, 0.62))
  throat = xy(bend.x + dials.next(2, 7), height * dials.next(0.12, 0.3))
  tip = throat + heading(dials.next(-60, -15)) * dials.next(6, 12)
  tube([root, bend, throat, tip], 15, 4)
}

// A loop on the left of a vessel, whose ends are hidden behind it.
fn handle(edit dials: Dials, radius: F64, height: F64) -> Outline {
  reach = radius + dials.next(11, 20)
  top = height * dials.next(0.04, 0.2)
  widest = height * dials.next(0.3, 0.48)
  tube(
    [
      xy(-radius * 0.45, height * 0.26),
      xy(-reach + 8, top),
      xy(-reach, widest),
      xy(-reach + 7, height * 0.68),
      xy(-radius * 0.4, height * 0.82),
    ],
    5.2,
    4.2,
  )
}

pub fn cup(edit dials: Dials) -> Shape {
  height = dials.next(30, 42)
  rim = xy(dials.next(19, 26), 0)
  waist = xy(rim.x * dials.next(0.78, 0.95), height * dials.next(0.5, 0.65))
  base = xy(rim.x * dials.next(0.42, 0.6), height)
  saucer = xy(rim.x + dials.next(3, 12), height - dials.next(0, 3))
  dish = [xy(0, height - 1)] + smooth([saucer, xy(saucer.x - 8, height + 4), xy(10, height + 6)])
  marks = [band(0, 2.2, :gold), band(6, 9, :accent)] + dots(10.5, 7, 2, :body)
  Shape {
    parts: [
      Part { outline: handle(edit dials, rim.x - 2, height), tone: :gold },
      Part { outline: turned(smooth([rim, waist, base])), marks },
      Part { outline: turned(dish), tone: :accent },
    ],
  }
}

pub fn spoon(edit dials: Dials) -> Shape {
  length = dials.next(56, 80)
  (across, down) = (dials.next(9, 13), dials.next(14, 18))
  end = xy(dials.next(0, 12), length)
  width = dials.next(7, 11)
  hollow = Mark { outline: oval(xy(0, -0.5), across - 2.4, down - 3), tone: :accent }
  Shape {
    parts: [
      Part { outline: tube([xy(0, 8), xy(end.x * 0.2, length * 0.55), end], 3.2, width) },
      Part {
        outline: disc(end, width / 2.0),
        marks: [Mark { outline: disc(end, 1.8), tone: :accent }],
      },
      Part { outline: oval(xy(0, 0), across, down), marks: [hollow] },
    ],
  }
}

pub fn banana(edit dials: Dials) -> Shape {
  half = dials.next(32, 44)
  sag = dials.next(10, 22)
  girth = dials.next(14, 18)
  lean = dials.next(-7, 7)
  (left, right) = (xy(-half, 0), xy(half, 0))
  inside = smooth([left, xy(lean, sag * 0.7), right])
  outside = smooth([
    right + xy(2, 3),
    xy(half * 0.66, sag * 0.5 + girth * 0.85),
    xy(lean, sag * 0.7 + girth),
    xy(-half * 0.7, sag * 0.5 + girth * 0.85),
    left + xy(-2, 4),
  ])

  marks = [
    Mark {
      outline: tube([left + xy(0, 3), xy(lean, sag * 0.7 + girth * 0.6), right], 1.2, 1.2),
      tone: :accent,
    },
    Mark { outline: disc(left + xy(-1, 1), 3.6), tone: :dark },
  ]

  stalk = tube([right + xy(-4, 5), right + xy(2, 0), right + xy(6, -6)], 5, 4)
  Shape {
    parts: [Part { outline: stalk, tone: :accent }, Part { outline: inside + outside, marks }],
  }
}
