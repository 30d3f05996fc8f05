// Objects that could be made on a lathe. Each is drawn upright, from y = 0 downward.
import ../outline { box, oval, smooth, turned }
import ../vector { Vector, xy }
import ./recipe { Dials }
import ./shape { Mark, Part, Shape, band, dots, flower }

pub fn vase(edit dials: Dials) -> Shape {
  height = dials.next(76, 100)
  lip = xy(dials.next(11, 18), 0)
  neck = xy(dials.next(5, 8), height * dials.next(0.16, 0.28))
  belly = xy(dials.next(20, 26), height * dials.next(0.48, 0.64))
  ankle = xy(dials.next(7, 10), height * dials.next(0.89, 0.94))
  foot = xy(ankle.x + dials.next(2, 6), height)
  marks = [
    band(0, 3, :gold),
    band(neck.y, 2, :accent),
    band(belly.y - 15, 1.6, :accent),
    band(belly.y + 13, 1.6, :accent),
    band(ankle.y, 12, :accent),
  ]

  side = smooth([lip, neck, belly, ankle, foot])
  Shape { parts: [Part { outline: turned(side), marks: marks + flower(xy(0, belly.y), 9.5) }] }
}

// Like Rubin's vase, this has a knop for each hollow of a profile, and a groove for each bump.
pub fn goblet(edit dials: Dials) -> Shape {
  rim = xy(dials.next(22, 32), 0)
  bowl = xy(dials.next(18, 24), dials.next(12, 22))
  hip = xy(bowl.x + dials.next(0, 5), bowl.y + dials.next(7, 14))
  groove = xy(dials.next(3.5, 6), hip.y + dials.next(22, 34))
  knop = xy(dials.next(13, 23), groove.y + dials.next(6, 11))
  upper_waist = xy(knop.x - dials.next(2, 6), knop.y + dials.next(5, 9))
  bead = xy(upper_waist.x + dials.next(3, 8), upper_waist.y + dials.next(4, 7))
  lower_waist = xy(bead.x - dials.next(2, 6), bead.y + dials.next(4, 7))
  collar = xy(lower_waist.x + dials.next(3, 8), lower_waist.y + dials.next(5, 9))
  ankle = xy(collar.x - dials.next(1, 7), collar.y + dials.next(7, 13))
  foot = xy(ankle.x + dials.next(7, 16), ankle.y + dials.next(8, 13))
  side = smooth([rim, bowl, hip, groove, knop, upper_waist, bead, lower_waist, collar, ankle, foot])
  marks = [
    band(0, 3, :gold),
    band(bowl.y - 4, 11, :accent),
    band(knop.y - 1, 2, :accent),
    band(bead.y - 1, 2, :gold),
    band(collar.y - 1, 2, :accent),
    band(foot.y - 2.5, 3, :gold),
  ]

  Shape { parts: [Part { outline: turned(side), marks: marks + dots(bowl.y + 1.5, 8, 2, :body) }] }
}

pub fn candlestick(edit dials: Dials) -> Shape {
  candle_height = dials.next(12, 28)
  var side: List<Vector> = [xy(dials.next(8, 14), 0)], y = 0.0
  for _ in 0..3 {
    y += dials.next(5, 12)
    side.push(xy(dials.next(2.8, 5), y))
    y += dials.next(4, 11)
    side.push(xy(dials.next(6, 13), y))
  }

  y += dials.next(6, 12)
  side.push(xy(dials.next(3.5, 6), y))
  foot = xy(dials.next(15, 24), y + dials.next(9, 16))
  side.extend([xy(foot.x * 0.55, foot.y - 5), foot])
  marks = [side[2], side[4], side[6], foot].map(bead => band(bead.y - 1.6, 1.4, :accent))
  Shape {
    parts: [
      Part { outline: oval(xy(0, -candle_height - 4), 2.6, 5), tone: :gold },
      Part { outline: box(-4, -candle_height, 4, 1), tone: :cream },
      Part { outline: turned(smooth(side)), marks },
    ],
  }
}

pub fn bottle(edit dials: Dials) -> Shape {
  neck = xy(dials.next(4.5, 6), dials.next(16, 34))
  shoulder = xy(dials.next(13, 19), neck.y + dials.next(16, 32))
  base = xy(shoulder.x - dials.next(0, 3), shoulder.y + dials.next(30, 46))
  side = [xy(neck.x + 1.2, 0), xy(neck.x + 1.2, 4)]
    + smooth([xy(neck.x, 4.5), neck, shoulder, xy(base.x, base.y - 6), xy(base.x - 3, base.y)])

  label = xy(0, shoulder.y + 13)
  marks = [
    band(0, 13, :accent),
    band(label.y - 10, 20, :cream),
    Mark { outline: oval(label, 7, 5.5), tone: :accent },
  ]

  Shape { parts: [Part { outline: turned(side), marks }] }
}
