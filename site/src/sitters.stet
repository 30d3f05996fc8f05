// The people whose profiles are the targets.
import json { Json }
import ./footprint { footprint }
import ./grid { Cell, Region, side }
import ./outline { Outline, smooth }
import ./vector { Vector, xy }

pub table Sitter | title: Str       | caption: Str                                  | faces_left: Bool {
  ada            | "Ada"            | "A mathematician, thinking of something else" | false
  senator        | "The Senator"    | "Mostly nose, and proud of it"                | true
  pip            | "Pip"            | "Has been told to sit still"                  | false
  josephine      | "Josephine"      | "Top of the bill, every night"                | true
  captain        | "The Captain"    | "Forty years of looking at the horizon"       | false
  queen          | "The Queen"      | "Hasn't blinked since 1345 BC"                | true
  undertaker     | "The Undertaker" | "Is quietly guessing your height"             | false
  punch          | "Mr. Punch"      | "His nose and his chin are planning to meet"  | true
}

Sitter is Json

// How far each feature stands out, in cells.
data Features { brow: F64, nose: F64, hook: F64, droop: F64, lips: F64, chin: F64, jaw: F64 = 0.0 }

table features_of(sitter: Sitter) -> Features {
  :ada        => Features { brow: 2, nose: 20, hook: -1, droop: 0, lips: 4, chin: 4 }
  :senator    => Features { brow: 5, nose: 27, hook: 5, droop: 3, lips: 3, chin: 7 }
  :pip        => Features { brow: 2, nose: 19, hook: -3, droop: -4, lips: 5, chin: 2, jaw: -3 }
  :josephine  => Features { brow: 2, nose: 18, hook: -2, droop: -1, lips: 8, chin: 3 }
  :captain    => Features { brow: 5, nose: 23, hook: 1, droop: 0, lips: 7, chin: 15, jaw: 16 }
  :queen      => Features { brow: 1, nose: 21, hook: 0, droop: 0, lips: 6, chin: 6 }
  :undertaker => Features { brow: 4, nose: 29, hook: 0, droop: 4, lips: 2, chin: 5, jaw: 3 }
  :punch      => Features { brow: 4, nose: 34, hook: 9, droop: 8, lips: 2, chin: 22 }
}

// Every head is drawn facing right. This is its front, from the forehead to under the chin.
fn front(features: Features) -> List<Vector> {
  Features { brow, nose, hook, droop, lips, chin, jaw } = features
  smooth([
    xy(189, 98),
    xy(192.0 + brow, 113),
    xy(191, 122),
    xy(191.0 + nose * 0.55 + hook, 136),
    xy(191.0 + nose, 150.0 + droop),
    xy(186.0 + nose, 156.0 + droop),
    xy(196, 160),
    xy(196.0 + lips, 167),
    xy(193, 172),
  ])
    + smooth([
      xy(193, 172),
      xy(194.5 + lips, 177),
      xy(191.0 + chin * 0.2, 184),
      xy(190.0 + chin, 196.0 + jaw * 0.7),
      xy(183.0 + chin * 0.8, 205.0 + jaw),
    ])
}

// The rest of the head, from the throat round the back to the forehead. Each list is one curve.
fn hair_and_neck(sitter: Sitter) -> List<List<(F64, F64)>> {
  match sitter {
    :ada => [
      [(170, 206), (161, 216), (162, 238)],
      [(162, 238), (138, 232), (112, 222)],
      [(112, 222), (120, 196), (112, 174), (98, 152), (95, 130)],
      [(95, 130), (76, 121), (72, 99), (88, 84), (107, 88)],
      [(107, 88), (135, 68), (168, 70), (184, 84)],
    ]
    :senator => [
      [(176, 210), (166, 220), (166, 238)],
      [(166, 238), (134, 234), (102, 220)],
      [(102, 220), (109, 194), (98, 166), (84, 132), (94, 90), (132, 66), (166, 71), (183, 86)],
    ]
    :pip => [
      [(168, 203), (158, 212), (160, 230)],
      [(160, 230), (138, 229), (116, 220)],
      [(116, 220), (118, 192), (98, 168), (85, 130), (98, 88), (136, 66), (170, 68), (186, 78)],
      [(186, 78), (206, 82), (222, 93)],
      [(222, 93), (206, 97)],
    ]
    :josephine => [
      [(170, 206), (162, 218), (163, 240)],
      [(163, 240), (142, 236), (118, 226)],
      [(118, 226), (124, 206), (123, 188)],
      [(123, 188), (88, 175), (66, 134), (76, 84), (120, 54), (168, 56), (196, 76), (198, 92)],
    ]
    :captain => [
      [(178, 222), (164, 222)],
      [(164, 222), (158, 236)],
      [(158, 236), (128, 232), (100, 218)],
      [(100, 218), (108, 190), (95, 156), (92, 110)],
      [(92, 110), (80, 90), (86, 76), (140, 62), (192, 58), (192, 80)],
      [(192, 80), (206, 88), (216, 100)],
    ]
    :queen => [
      [(172, 205), (160, 216), (154, 242)],
      [(154, 242), (132, 238), (110, 226)],
      [(110, 226), (124, 196), (120, 170), (94, 142), (58, 112)],
      [(58, 112), (96, 70), (150, 46)],
      [(150, 46), (172, 72)],
    ]
    :undertaker => [
      [(172, 208), (164, 220), (167, 242)],
      [(167, 242), (138, 238), (108, 224)],
      [(108, 224), (116, 194), (100, 160), (98, 116)],
      [(98, 116), (80, 116)],
      [(80, 116), (87, 105), (100, 98)],
      [(100, 98), (100, 70), (94, 46)],
      [(94, 46), (138, 38), (184, 38)],
      [(184, 38), (181, 62), (184, 84)],
      [(184, 84), (198, 86), (210, 92)],
      [(210, 92), (200, 97)],
    ]
    :punch => [
      [(180, 210), (164, 217), (162, 236)],
      [(162, 236), (134, 233), (104, 220)],
      [(104, 220), (112, 192), (96, 160), (88, 120), (102, 80), (140, 52), (182, 42), (208, 54)],
      [(208, 54), (186, 62), (180, 78)],
    ]
  }
}

fn Sitter.turned_to_face(self, point: Vector) -> Vector {
  if @faces_left { xy(F64(side) - point.x, point.y) } else { point }
}

pub fn Sitter.next(self) -> Sitter? { try Sitter.all.get(Int(self) + 1) }

pub fn Sitter.profile(self) -> Outline {
  back = hair_and_neck(self).flat_map(curve => smooth(curve.map(((x, y)) => xy(x, y))))
  (front(features_of(self)) + back).map(point => @turned_to_face(point))
}

pub fn Sitter.target(self) -> Region {
  Region.of(footprint([@profile()]) else panic("a profile is off the table"))
}

// The gap that's scored is the one that the eye is in.
pub fn Sitter.eye(self) -> Cell {
  @turned_to_face(xy(175.5, 126.5)).cell() else panic("an eye is off the table")
}
