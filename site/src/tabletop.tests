import random
import ./helpers { any_design, any_pose, bottle, bottle_at, cell }

fn bottles(poses: [Pose?]) -> Layout {
  Layout { entries: poses.map(pose => Entry { design: bottle(), pose }), eye: cell(5, 6) }
}

test "a layout comes back as it was" {
  layout = bottles([Pose { x: 50, y: 60, angle: 20 }, none, Pose { x: 200, y: 200 }])
  expect Tabletop.from_layout(json.decode<Layout>(json.encode(layout))).layout() == layout
}

test "objects in a doctored layout go to the shelf if they overlap or are off the table" {
  layout = bottles([Pose { x: 50, y: 60 }, Pose { x: 60, y: 60 }, Pose { x: 299, y: 200 }])
  expect Tabletop.from_layout(layout).layout() == bottles([Pose { x: 50, y: 60 }, none, none])
}

test "an object that went to the shelf doesn't keep a later one off the table" {
  layout = bottles([Pose { x: 50, y: 60 }, Pose { x: 70, y: 60 }, Pose { x: 90, y: 60 }])
  expect Tabletop.from_layout(layout).layout()
    == bottles([Pose { x: 50, y: 60 }, none, Pose { x: 90, y: 60 }])
}

test "any table comes back from its saved text" (seed: u32, eye: Cell) {
  var rng = random.new(seed)
  entries = List.filled_by(8, _ => Entry { design: any_design(edit rng), pose: any_pose(edit rng) })
  tabletop = Tabletop.from_layout(Layout { entries, eye })
  expect Tabletop.from_layout(json.decode<Layout>(json.encode(tabletop.layout()))) == tabletop
}

test "a saved table with more objects than there are ids is refused" {
  entry = json.encode(Entry { design: bottle() })
  (count, is_read) = each((100, true), (101, false))
  text = "\{\"entries\":[{List.filled(count, entry).join(",")}],\"eye\":0}"
  expect (json.try_decode<Layout>(text) is not none) == is_read
}

// Upright bottles touch when their middles are 36 cells apart.
test "an object is put there from anywhere, and only those that it would overlap are shelved" {
  from: Pose? = each(none, some(Pose { x: 240, y: 200, angle: 30 }))
  (left, right, below) = (Pose { x: 65, y: 60 }, Pose { x: 135, y: 60 }, Pose { x: 100, y: 200 })
  var tabletop = Tabletop.from_layout(bottles([left, from, right, below]))
  expect tabletop.put_there(bottle_at(1, 100, 60)) == [0, 2]
  expect tabletop.layout() == bottles([none, Pose { x: 100, y: 60 }, none, below])
}

test "an object that only touches the place isn't in the way, and nor is the object itself" {
  var tabletop = Tabletop.from_layout(bottles([Pose { x: 64, y: 60 }, Pose { x: 103, y: 60 }]))
  expect tabletop.put_there(bottle_at(1, 100, 60)) == []
  expect tabletop.layout() == bottles([Pose { x: 64, y: 60 }, Pose { x: 100, y: 60 }])
}
