import ./helpers { bottle, cell }

fn bottles(poses: [Pose?]) -> Layout {
  Layout { entries: poses.map(pose => Entry { design: bottle(), pose }), eye: cell(5, 6) }
}

test "a layout comes back as it was" {
  layout = bottles([Pose { x: 50, y: 60, angle: 20 }, none, Pose { x: 200, y: 200 }])
  expect Tabletop.from_layout(json.decode<Layout>(json.encode(layout))).layout() == layout
}

test "objects in a doctored layout go to the shelf if they overlap or are off the table" {
  layout = bottles([Pose { x: 50, y: 60 }, Pose { x: 60, y: 60 }, Pose { x: 299, y: 200 }])
  expect Tabletop.from_layout(layout).layout() == bottles([Pose { x: 50, y: 60 }, none, none])
}
