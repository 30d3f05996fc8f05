import ./helpers { block }

fn steps_to_square(cells: [Cell], shift: Int = 0) -> u8 {
  Nearness.to(block(10, 10, 5, 5), 8).of(cells, shift)
}

expect steps_to_square(block(14, 14, 2, 2)) == 0
expect steps_to_square(block(15, 15, 2, 2)) == 1
expect steps_to_square(block(12, 19, 9, 2)) == 5
expect steps_to_square(block(18, 12, 2, 2), shift: -2) == 2
expect steps_to_square(block(90, 90, 2, 2)) == 8
