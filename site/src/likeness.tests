import ./helpers { block }

fn score_against_square(gap: [Cell]) -> Percent {
  likeness(Region.of(gap), Region.of(block(10, 10, 10, 10)))
}

expect score_against_square(block(10, 10, 10, 10)) == 100
expect score_against_square(block(10, 10, 10, 3)) == 30
expect score_against_square(block(5, 5, 20, 20)) == 25
expect score_against_square(block(40, 40, 10, 10)) == 0

// These share 80 cells out of 120, which is 66.7%.
expect score_against_square(block(12, 10, 10, 10)) == 66

expect [0, 74, 75, 84, 85, 92, 93, 100].map(it => stars_for(it)) == [0, 0, 1, 1, 2, 2, 3, 3]
