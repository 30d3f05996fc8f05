// Scores a gap by its overlap with the target.
import ./grid { Cell, Region, cell_count }

pub type Percent = Int where 0 <= it <= 100
pub type Stars = Int where 0 <= it <= 3

// The likeness that earns each star.
pub const star_marks = [75, 85, 93]

spec fn cells_in_both(gap: Region, target: Region, end: Int) -> Int {
  require 0 <= end <= cell_count

  if end == 0 { return 0 }
  cells_in_both(gap, target, end - 1) + if gap.has(end - 1) and target.has(end - 1) { 1 } else { 0 }
}

spec fn cells_in_either(gap: Region, target: Region, end: Int) -> Int {
  require 0 <= end <= cell_count

  if end == 0 { return 0 }
  cells_in_either(gap, target, end - 1)
    + if gap.has(end - 1) or target.has(end - 1) { 1 } else { 0 }
}

// The area that the two share, out of the area that either covers, rounded down.
pub fn likeness(gap: Region, target: Region) -> Percent {
  spec union = cells_in_either(gap, target, cell_count)
  claim result == if union == 0 { 0 } else { 100 * cells_in_both(gap, target, cell_count) / union }

  // A huge gap can't get full marks by swallowing the target, nor a tiny one by hiding in it.
  claim if result == 100 {
    every cell: Cell { gap.has(cell) == target.has(cell) }
  }

  claim if union > 0 and (every cell: Cell { gap.has(cell) == target.has(cell) }) { result == 100 }
  claim if result > 0 {
    any cell: Cell { gap.has(cell) and target.has(cell) }
  }

  var both = 0, either = 0
  for cell in 0..cell_count {
    invariant 0 <= both <= either <= cell
    invariant both == cells_in_both(gap, target, cell)
      and either == cells_in_either(gap, target, cell)
    invariant if both == either {
      every done in 0..cell { gap.has(done) == target.has(done) }
    }

    invariant both == either or any done in 0..cell { gap.has(done) != target.has(done) }
    invariant if both > 0 {
      any done in 0..cell { gap.has(done) and target.has(done) }
    }

    if gap.has(cell) and target.has(cell) { both += 1 }
    if gap.has(cell) or target.has(cell) { either += 1 }
  }

  if either == 0 { 0 } else { 100 * both / either }
}

pub fn stars_for(score: Percent) -> Stars {
  claim (result >= 1) == (score >= 75)
    and (result >= 2) == (score >= 85)
    and (result == 3) == (score >= 93)

  star_marks.count(mark => score >= mark)
}
