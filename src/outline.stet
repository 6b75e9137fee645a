// An infestation's listed cells, sorted so that its gaps can be found one at a time, in order. They
// are never all held at once, since a million cells can have eight million.
import ./grid { Cell, row_stride }
import ./ground { Ground }

pub type Outline { positions: List<Int> }
  claim @positions.is_sorted()

pub fn Outline.of(cells: [Cell]) -> Outline {
  var positions = cells.map(cell => cell.position())
  positions.sort()
  Outline { positions }
}

// Returns the first gap that comes after a cell, by rising y and then rising x.
pub fn Outline.next_gap(self, surveyed: Ground, after: Cell?) -> Cell? {
  var position = after?.position() else grid.before_first
  while @next_beside(position) is some(next) {
    if Cell.at(next) is some(cell) and not surveyed.has(cell) { return cell }
    position = next
  }

  none
}

// How many gaps there are, and how many of them are in one territory.
pub data Tally { gaps: Int = 0, yours: Int = 0 }

pub fn Outline.count_gaps(self, surveyed: Ground, territory: Ground) -> Tally {
  var tally = Tally {}, previous: Cell? = none
  while @next_gap(surveyed, previous) is some(gap) {
    tally.gaps += 1
    if territory.has(gap) { tally.yours += 1 }
    previous = gap
  }

  tally
}

// Returns the next position that's listed or touches one that is. It may be off the grid.
fn Outline.next_beside(self, after: Int) -> Int? {
  earlier(
    @next_shifted(after, -row_stride),
    earlier(@next_shifted(after, 0), @next_shifted(after, row_stride)),
  )
}

// Returns the next position that's within one of a listed position plus `shift`.
fn Outline.next_shifted(self, after: Int, shift: Int) -> Int? {
  lowest = after - shift
  listed = try @positions.get(@positions.partition_point(position => position < lowest))
  max(after + 1, listed + shift - 1)
}

fn earlier(a: Int?, b: Int?) -> Int? {
  if a is some(first) and b is some(second) { min(first, second) } else { a else b }
}
