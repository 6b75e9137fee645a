// An infestation's listed cells, sorted so that its gaps can be found one at a time, in order. They
// are never all held at once, since a million cells can have eight million.
import ./grid { Cell, row_stride }
import ./land { Land }

pub type Outline { positions: List<Int> }
  claim @positions.is_sorted()

spec fn Outline.is_near(self, position: Int, shift: Int) -> Bool {
  any listed in @positions { -1 <= listed + shift - position <= 1 }
}

spec fn Outline.reaches(self, position: Int) -> Bool {
  @is_near(position, -row_stride) or @is_near(position, 0) or @is_near(position, row_stride)
}

pub spec fn Outline.touches(self, cell: Cell) -> Bool { @reaches(cell.position()) }

pub spec fn Outline.has_gap(self, cell: Cell, surveyed: Land) -> Bool {
  @touches(cell) and not surveyed.holds(cell)
}

pub fn Outline.of(cells: [Cell]) -> Outline {
  claim every near: Cell {
    result.touches(near) == any here in cells { here.is_beside(near) }
  }

  var positions = cells.map(cell => cell.position())
  positions.sort()
  Outline { positions }
}

// Returns the first gap that comes after a cell, by rising y and then rising x.
pub fn Outline.next_gap(self, surveyed: Land, after: Cell?) -> Cell? {
  claim if result is some(gap) { @has_gap(gap, surveyed) and gap.comes_after(after) }
  claim every cell: Cell {
    if @has_gap(cell, surveyed) and cell.comes_after(after) {
      result is some(gap) and not gap.comes_after(cell)
    }
  }

  var position = after?.position() else grid.before_first
  while @next_beside(position) is some(next) {
    invariant if after is some(cell) { cell.position() <= position }
    invariant every cell: Cell {
      if @has_gap(cell, surveyed) and cell.comes_after(after) { cell.position() > position }
    }

    if Cell.at(next) is some(cell) and not surveyed.has(cell) { return cell }
    position = next
  }

  none
}

// How many gaps there are, and how many of them are in one territory.
pub data Tally { gaps: Int = 0, yours: Int = 0 }

pub spec data CellList { cells: List<Cell> }

pub spec fn CellList.is_rising(self) -> Bool {
  every j in 0..@cells.size {
    every i in 0..j { @cells[j].comes_after(@cells[i]) }
  }
}

pub spec fn Outline.lists_gaps(self, list: CellList, surveyed: Land) -> Bool {
  list.is_rising() and every cell: Cell { list.cells.has(cell) == @has_gap(cell, surveyed) }
}

pub fn Outline.count_gaps(self, surveyed: Land, territory: Land) -> Tally {
  claim (result.yours > 0) == any cell: Cell { @has_gap(cell, surveyed) and territory.holds(cell) }
  claim every list: CellList {
    if @lists_gaps(list, surveyed) {
      result.gaps == list.cells.size
        and result.yours == list.cells.count(cell => territory.holds(cell))
    }
  }

  var tally = Tally {}, previous: Cell? = none
  while @next_gap(surveyed, previous) is some(gap) {
    invariant (tally.yours > 0) == any cell: Cell {
      @has_gap(cell, surveyed) and territory.holds(cell) and not cell.comes_after(previous)
    }

    invariant every list: CellList {
      if @lists_gaps(list, surveyed) {
        0 <= tally.gaps <= list.cells.size
          and previous == list.cells.get(tally.gaps - 1)
          and tally.yours == list.cells[..tally.gaps].count(cell => territory.holds(cell))
      }
    }

    tally.gaps += 1
    if territory.has(gap) { tally.yours += 1 }
    previous = gap
  }

  tally
}

// Returns the next position that's listed or touches one that is. It may be off the grid.
fn Outline.next_beside(self, after: Int) -> Int? {
  claim if result is some(next) { next > after and @reaches(next) }
  claim every position: Int {
    if position > after and @reaches(position) { result is some(next) and next <= position }
  }

  earlier(
    @next_shifted(after, -row_stride),
    earlier(@next_shifted(after, 0), @next_shifted(after, row_stride)),
  )
}

// Returns the next position that's within one of a listed position plus `shift`.
fn Outline.next_shifted(self, after: Int, shift: Int) -> Int? {
  claim if result is some(next) { next > after and @is_near(next, shift) }
  claim every position: Int {
    if position > after and @is_near(position, shift) { result is some(next) and next <= position }
  }

  lowest = after - shift
  listed = try @positions.get(@positions.partition_point(position => position < lowest))
  max(after + 1, listed + shift - 1)
}

fn earlier(a: Int?, b: Int?) -> Int? {
  if a is some(first) and b is some(second) { min(first, second) } else { a else b }
}
