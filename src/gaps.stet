// Where an infestation is open, and whose job it is to survey there.
import ./grid { Cell, covers, Plot }
import ./land { Land }
import ./lineage { Id }
import ./outline { CellList, Outline, Tally }
import ./saved_map { answers_for, is_gap, is_surveyed, is_touched }
import ./state { Districts, Parts, State }
import ./surveys { Name, PatchKey }
import ./territory { Territories }

// `owner` is the district whose territory has the cell.
pub data Gap { cell: Cell, owner: Frozen<Name>? }

// Returns the first `limit` of an infestation's gaps that come after a cell.
pub fn gaps_of(state: State, id: Id, after: Cell?, limit: Size) -> List<Gap> {
  claim result.size <= limit
  claim every gap in result { is_gap(gap.cell, id, state) and gap.cell.comes_after(after) }
  claim every j in 0..result.size {
    every i in 0..j { result[j].cell.comes_after(result[i].cell) }
  }

  claim every gap in result {
    every name: Name {
      (gap.owner?.value == name) == answers_for(name, gap.cell, state.districts)
    }
  }

  // A gap is only left out if it's past the end of a full batch.
  claim every cell: Cell {
    if is_gap(cell, id, state) and cell.comes_after(after) {
      (any gap in result { gap.cell == cell })
        or (result.size == limit and cell.comes_after(result.last()?.cell))
    }
  }

  cells = cells_of(state.parts, id)
  window = grid.window_around(cells) else return []
  outline = Outline.of(cells)
  surveyed = ground_in(state.districts, window)
  territories = Territories.of(state.districts, window)

  var gaps = List<Gap>(), previous = after
  while gaps.size < limit and outline.next_gap(surveyed, previous) is some(cell) {
    invariant previous == (gaps.last()?.cell else after)

    gaps.push(Gap { cell, owner: territories.owner_of(cell) })
    previous = cell
  }

  gaps
}

// An infestation that has gaps in a district's territory.
pub data Duty { id: Id, area: Int, tally: Tally }

// The largest area comes first, and in a tie the lower id.
pub fn duties_of(state: State, district: Name) -> List<Duty> {
  // A gap in a district's territory is always among its duties, and no other gap makes one.
  claim every id: Id {
    (any duty in result { duty.id == id })
      == (state.live.row(id) is not none and has_duty(district, id, state))
  }

  claim every duty in result {
    state.live.row(duty.id)?.summary.area == duty.area
      and is_tally(duty.tally, district, duty.id, state)
  }

  claim every at in 1..result.size {
    (first, second) = (result[at - 1], result[at])
    first.area > second.area or (first.area == second.area and first.id < second.id)
  }

  plots = state.districts.get(district)?.territory else []
  if plots.is_empty() { return [] }

  territory = saved_land(plots)
  surveyed = ground_in(state.districts, grid.whole)
  var duties = List<Duty>()
  for row in state.live.all() {
    invariant every j, duty in duties {
      not _rest.rows_left().has(duty.id) and every i in 0..j { duties[i].id != duty.id }
    }

    tally = Outline.of(cells_of(state.parts, row.key())).count_gaps(surveyed, territory)
    prove (tally.yours > 0) == has_duty(district, row.key(), state)
    prove is_tally(tally, district, row.key(), state)
    if tally.yours > 0 {
      duties.push(Duty { id: row.key(), area: row.value().summary.area, tally })
    }
  }

  duties.sort_by(duty => (-duty.area, duty.id))
  duties
}

pub spec fn has_duty(district: Name, id: Id, state: State) -> Bool {
  any cell: Cell {
    is_gap(cell, id, state) and answers_for(district, cell, state.districts)
  }
}

// The tally counts the list that has each of the infestation's gaps once.
pub spec fn is_tally(tally: Tally, district: Name, id: Id, state: State) -> Bool {
  every list: CellList {
    if list.is_rising() and (every cell: Cell { list.cells.has(cell) == is_gap(cell, id, state) }) {
      tally.gaps == list.cells.size
        and tally.yours == list.cells.count(cell => answers_for(district, cell, state.districts))
    }
  }
}

fn cells_of(parts: Parts, id: Id) -> List<Cell> {
  claim every near: Cell {
    (any here in result { here.is_beside(near) }) == is_touched(near, id, parts)
  }

  members = parts.all_with_key(it => it.infestation, id).values()
  prove every part in members {
    part.infestation == id and any key: PatchKey { parts.row(key) == part }
  }

  members.flat_map(part => part.cells)
}

// The result is only right about the cells in the window.
fn ground_in(districts: Districts, window: Plot) -> Land {
  claim every cell: Cell {
    if window.holds(cell) { result.holds(cell) == is_surveyed(cell, districts) }
  }

  var plots = List<Plot>()
  for row in districts.all() {
    invariant every cell: Cell {
      if window.holds(cell) {
        covers(plots, cell) == any name: Name {
          saved_map.has_surveyed(name, cell, districts) and not _rest.rows_left().has(name)
        }
      }
    }

    plots.append(grid.plots_meeting(row.value().ground, window))
  }

  saved_land(plots)
}

fn saved_land(plots: [Plot]) -> Land {
  Land.of(plots) catch _ { panic("plots that overlap are never saved") }
}
