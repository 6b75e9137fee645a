// Where an infestation is open, and whose job it is to survey there.
import ./grid { Cell, Plot }
import ./ground { Ground }
import ./lineage { Id }
import ./outline { Outline, Tally }
import ./state { Districts, Parts, State }
import ./surveys { Name }
import ./territory { Territories }

// `owner` is the district whose territory has the cell.
pub data Gap { cell: Cell, owner: Frozen<Name>? }

// Returns the first `limit` of an infestation's gaps that come after a cell.
pub fn gaps_of(state: State, id: Id, after: Cell?, limit: Size) -> List<Gap> {
  cells = cells_of(state.parts, id)
  window = grid.window_around(cells) else return []
  outline = Outline.of(cells)
  surveyed = ground_in(state.districts, window)
  territories = Territories.of(state.districts, window)

  var gaps = List<Gap>(), previous = after
  while gaps.size < limit and outline.next_gap(surveyed, previous) is some(cell) {
    gaps.push(Gap { cell, owner: territories.owner_of(cell) })
    previous = cell
  }

  gaps
}

// An infestation that has gaps in a district's territory.
pub data Duty { id: Id, area: Int, tally: Tally }

// The largest area comes first, and in a tie the lower id.
pub fn duties_of(state: State, district: Name) -> List<Duty> {
  plots = state.districts.get(district)?.territory else []
  if plots.is_empty() { return [] }

  territory = saved_land(plots)
  surveyed = ground_in(state.districts, grid.whole)
  var duties = List<Duty>()
  for row in state.live.all() {
    tally = Outline.of(cells_of(state.parts, row.key())).count_gaps(surveyed, territory)
    if tally.yours > 0 {
      duties.push(Duty { id: row.key(), area: row.value().summary.area, tally })
    }
  }

  duties.sort_by(duty => (-duty.area, duty.id))
  duties
}

fn cells_of(parts: Parts, id: Id) -> List<Cell> {
  parts.all_with_key(it => it.infestation, id).values().flat_map(part => part.cells)
}

// The result is only right about the cells in the window.
fn ground_in(districts: Districts, window: Plot) -> Ground {
  var plots = List<Plot>()
  for row in districts.all() { plots.append(grid.plots_meeting(row.value().plots, window)) }

  saved_land(plots)
}

fn saved_land(plots: [Plot]) -> Ground {
  Ground.of(plots) catch _ { panic("plots that overlap are never saved") }
}
