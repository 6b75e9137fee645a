// Where an infestation is open, and whose job it is to survey there.
import ./grid { Cell, Plot }
import ./ground { Ground }
import ./lineage { Id }
import ./outline { Outline, Tally }
import ./state { Parts, State }
import ./surveys { Name }
import ./territory { Territories }

// All that it takes to list one infestation's gaps.
pub data GapMap { outline: Outline, surveyed: Ground, territories: Territories }

pub fn GapMap.of(state: State, id: Id) -> GapMap {
  districts = state.districts.all().to_list()
  GapMap {
    outline: outline_of(state.parts, id),
    surveyed: saved_land(districts.flat_map(((_, district)) => district.plots)),
    territories: Territories.of(districts),
  }
}

// An infestation that has gaps in a district's territory.
pub data Duty { id: Id, area: Int, tally: Tally }

// The largest area comes first, and in a tie the lower id.
pub fn duties_of(state: State, district: Name) -> List<Duty> {
  plots = state.districts.get(district)?.territory else []
  if plots.is_empty() { return [] }

  territory = saved_land(plots)
  surveyed = saved_land(state.districts.all().values().flat_map(it => it.plots))
  var duties = List<Duty>()
  for row in state.live.all() {
    tally = outline_of(state.parts, row.key()).count_gaps(surveyed, territory)
    if tally.yours > 0 {
      duties.push(Duty { id: row.key(), area: row.value().summary.area, tally })
    }
  }

  duties.sort_by(duty => (-duty.area, duty.id))
  duties
}

fn outline_of(parts: Parts, id: Id) -> Outline {
  Outline.of(parts.all_with_key(it => it.infestation, id).values().flat_map(part => part.cells))
}

fn saved_land(plots: [Plot]) -> Ground {
  Ground.of(plots) catch _ { panic("plots that overlap are never saved") }
}
