// Where an infestation is open, and whose job it is to survey there.
import ./grid { Cell, Plot }
import ./ground { Ground }
import ./lineage { Id }
import ./outline { Outline }
import ./state { Parts, State }
import ./territory { Territories }

// All that it takes to list one infestation's gaps.
pub data GapMap { outline: Outline, surveyed: Ground, territories: Territories }

pub fn GapMap.of(state: State, id: Id) -> GapMap {
  districts = state.districts.all().to_list()
  GapMap {
    outline: outline_of(state.parts, id),
    surveyed: saved_land(districts.flat_map(((_, district)) => district.plots)),
    territories: Territories.of(districts),
  }
}

fn outline_of(parts: Parts, id: Id) -> Outline {
  Outline.of(parts.all_with_key(it => it.infestation, id).values().flat_map(part => part.cells))
}

fn saved_land(plots: [Plot]) -> Ground {
  Ground.of(plots) catch _ { panic("plots that overlap are never saved") }
}
