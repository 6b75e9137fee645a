// The stored map, and the rules that every change to it has to follow.
import server/saved_state
import server/store
import ./grid { Cell, Plot }
import ./surveys { Area, Load, Name, Patch }

// What's kept of a district's latest survey.
pub data District { revision: Int, plots: List<Plot>, load: Load }

// A patch is known by its district, and the name that the district gave it.
pub type PatchKey = (Name, Name)

pub data Part { area: Area, cells: List<Cell> }

pub type State {
  pub districts: store.Table<Name, District> = store.Table(),
  pub parts: store.Table<PatchKey, Part> = store.Table(),
}

pub State is store.Tables

pub const database = saved_state.Database<State>.new()

pub State is saved_state.Stored {
  // This runs after every change, and nothing is saved if a rule is broken.
  fn rules(before: State, after: State, edit tx: saved_state.Tx) {
    in_order = after.districts.all_changes(
      before.districts,
      (name, _, _) => after.revision(name) == before.revision(name) + 1,
    )
    tx.guard_rule("a survey is only replaced by the next revision", in_order)
  }
}

// The revision of a district's latest survey, or 0 if it hasn't sent one.
pub fn State.revision(self, district: Name) -> Int { @districts.get(district)?.revision else 0 }

pub fn patch_of(key: PatchKey, part: Part) -> Patch {
  Patch { district: key.0, name: key.1, area: part.area, cells: part.cells }
}
