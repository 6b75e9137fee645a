// The stored map, and the rules that every change to it has to follow.
part history_rules

import server/saved_state
import server/store
import ./grid { Cell, Plot }
import ./lineage { Id }
import ./saved_map { has_sole_owners, is_stitched }
import ./stitching { Summary }
import ./surveys { Area, Load, Name, Patch, PatchKey }

// What's kept of a district's latest survey.
pub data District { revision: Int, ground: List<Plot>, load: Load, territory: List<Plot> = [] }

pub District is store.Row { ground as "plots" }  // its name in saved data

pub data Part { area: Area, cells: List<Cell>, infestation: Id }

pub data PartIndexes { infestation: store.Index<Id> }

pub PartIndexes is store.Indexes<PatchKey, Part> {
  fn add_keys(edit self, _key: PatchKey, part: Part) { @infestation.add(part.infestation) }
}

// An infestation's parents are those that merged or split to make it. `change` is the number of its
// latest change.
pub data Live { summary: Summary, parents: List<Id>, change: Int }

// An infestation that merged or split into its children. If it has none, its patches are gone.
pub data Ended { parents: List<Id>, children: List<Id> }

pub type Districts = store.Table<Name, District>
pub type Parts = store.Table<PatchKey, Part, store.InMemory, PartIndexes>
pub type Lives = store.Table<Id, Live>
pub type Departures = store.Table<(Name, Id), (), store.OnDisk>

pub type State {
  pub districts: Districts = store.Table(),
  pub parts: Parts = store.Table(),
  pub live: Lives = store.Table(),
  pub ended: store.Table<Id, Ended, store.OnDisk> = store.Table(),

  // Each infestation, under the number of its latest change. Its earlier changes aren't kept, so
  // nobody who is catching up hears that it's contained after that has stopped being true.
  pub changes: store.Table<Int, Id, store.OnDisk> = store.Table(),

  // Each district, with each infestation that one of its parts has left, as all do when it ends.
  // Together with `parts`, this says who has ever had a part in what.
  pub departures: Departures = store.Table(),

  pub last_id: Id = 0,
  pub last_change: Int = 0,

  // The first change that was saved along with its departures. An earlier version kept none, so its
  // changes may concern anyone.
  pub first_tracked_change: Int? = none,
}

pub State is store.Tables

pub const database = saved_state.Database<State>.new()

pub State is saved_state.Stored {
  // This runs after every change, and nothing is saved if a rule is broken.
  fn rules(before: State, after: State, edit tx: saved_state.Tx) {
    in_order = after.districts.all_changes(
      before.districts,
      (name, _, _) => after.revision(name) == before.revision(name) + 1,
    )
    kept_in_order = tx.keeps_rule("a survey is only replaced by the next revision", in_order)
    proved require kept_in_order

    areas_add_up = after.parts.totals_match(
      before.parts,
      key: part => part.infestation,
      amount: part => part.area,
      totals: after.live,
      totals_before: before.live,
      total: live => live.summary.area,
    )
    tx.guard_rule("an infestation's area is the sum of its parts", areas_add_up)

    guard_ancestry(before, after, edit tx)
    guard_changes(before, after, edit tx)
    guard_departures(before, after, edit tx)

    // These would take the whole region to check, so they're proved of every change and never run.
    if not tx.skips_proof {
      proved require if is_stitched(before) { is_stitched(after) }
      proved require if has_sole_owners(before.districts) { has_sole_owners(after.districts) }
    }
  }
}

// The revision of a district's latest survey, or 0 if it hasn't sent one.
pub fn State.revision(self, district: Name) -> Int {
  claim result == if @districts.row(district) is some(saved) { saved.revision } else { 0 }

  @districts.get(district)?.revision else 0
}

// Only a new revision changes the map, so these name a version of it. The last change doesn't,
// since ground and territory can change without one.
pub fn State.revisions(self) -> List<(Name, Int)> {
  @districts.all().map(row => (row.key(), row.read(district => district.revision)))
}

pub fn patch_of(key: PatchKey, part: Part) -> Patch {
  Patch { district: key.0, name: key.1, area: part.area, cells: part.cells }
}

// A district's parts, in the order of their names.
pub fn parts_of(parts: Parts, district: Name) -> List<(PatchKey, Part)> {
  claim every (key, part) in result { key.0 == district and parts.row(key) == part }
  claim every key: PatchKey {
    if key.0 == district and parts.row(key) is not none {
      any row in result { row.0 == key }
    }
  }

  parts.all().under(district).to_list()
}
