// The words in which claims describe the saved tables. None of this runs.
part proofs/saved_map

import ./chains { Chain, connected, joins }
import ./grid { Cell, covers }
import ./land { Land, plots_holding }
import ./lineage { Id }
import ./state { Departures, District, Districts, Lives, Part, Parts, State }
import ./stitching { describes, labeled, leads, Stitched, Summary }
import ./surveys { Name, Patch, PatchKey }

pub spec fn has_patch(parts: Parts, patch: Patch) -> Bool {
  parts.row(patch.key()) is some(part) and part.area == patch.area and part.cells == patch.cells
}

// The district's saved parts are just these patches, however their cells are listed.
pub spec fn has_same_patches(parts: Parts, district: Name, patches: [Patch]) -> Bool {
  (every patch in patches {
    parts.row(patch.key()) is some(part) and is_same_patch(part, patch)
  })
    and every key: PatchKey {
      key.0 != district or parts.row(key) is none or any patch in patches { patch.key() == key }
    }
}

pub spec fn is_same_patch(part: Part, patch: Patch) -> Bool {
  part.area == patch.area and every cell: Cell { part.cells.has(cell) == patch.cells.has(cell) }
}

// Whether the patch belongs in the map, once a district has replaced its own with `revised`.
pub spec fn belongs(patch: Patch, before: Parts, district: Name, revised: [Patch]) -> Bool {
  if patch.district == district { revised.has(patch) } else { has_patch(before, patch) }
}

// Whether two of the patches that belong in the map both list this cell.
pub spec fn would_share(cell: Cell, before: Parts, district: Name, revised: [Patch]) -> Bool {
  any a: Patch {
    any b: Patch {
      a.key() != b.key()
        and a.cells.has(cell)
        and b.cells.has(cell)
        and belongs(a, before, district, revised)
        and belongs(b, before, district, revised)
    }
  }
}

// The district has a part in the infestation, or is on record as having had one.
pub spec fn is_own(id: Id, district: Name, state: State) -> Bool {
  state.departures.row((district, id)) is not none or has_part_in(id, district, state.parts)
}

pub spec fn has_part_in(id: Id, district: Name, parts: Parts) -> Bool {
  any key: PatchKey { key.0 == district and parts.row(key)?.infestation == id }
}

// The departures are the earlier ones, and one for each part that has left its infestation since.
pub spec fn adds_departures(
  now: Departures,
  earlier: Departures,
  parts: Parts,
  before: Parts,
) -> Bool {
  every departure: (Name, Id) {
    (now.row(departure) is not none)
      == (earlier.row(departure) is not none or any key: PatchKey {
        key.0 == departure.0
          and before.row(key)?.infestation == departure.1
          and parts.row(key)?.infestation != departure.1
      })
  }
}

// A district's own infestations are those that were its own before, and those that it's now in.
pub spec fn remembers_owners(state: State, before: State) -> Bool {
  every district: Name {
    every id: Id {
      is_own(id, district, state)
        == (is_own(id, district, before) or has_part_in(id, district, state.parts))
    }
  }
}

pub spec fn has_distinct_keys(patches: [Patch]) -> Bool {
  every j in 0..patches.size {
    every i in 0..j { patches[i].key() != patches[j].key() }
  }
}

// The saved identities and summaries agree with the saved patches and ground.
pub spec fn is_stitched(state: State) -> Bool {
  has_exact_identities(state.parts)
    and has_exact_summaries(state.live, state.parts, state.districts)
}

pub proof fn new_map_is_stitched() { claim is_stitched(State {}) }

// No district's patch is saved as contained, when it or one that it's connected to may go on into
// ground that's in no saved survey.
pub proof fn never_wrongly_contained(state: State, mine: PatchKey, other: PatchKey) {
  require is_stitched(state) and are_linked(state.parts, mine, other)
  claim if state.parts.row(mine) is some(own)
      and state.parts.row(other) is some(far)
      and borders_unsurveyed(far.cells, state.districts) {
    state.live.row(own.infestation) is some(live) and live.summary.status == :open
  }
}

// Two saved parts share an identity exactly when a chain of touching ones connects them.
pub spec fn has_exact_identities(parts: Parts) -> Bool {
  every a: PatchKey {
    every b: PatchKey {
      if parts.row(a) is some(first) and parts.row(b) is some(second) {
        (first.infestation == second.infestation) == are_linked(parts, a, b)
      }
    }
  }
}

spec data Route { keys: List<PatchKey> }

pub spec fn are_linked(parts: Parts, a: PatchKey, b: PatchKey) -> Bool {
  any route: Route { runs(route, parts, a, b) }
}

// The route runs from a to b, and each of its parts touches the next.
spec fn runs(route: Route, parts: Parts, a: PatchKey, b: PatchKey) -> Bool {
  keys = route.keys
  keys.size > 0
    and keys[0] == a
    and keys[keys.size - 1] == b
    and every at in 1..keys.size { parts_touch(parts, keys[at - 1], keys[at]) }
}

spec fn parts_touch(parts: Parts, a: PatchKey, b: PatchKey) -> Bool {
  parts.row(a) is some(first) and parts.row(b) is some(second) and any here in first.cells {
    any there in second.cells { here.is_beside(there) }
  }
}

// Every part is in a live infestation, and each of those has the summary of its parts.
pub spec fn has_exact_summaries(lives: Lives, parts: Parts, districts: Districts) -> Bool {
  (every key: PatchKey {
    if parts.row(key) is some(part) { lives.row(part.infestation) is not none }
  })
    and every id: Id {
      if lives.row(id) is some(live) { sums_up(live.summary, members(parts, id), districts) }
    }
}

spec fn members(parts: Parts, id: Id) -> [Patch] {
  parts.entries().filter(row => row.1.infestation == id).map(row => as_patch(row.0, row.1))
}

pub spec fn as_patch(key: PatchKey, part: Part) -> Patch {
  Patch { district: key.0, name: key.1, area: part.area, cells: part.cells }
}

spec fn sums_up(summary: Summary, patches: [Patch], districts: Districts) -> Bool {
  summary.area == patches.sum(patch => patch.area)
    and (summary.status == :open)
      == (any patch in patches { borders_unsurveyed(patch.cells, districts) })
    and leads(summary.lead, patches)
}

pub spec fn borders_unsurveyed(cells: [Cell], districts: Districts) -> Bool {
  any here in cells {
    any there: Cell { here.is_beside(there) and not is_surveyed(there, districts) }
  }
}

// A gap is a cell that nobody has surveyed, and that touches one of the infestation's listed cells.
pub spec fn is_gap(cell: Cell, id: Id, state: State) -> Bool {
  is_touched(cell, id, state.parts) and not is_surveyed(cell, state.districts)
}

pub spec fn is_touched(cell: Cell, id: Id, parts: Parts) -> Bool {
  any key: PatchKey {
    parts.row(key) is some(part)
      and part.infestation == id
      and any here in part.cells { here.is_beside(cell) }
  }
}

pub proof fn open_exactly_with_a_gap(state: State, id: Id) {
  require is_stitched(state)
  claim (state.live.row(id) is some(live) and live.summary.status == :open)
    == any cell: Cell { is_gap(cell, id, state) }

  prove every key: PatchKey {
    if state.parts.row(key) is some(part) and part.infestation == id {
      members(state.parts, id).has(as_patch(key, part))
    }
  }
}

pub spec fn is_surveyed(cell: Cell, districts: Districts) -> Bool {
  any name: Name { has_surveyed(name, cell, districts) }
}

pub spec fn is_ground_of(surveyed: Land, districts: Districts) -> Bool {
  every cell: Cell { surveyed.holds(cell) == is_surveyed(cell, districts) }
}

// No cell belongs to two districts, whether as ground or as territory.
pub spec fn has_sole_owners(districts: Districts) -> Bool {
  every cell: Cell {
    every a: Name {
      every b: Name {
        if owns(a, cell, districts) and owns(b, cell, districts) { a == b }
      }
    }
  }
}

pub proof fn new_map_has_sole_owners() { claim has_sole_owners(State {}.districts) }

spec fn owns(name: Name, cell: Cell, districts: Districts) -> Bool {
  has_surveyed(name, cell, districts) or answers_for(name, cell, districts)
}

pub spec fn has_sole_surveyors(districts: Districts) -> Bool {
  every cell: Cell {
    every a: Name {
      every b: Name {
        if has_surveyed(a, cell, districts) and has_surveyed(b, cell, districts) { a == b }
      }
    }
  }
}

pub spec fn has_surveyed(name: Name, cell: Cell, districts: Districts) -> Bool {
  districts.row(name) is some(district) and covers(district.ground, cell)
}

pub spec fn answers_for(name: Name, cell: Cell, districts: Districts) -> Bool {
  districts.row(name) is some(district) and covers(district.territory, cell)
}
