// The words in which claims describe the saved tables. None of this runs.
import ./state { Parts }
import ./surveys { Name, Patch, PatchKey }

pub spec fn has_patch(parts: Parts, patch: Patch) -> Bool {
  parts.row(patch.key()) is some(part) and part.area == patch.area and part.cells == patch.cells
}

// Whether the patch belongs in the map, once a district has replaced its own with `revised`.
pub spec fn belongs(patch: Patch, before: Parts, district: Name, revised: [Patch]) -> Bool {
  if patch.district == district { revised.has(patch) } else { has_patch(before, patch) }
}

pub spec fn has_distinct_keys(patches: [Patch]) -> Bool {
  every j in 0..patches.size {
    every i in 0..j { patches[i].key() != patches[j].key() }
  }
}
