// Takes a district's new survey into the map.
import ./faults { is_fair, is_own_fault, is_region_fault }
import ./grid { Cell, covers, Plot }
import ./land { Land }
import ./rejection { Rejection }
import ./restitching
import ./saved_map {
  belongs, has_distinct_keys, has_sole_owners, has_patch, has_same_patches, is_ground_of,
  is_stitched,
}
import ./state { District, Districts, Part, parts_of, State }
import ./surveys { Load, Name, Patch, PatchKey, region_quota, Survey }
import ./territory

// If this fails, the state is left half changed, and has to be discarded. The store does that.
pub fn submit(edit state: State, survey: Survey) {
  // A survey that succeeds is either a new revision, or a repeat of the one that's saved.
  spec is_new_revision = survey.revision != (old state).revision(survey.district)

  // A new revision stitches the map afresh, whatever was saved before.
  claim if succeeds and (is_stitched(old state) or is_new_revision) { is_stitched(state) }

  // No cell comes to belong to two districts.
  claim if succeeds and has_sole_owners(old state.districts) { has_sole_owners(state.districts) }

  // No district stops hearing of an infestation, or begins to without having a part in it.
  claim if succeeds { saved_map.remembers_owners(state, old state) }

  // A confirmed survey is saved whole, and every other district's is as it was.
  claim if succeeds {
    state.districts.row(survey.district) is some(saved)
      and saved.revision == survey.revision
      and is_permutation(saved.ground, survey.ground)
      and is_permutation(saved.territory, survey.territory)
  }

  claim if succeeds {
    has_same_patches(state.parts, survey.district, survey.patches)
  }

  claim if succeeds and is_new_revision {
    every patch: Patch {
      has_patch(state.parts, patch)
        == belongs(patch, old state.parts, survey.district, survey.patches)
    }
  }

  claim every other: Name {
    other == survey.district or state.districts.row(other) == (old state.districts).row(other)
  }

  // A survey is only refused for a fault that it has. That a repeat isn't called stale is only
  // tested.
  claim if fails reason { is_fair(reason, survey, old state, state.districts) }

  // An overlap with another district, or a full region, is a fault of the region with this survey
  // in it. `is_fair` looks for those in `state.districts`, so even a refused survey has to be there
  // just as it was sent, unless nothing was changed.
  claim identical(state, old state)
    or state.districts.row(survey.district) == District {
      revision: survey.revision,
      ground: survey.ground,
      load: survey.load,
      territory: survey.territory,
    }

  // No survey is taken that puts a patch off its district's ground, where the patch could be called
  // contained by land that nobody has looked at.
  claim if succeeds and is_new_revision {
    every patch in survey.patches { faults.can_lie_in(patch, survey.ground) }
  }

  // Nor is one taken that has any other fault.
  claim if succeeds and is_new_revision {
    every reason: Rejection { not is_fair(reason, survey, old state, state.districts) }
  }

  // A late copy of an older survey, or one that skips a revision, changes nothing.
  claim survey.revision == (old state).revision(survey.district) + 1 or identical(state, old state)

  patches = survey.patches.sorted_by(patch => patch.name[..])

  // A district that got no reply sends its survey again.
  if is_saved(state, survey, patches) { return }

  latest = state.revision(survey.district)
  if survey.revision != latest + 1 { fail Rejection.stale(latest) }

  own_ground = check_patches(patches, survey.ground)
  territory.check_trespass(state.districts, survey.district, own_ground, land_of(survey.territory))
  state.districts.put(survey.district, district_of(survey))
  surveyed = region_ground(state.districts)
  restitching.restitch(edit state, survey.district, patches, surveyed)

  prove every key: PatchKey {
    if key.0 == survey.district and state.parts.row(key) is some(part) {
      survey.patches.has(saved_map.as_patch(key, part))
    }
  }
}

// The patches are sorted by name. Returns their ground, indexed.
fn check_patches(patches: [Patch], ground: [Plot]) -> Land {
  proved require every j in 0..patches.size {
    every i in 0..j { patches[i].name <= patches[j].name }
  }

  claim if succeeds {
    every cell: Cell { result.holds(cell) == covers(ground, cell) }
  }

  claim if succeeds { has_distinct_keys(patches) }
  claim if fails reason { is_own_fault(reason, patches, ground) }
  claim if succeeds {
    every reason: Rejection { not is_own_fault(reason, patches, ground) }
  }

  claim if succeeds {
    every patch in patches { faults.can_lie_in(patch, ground) }
  }

  if ground.is_empty() and not patches.is_empty() { fail Rejection.no_ground }

  own_ground = land_of(ground)
  for at, patch in patches {
    if at > 0 and patches[at - 1].name == patch.name { fail Rejection.duplicate(patch.name) }
    for cell in patch.cells {
      if not own_ground.has(cell) { fail Rejection.outside(cell) }
    }
  }

  own_ground
}

fn district_of(survey: Survey) -> District {
  District {
    revision: survey.revision,
    ground: survey.ground,
    load: survey.load,
    territory: survey.territory,
  }
}

fn region_ground(saved: Districts) -> Land {
  claim if succeeds { is_ground_of(result, saved) }
  claim if succeeds { saved_map.has_sole_surveyors(saved) }
  claim if fails reason { is_region_fault(reason, saved) }
  claim if succeeds {
    every reason: Rejection { not is_region_fault(reason, saved) }
  }

  districts = saved.all().values()
  prove districts == saved.entries().map(row => row.1)  // This is how the claims list them.
  if not total_load(districts).fits(region_quota) { fail Rejection.region_full }

  surveyed = land_of(districts.flat_map(district => district.ground))
  prove every cell: Cell {
    surveyed.holds(cell) == any district in districts { covers(district.ground, cell) }
  }

  proof saved_map.plots_apart_have_sole_surveyors(saved)
  surveyed
}

fn total_load(districts: [District]) -> Load {
  claim result.ground_rows == districts.sum(it => it.load.ground_rows)
  claim result.patches == districts.sum(it => it.load.patches)
  claim result.cells == districts.sum(it => it.load.cells)
  claim result.territory_rows == districts.sum(it => it.load.territory_rows)

  var load = Load {}
  for district in districts { load = load.plus(district.load) }

  load
}

fn land_of(plots: [Plot]) -> Land {
  Land.of(plots) catch e { fail Rejection.overlap(e.cell) }
}

fn is_saved(state: State, survey: Survey, patches: [Patch]) -> Bool {
  claim if result {
    state.districts.row(survey.district) is some(saved)
      and saved.revision == survey.revision
      and is_permutation(saved.ground, survey.ground)
      and is_permutation(saved.territory, survey.territory)
  }

  claim if result { has_same_patches(state.parts, survey.district, patches) }

  saved = state.districts.get(survey.district) else return false
  saved.revision == survey.revision
    and in_grid_order(saved.ground) == in_grid_order(survey.ground)
    and in_grid_order(saved.territory) == in_grid_order(survey.territory)
    and are_same_patches(parts_of(state.parts, survey.district), patches)
}

// Both lists are sorted by name. A patch's cells may come in any order, and more than once.
fn are_same_patches(saved: [(PatchKey, Part)], patches: [Patch]) -> Bool {
  claim result
    == (saved.size == patches.size and every at, patch in patches {
      saved[at].0 == patch.key() and saved_map.is_same_patch(saved[at].1, patch)
    })

  if saved.size != patches.size { return false }
  for at, (key, part) in saved {
    patch = patches[at]
    is_same = key == (patch.district, patch.name)
      and part.area == patch.area
      and Set.of(part.cells) == Set.of(patch.cells)
    if not is_same { return false }
  }

  true
}

// A survey's lines may come in any order. Saved plots don't overlap, so no two of them tie.
fn in_grid_order(plots: [Plot]) -> List<Plot> { plots.sorted_by(plot => plot.low.position()) }
