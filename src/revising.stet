// Takes a district's new survey into the map.
import ./grid { Plot }
import ./ground { Ground }
import ./rejection { Rejection }
import ./restitching
import ./state { District, patch_of, State }
import ./surveys { Load, Patch, region_quota, Survey }

// If this fails, the state is left half changed, and has to be discarded. The store does that.
pub fn submit(edit state: State, survey: Survey) {
  patches = survey.patches.sorted_by(patch => patch.name[..])

  // A district that got no reply sends its survey again.
  if is_saved(state, survey, patches) { return }

  latest = state.revision(survey.district)
  if survey.revision != latest + 1 { fail Rejection.stale(latest) }

  check_patches(patches, ground_of(survey.plots))
  state.districts.put(survey.district, district_of(survey))
  surveyed = region_ground(state.districts.all().values())
  restitching.restitch(edit state, survey.district, patches, surveyed)
}

// The patches are sorted by name.
fn check_patches(patches: [Patch], own_ground: Ground) {
  for at, patch in patches {
    if at > 0 and patches[at - 1].name == patch.name { fail Rejection.duplicate(patch.name) }
    for cell in patch.cells {
      if not own_ground.has(cell) { fail Rejection.outside(cell) }
    }
  }
}

fn district_of(survey: Survey) -> District {
  District { revision: survey.revision, plots: survey.plots, load: survey.load }
}

fn region_ground(districts: [District]) -> Ground {
  var load = Load {}
  for district in districts { load = load.plus(district.load) }
  if not load.fits(region_quota) { fail Rejection.region_full }

  ground_of(districts.flat_map(district => district.plots))
}

fn ground_of(plots: [Plot]) -> Ground {
  Ground.of(plots) catch e { fail Rejection.overlap(e.cell) }
}

fn is_saved(state: State, survey: Survey, patches: [Patch]) -> Bool {
  saved = state.districts.get(survey.district) else return false
  saved.revision == survey.revision
    and in_grid_order(saved.plots) == in_grid_order(survey.plots)
    and state.parts.all().under(survey.district).map(row => patch_of(row.key(), row.value()))
      == patches
}

// A survey's lines may come in any order. Saved plots don't overlap, so no two of them tie.
fn in_grid_order(plots: [Plot]) -> List<Plot> { plots.sorted_by(plot => plot.low.position()) }
