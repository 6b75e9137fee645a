// Takes a district's new survey into the map.
import ./grid { Plot }
import ./ground { Ground }
import ./rejection { Rejection }
import ./state { District, State }
import ./surveys { Load, region_quota, Survey }

// If this fails, the state is left half changed, and has to be discarded. The store does that.
pub fn submit(edit state: State, survey: Survey) {
  // A district that got no reply sends its survey again.
  if is_saved(state, survey) { return }

  latest = state.revision(survey.district)
  if survey.revision != latest + 1 { fail Rejection.stale(latest) }

  state.districts.put(survey.district, district_of(survey))
  _ = region_ground(state.districts.all().values())
}

fn district_of(survey: Survey) -> District {
  District { revision: survey.revision, plots: survey.plots, load: survey.load }
}

fn region_ground(districts: [District]) -> Ground {
  var load = Load {}
  for district in districts { load = load.plus(district.load) }
  if not load.fits(region_quota) { fail Rejection.region_full }

  ground_of(districts.flat_map(district => district.plots))
}

fn ground_of(plots: [Plot]) -> Ground {
  Ground.of(plots) catch e { fail Rejection.overlap(e.cell) }
}

fn is_saved(state: State, survey: Survey) -> Bool {
  state.districts.get(survey.district) == district_of(survey)
}
