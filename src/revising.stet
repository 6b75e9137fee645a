// Takes a district's new survey into the map.
import ./rejection { Rejection }
import ./state { District, State }
import ./surveys { Survey }

pub fn submit(edit state: State, survey: Survey) {
  // A district that got no reply sends its survey again.
  if is_saved(state, survey) { return }

  latest = state.revision(survey.district)
  if survey.revision != latest + 1 { fail Rejection.stale(latest) }

  state.districts.put(survey.district, District { revision: survey.revision })
}

fn is_saved(state: State, survey: Survey) -> Bool {
  state.districts.get(survey.district) == District { revision: survey.revision }
}
