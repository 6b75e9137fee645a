// Picks out the changes that concern one district, for CHANGES MINE.
import ./lineage { Id }
import ./saved_map { has_part_in, is_own }
import ./state { Departures, Parts, parts_of, State }
import ./surveys { Name }

// Some of the changes up to the number `through`, in order. Each is a number and an identity.
pub data Stretch { changes: List<(Int, Id)>, through: Int }

// Looks at the next `limit` changes after a number, whoever they concern.
pub fn changes_of(state: State, district: Name, after: Int, limit: Size) -> Stretch {
  claim is_in_order(result, after, state)

  // A district misses no change to its own infestations, nor any that an earlier version saved.
  spec first_tracked = state.first_tracked_change
  claim every number: Int {
    if after < number <= result.through and state.changes.row(number) is some(id) {
      result.changes.has((number, id))
        or (not is_own(id, district, state) and first_tracked is some(first) and first <= number)
    }
  }

  // It hears of no others.
  claim every (number, id) in result.changes {
    is_own(id, district, state) or first_tracked is not some(first) or number < first
  }

  var stretch = next_changes(state, after, limit)
  own = infestations_of(state.parts, district)
  left = departures_of(state.departures, district, stretch.changes.map(change => change.1))
  stretch.changes.retain(
    ((number, id)) => own.has(id) or left.has(id) or not is_tracked(number, state)
  )
  stretch
}

fn next_changes(state: State, after: Int, limit: Size) -> Stretch {
  claim is_in_order(result, after, state)
  claim every number: Int {
    if after < number <= result.through and state.changes.row(number) is some(id) {
      result.changes.has((number, id))
    }
  }

  var changes = List<(Int, Id)>()
  for row in state.changes.all().after(after) {
    invariant every (number, id) in changes { number > after and state.changes.row(number) == id }
    invariant every (number, _) in changes {
      every later: Int {
        if _rest.rows_left().has(later) { number < later }
      }
    }

    invariant every number: Int {
      if number > after and state.changes.row(number) is some(id) {
        changes.has((number, id)) or _rest.rows_left().has(number)
      }
    }

    changes.push((row.key(), row.value()))
    if changes.size >= limit { return Stretch { changes, through: row.key() } }
  }

  Stretch { changes, through: state.last_change }
}

// Its changes are among those that plain CHANGES lists, and in that order. If another stretch
// follows, that begins past them all.
pub spec fn is_in_order(stretch: Stretch, after: Int, state: State) -> Bool {
  (every (number, id) in stretch.changes { number > after and state.changes.row(number) == id })
    and (every j in 0..stretch.changes.size {
      every i in 0..j { stretch.changes[i].0 < stretch.changes[j].0 }
    })
    and (stretch.through == state.last_change
      or (stretch.through > after
        and every (number, _) in stretch.changes { number <= stretch.through }))
}

fn is_tracked(change: Int, state: State) -> Bool {
  state.first_tracked_change is some(first) and change >= first
}

// The infestations that a district's parts have left. The result is only right about those in
// `ids`.
fn departures_of(departures: Departures, district: Name, ids: [Id]) -> Set<Id> {
  claim every id in ids {
    result.has(id) == (departures.row((district, id)) is not none)
  }

  var left = Set<Id>()
  (some(lowest), some(highest)) = (ids.min(), ids.max()) else return left

  // One walk is much faster than looking up each id, unless the district has left very many others.
  for row in departures.all().from((district, lowest)).through((district, highest)) {
    invariant every id in ids {
      key = (district, id)
      left.has(id) == (departures.row(key) is not none and not _rest.rows_left().has(key))
    }

    if left.size == ids.size { return look_up_each(departures, district, ids) }
    left.add(row.key().1)
  }

  left
}

fn look_up_each(departures: Departures, district: Name, ids: [Id]) -> Set<Id> {
  claim every id in ids {
    result.has(id) == (departures.row((district, id)) is not none)
  }

  var left = Set<Id>()
  for at, id in ids {
    invariant every other: Id {
      left.has(other) == (ids[..at].has(other) and departures.row((district, other)) is not none)
    }

    if departures.has((district, id)) { left.add(id) }
  }

  left
}

fn infestations_of(parts: Parts, district: Name) -> Set<Id> {
  claim every id: Id { result.has(id) == has_part_in(id, district, parts) }

  Set.of(parts_of(parts, district).map(row => row.1.infestation))
}
