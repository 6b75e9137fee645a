// Picks out the changes that concern one district, for CHANGES MINE.
import ./lineage { Id }
import ./state { parts_of, State }
import ./surveys { Name }

// A district's changes up to the number `through`, in order. Each is a number and an identity.
pub data Batch { changes: List<(Int, Id)>, through: Int }

// Looks at the next `limit` changes after a number, whoever they concern.
pub fn changes_of(state: State, district: Name, after: Int, limit: Size) -> Batch {
  var changes = List<(Int, Id)>(), through = state.last_change
  for row in state.changes.all().after(after) {
    changes.push((row.key(), row.value()))
    if changes.size >= limit {
      through = row.key()
      break
    }
  }

  own = own_among(changes.map(change => change.1), state, district)
  changes.retain(((number, id)) => own.has(id) or not is_tracked(number, state))
  Batch { changes, through }
}

fn is_tracked(change: Int, state: State) -> Bool {
  state.first_tracked_change is some(first) and change >= first
}

// The infestations in which a district has had a part. The result is only right about those in
// `ids`.
fn own_among(ids: [Id], state: State, district: Name) -> Set<Id> {
  (some(lowest), some(highest)) = (ids.min(), ids.max()) else return Set()
  var own = Set.of(parts_of(state.parts, district).map(row => row.1.infestation)), steps = 0

  // Walking its departures is much faster than looking up each id, unless it has very many.
  for row in state.departures.all().from((district, lowest)).through((district, highest)) {
    if steps == ids.size {
      own.extend(ids.filter(id => state.departures.has((district, id))))
      return own
    }

    own.add(row.key().1)
    steps += 1
  }

  own
}
