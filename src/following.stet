// Picks out the changes that concern one district, for CHANGES MINE.
import ./lineage { Id }
import ./state { State }
import ./surveys { Name }

pub data Change { number: Int, id: Id }

// The district's changes up to the number `through`, in order.
pub data Batch { changes: List<Change>, through: Int }

// Looks at the next `limit` changes after a number, whoever they concern.
pub fn changes_of(state: State, district: Name, after: Int, limit: Size) -> Batch {
  own = Set.of(state.parts.all().under(district).map(row => row.read(part => part.infestation)))
  var changes = List<Change>(), seen = 0
  for row in state.changes.all().after(after) {
    (number, id) = (row.key(), row.value())
    is_tracked = state.first_tracked_change is some(first) and number >= first
    if not is_tracked or own.has(id) or state.departures.has((district, id)) {
      changes.push(Change { number, id })
    }

    seen += 1
    if seen >= limit { return Batch { changes, through: number } }
  }

  Batch { changes, through: state.last_change }
}
