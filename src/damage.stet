// Looks for damage in the saved history.
import server/store
import ./state { database, State }

const rows_per_read = 10_000

// Reads every table that's on disk, up to the first row that can't be read.
pub fn is_found() -> Bool {
  {
    read_all(state => copy state.ended)
    read_all(state => copy state.changes)
    read_all(state => copy state.departures)
  } catch failure {
    return failure.cause is :damaged
  }

  false
}

// Other requests go on between the reads, and each read has a snapshot of its own.
fn read_all<K: store.SavedKey, V: store.DiskRow + Copy + Owned>(
  table: pure fn(State) -> store.Table<K, V, store.OnDisk>,
) {
  var after: K? = none
  loop {
    after = store.read_state(database.state(), state => {
      table(state).all().after(after).limit(rows_per_read).map(row => row.key()).last()
    })

    if after is none { return }
  }
}
