// Sends a query's reply a piece at a time. It all comes from one version of the map that's on disk,
// whatever is saved while it's being sent.
import error
import tasks
import server/listener
import server/store
import ./protocol { Query }
import ./queries { Piece, Progress, Sizes }
import ./rejection { Rejection }
import ./state { database, State }
import ./surveys { Name }
import ./turns { Queue }

const sizes: Sizes = Sizes {
  piece_bytes: 64 << 10,
  changes_per_batch: 65_536,

  // Finding gaps takes indexes of up to 64 MB, which a slow reader mustn't keep. So they're built
  // again for each batch, and a connection holds just the batch, which is 6 MB.
  gaps_per_batch: 262_144,
}

// A client that reads slowly keeps an old version of the map in memory, for this long at most.
const reply_timeout = 10m

// A piece's snapshot may have ended while the last piece was sent, and on a busy server its new one
// may end too. More failures than that aren't likely to pass.
const max_read_tries = 3

pub fn send_reply(edit connection: listener.Connection, district: Name, query: Query) {
  tasks.limit_waits(reply_timeout, () => {
    var snapshot = database.state()
    var rest: Progress? = :asked(query)
    while rest.take() is some(progress) {
      piece = match queue_for(progress) {
        some(queue) => read_in_turn(queue, snapshot, district, progress)
        none => read_piece(edit snapshot, district, progress)
      }

      connection.send(piece.lines)
      rest = piece.rest
    }
  })
}

// Finding gaps or duties takes a turn. Writing out those that have been found doesn't.
fn queue_for(progress: Progress) -> Queue? {
  match progress {
    :asked(:gaps(_)) | :gaps_after(_, _) => :gaps
    :asked(:duties) => :duties
    else => none
  }
}

// The turn ends before the piece is sent, so a slow reader holds nobody up. The work is isolated so
// that the connection outlives it if memory runs out.
fn read_in_turn(
  queue: Queue,
  snapshot: Frozen<State>,
  district: Name,
  progress: Progress,
) -> Piece {
  piece = queue.take_turn(district, reply_timeout, () => {
    tasks.isolated(() => {
      // Isolated work can't edit its caller's variables, so it renews a copy. A later piece that
      // finds the caller's snapshot ended just renews it again.
      var own_snapshot = copy snapshot
      read_piece(edit own_snapshot, district, progress)
    }) catch stop {
      Log.line("can't answer {queue.request} for {district}: {stop}")
      refusal(:try_later)
    }
  })

  piece else refusal(:try_later)
}

fn read_piece(edit snapshot: Frozen<State>, district: Name, progress: Progress) -> Piece {
  for _ in 0..max_read_tries {
    if read_once(snapshot, district, progress) is some(piece) { return piece }
    snapshot = renewed(snapshot) else break
  }

  refusal(:try_later)
}

// Returns none after a fault that a new snapshot may get past.
fn read_once(snapshot: Frozen<State>, district: Name, progress: Progress) -> Piece? {
  store.read_state(
    snapshot,
    state => queries.next_piece(state, district, progress, sizes),
  ) catch e {
    match e {
      Rejection(reason) => return refusal(reason)
      error.Error(failure) => {
        Log.line("can't read the map: {failure}")
        return if failure.cause is :damaged { refusal(:damaged) } else { none }
      }
    }
  }
}

// The store ends old snapshots when it rewrites its files, even if the map hasn't changed. This
// returns a new one, or none if that would show another version of the map.
fn renewed(snapshot: Frozen<State>) -> Frozen<State>? {
  latest = database.state()
  if latest.revisions() == snapshot.revisions() { latest } else { none }
}

fn refusal(reason: Rejection) -> Piece { Piece { lines: reason.reply() } }
