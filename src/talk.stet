// Handles one connection. A survey gets its reply only once it's on disk, and a query sees only
// what's on disk.
import error
import net
import tasks
import server/auth_throttle
import server/config
import server/listener
import server/slots
import server/store
import ./places { Places }
import ./protocol { Query }
import ./queries { Piece, Progress, Sizes }
import ./rejection { Rejection }
import ./saving
import ./state { database, State }
import ./surveys { Name, Survey }

const max_request_size = 1_024
const max_survey_line_size = 2 << 20  // One patch may have all of a survey's cells.

const sizes: Sizes = Sizes {
  piece_bytes: 64 << 10,
  changes_per_batch: 65_536,

  // Finding gaps takes indexes of up to 64 MB, which a slow reader mustn't keep. So they're built
  // again for each batch, and a connection holds just the batch, which is 6 MB.
  gaps_per_batch: 262_144,
}

// A client that reads slowly keeps an old version of the map in memory, for this long at most.
const reply_timeout = 10m

// A piece's snapshot may have ended while the last piece was sent, and on a busy server its new one
// may end too. More failures than that aren't likely to pass.
const max_read_tries = 3

// How many GAPS, and how many DUTIES, are worked out at once. Each may take about 150 MB.
const turns_at_once = 2

pub fn handle_connection(edit connection: listener.Connection, tokens: config.Tokens) {
  // After a line that can't be understood, the ones that follow mustn't be run. They may be the
  // rest of a survey, or of some other protocol.
  serve(edit connection, tokens) catch Rejection(reason) { connection.send(reason.reply()) }
}

fn serve(edit connection: listener.Connection, tokens: config.Tokens) {
  // A connection only files surveys for the district that signed in on it.
  claim before saving.save(survey) {
    last sign_in returned signed_in and survey.district == signed_in
  }

  district = sign_in(edit connection, tokens)
  _place = Places.enter(district) else fail Rejection.try_later
  connection.evict_when_full = :never  // even if it sends a survey very slowly
  serve_district(edit connection, district)
}

fn serve_district(edit connection: listener.Connection, district: Name) {
  connection.send("OK {district}\n")
  loop {
    connection.mark_idle()  // A shutdown doesn't wait for a connection that is between requests.
    match protocol.parse_request(connection.read_line(max_request_size)) {
      :query(query) =>
        tasks.limit_waits(reply_timeout, () => answer(edit connection, district, query))
      :begin_survey(revision) => {
        survey = read_survey(edit connection, district, revision)
        connection.flush()  // Earlier replies needn't wait for the disk.
        connection.send(saving.save(survey))
      }
    }
  }
}

fn sign_in(edit connection: listener.Connection, tokens: config.Tokens) -> Name {
  connection.mark_idle()
  token = protocol.parse_auth(connection.read_line(max_request_size))
  match auth_throttle.verify_token_text(connection.socket, token, tokens) {
    :valid(name) => Name.of(name) else panic("main checks the districts' names")
    :invalid => fail Rejection.unauthorized
    :try_later => fail Rejection.try_later
  }
}

// The whole reply comes from one version of the map, whatever is saved while it's being sent.
fn answer(edit connection: listener.Connection, district: Name, query: Query) {
  var snapshot = database.state()
  var rest: Progress? = :asked(query)
  while rest.take() is some(next) {
    piece = match next {
      :asked(:gaps(_)) | :gaps_after(_, _) => read_in_turn("GAPS", snapshot, district, next)
      :asked(:duties) => read_in_turn("DUTIES", snapshot, district, next)
      else => read_piece(edit snapshot, district, next)
    }

    connection.send(piece.lines)
    rest = piece.rest
  }
}

// For a piece that may take indexing the whole region. Each kind has its own line, in which a
// district holds one place. A turn ends before the piece is sent, so a slow reader holds nobody up.
fn read_in_turn(kind: Str, snapshot: Frozen<State>, district: Name, progress: Progress) -> Piece {
  in_turn("{kind} {district}", 1, () => in_turn(kind, turns_at_once, () => {
    tasks.isolated(() => {
      var own_snapshot = copy snapshot
      read_piece(edit own_snapshot, district, progress)
    }) catch stop {
      Log.line("can't answer {kind} for {district}: {stop}")
      Piece { lines: Rejection.try_later.reply() }
    }
  }))
}

fn in_turn(line: Str, at_once: Int, work: fn() -> Piece) -> Piece {
  slots.run_when_free(line, () => at_once, reply_timeout, work)
    else Piece { lines: Rejection.try_later.reply() }
}

fn read_piece(edit snapshot: Frozen<State>, district: Name, progress: Progress) -> Piece {
  for _ in 0..max_read_tries {
    return store.read_state(snapshot, state => {
      queries.next_piece(state, district, progress, sizes)
    }) catch e {
      match e {
        Rejection(reason) => return Piece { lines: reason.reply() }
        error.Error(failure) => {
          Log.line("can't read the map: {failure}")
          if failure.cause is :damaged { return Piece { lines: Rejection.damaged.reply() } }
        }
      }

      if renew(edit snapshot) { continue } else { break }
    }
  }

  Piece { lines: Rejection.try_later.reply() }
}

// The store ends old snapshots when it rewrites its files, even if the map hasn't changed. This
// takes a new one, or returns false if that would show another version of the map.
fn renew(edit snapshot: Frozen<State>) -> Bool {
  latest = database.state()
  if latest.revisions() != snapshot.revisions() { return false }
  snapshot = latest
  true
}

fn read_survey(edit connection: listener.Connection, district: Name, revision: Int) -> Survey {
  var survey = Survey(district, revision)
  loop {
    match protocol.parse_survey_line(connection.read_line(max_survey_line_size)) {
      :ground(plot) => survey.add_plot(plot)
      :territory(plot) => survey.add_territory(plot)
      :patch(name, area, cells) => survey.add_patch(name, area, cells)
      :end => return survey
    }
  }
}

// The listener calls this whenever a connection ends, unless handle_connection returned normally.
pub fn send_goodbye(socket: net.Conn, reason: listener.EndReason) {
  match reason {
    :full => _ = Net.write(socket, Rejection.try_later.reply())
    :too_long => _ = Net.write(socket, Rejection.too_large.reply())
    :draining | :idle | :stopped(_) | :closed | :aborted => {}
  }
}
