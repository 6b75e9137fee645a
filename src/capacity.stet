// How many connections the server takes.
import server/listener

// A signed-in connection needs this much for the largest survey. The listener gives connections
// half of the server's memory, so there's one place for each 16 MB, as README.md says.
const memory_per_signed_in = 8 << 20

// A caller needs little until it has one of the places. So the listener takes several callers for
// each, and those that are about to be refused can't crowd out a district whose place is kept.
const callers_per_place = 8

pub const listener_options: listener.Options = listener.Options {
  files_per_connection: 0,
  memory_per_connection: memory_per_signed_in / callers_per_place,
  shutdown_timeout: 10s,

  // Otherwise a new connection can wait for every DUTIES that's being worked out, just to sign in.
  queues_new_callers: false,
}

// How many connections may be signed in at once.
pub fn place_count() -> Size {
  signed_in = listener.Options { ..listener_options, memory_per_connection: memory_per_signed_in }
  signed_in.effective_max_connections()
}
