// DISTRICT_TOKENS=name:token,… stitcher --listen HOST:PORT [--data DIR]
//
// Joins districts' maps of an invasive plant along their borders. README.md has the protocol.
import cli
import net
import system
import tasks
import server/config
import server/listener
import server/saved_state
import server/saved_state_disk
import ./capacity
import ./places { Places, Seating }
import ./state { database }
import ./surveys { Name }
import ./talk

data Options is cli.Cli {
  listen: net.Address,  // where the districts connect
  data: cli.File?,      // the folder that holds the map (data by default)
}

// The region's quota bounds a change. Splitting a full region writes about as much as the store
// would allow by default, and it has to be saved whole.
const store_options: saved_state.Options = saved_state.Options { max_change_bytes: system.no_limit }

// The exit code is 2 for a bad setting, 3 if the data is in use, 4 if it's damaged, and 1 for any
// other failure.
fn main() {
  system.private_file_modes()  // so that this machine's other users can't read what it saves
  options = cli.read<Options>("stitcher")
  tokens = config.tokens_from_env("DISTRICT_TOKENS")
  if tokens.names().any(name => Name.of(name) is none) {
    fail config.exit_error(2, "a district's name is 1 to 64 letters, digits, '-', '_' or '.'")
  }

  data: Path = options.data?.path() else "data"
  with saved_state.Store = saved_state_disk.open_in(database, data, store_options) {
    with Places = Seating(capacity.place_count(), tokens.names()) {
      database.upkeep().run(() => listen(options.listen, tokens))
    }
  }
}

fn listen(address: net.Address, tokens: config.Tokens) {
  has_listened = listener.serve(
    address.host,
    address.port,
    capacity.listener_options,
    port => Console.line("listening on {address.line_with_port(port)}"),
    connection => talk.handle_connection(edit connection, tokens),
    talk.send_goodbye,
  )
  if not has_listened { tasks.quit(1) }
}
