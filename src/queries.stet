// The requests that only read.
import ./protocol { Query }
import ./state { State }
import ./surveys { Name }

// Returns the reply.
pub fn answer(state: State, caller: Name, query: Query) -> Text {
  match query {
    :revision => "OK {state.revision(caller)}\n"
  }
}
