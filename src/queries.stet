// The requests that only read.
import ./lineage { Id }
import ./protocol { Query }
import ./rejection { Rejection }
import ./state { State }
import ./surveys { Name }

// Returns the reply.
pub fn answer(state: State, caller: Name, query: Query) -> Text {
  match query {
    :revision => "OK {state.revision(caller)}\n"
    :find(district, patch) => {
      part = state.parts.get((district, patch)) else fail Rejection.unknown
      "OK {describe(state, part.infestation)}\n"
    }
    :show(id) => "OK {describe(state, id)}\n"
  }
}

fn describe(state: State, id: Id) -> Text {
  if state.live.get(id) is some(live) {
    (summary, parents) = (live.summary, id_list(live.parents))
    return "{id} {summary.status.name} area={summary.area} lead={summary.lead} parents={parents}"
  }

  ended = state.ended.get(id) else fail Rejection.unknown
  "{id} ended parents={id_list(ended.parents)} children={id_list(ended.children)}"
}

fn id_list(ids: [Id]) -> Text {
  if ids.is_empty() { "-" } else { ids.map(id => "{id}").join(",") }
}
