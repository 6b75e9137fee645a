// The requests that only read.
import ./following { Batch }
import ./gaps { Duty, Gap }
import ./lineage { Id }
import ./protocol { Query }
import ./rejection { Rejection }
import ./state { Live, State }
import ./surveys { Name, PatchKey }

// Some lines of a reply, and the query whose reply is the rest of it.
pub data Piece { lines: Text, rest: Query? = none }

// A piece ends with the line that brings it to `piece_size` bytes.
pub fn answer(state: State, caller: Name, query: Query, piece_size: Size) -> Piece {
  // FIND reports a patch's saved identity and summary.
  claim if query is :find(district, patch)
      and state.parts.row((district, patch)) is some(part)
      and state.live.row(part.infestation) is some(live) {
    succeeds and result.rest is none and result.lines == "OK {reported(part.infestation, live)}\n"
  }

  match query {
    :revision => Piece { lines: "OK {state.revision(caller)}\n" }
    :find(district, patch) => {
      part = state.parts.get((district, patch)) else fail Rejection.unknown
      show(state, part.infestation)
    }
    :show(id) => show(state, id)
    :parts(id, after) => list_parts(state, id, after, piece_size)
    :ancestry(ids) => list_ancestry(state, ids, piece_size)
    :changes(after) => list_changes(state, after, piece_size)
    :own_changes(after) => {
      if after > state.last_change { fail Rejection.unknown }
      batch = following.changes_of(state, caller, after, piece_size)
      list_own_changes(state, Frozen.of(batch), 0, piece_size)
    }
    :more_own_changes(batch, from) => list_own_changes(state, batch, from, piece_size)
    :gaps(id, after) => {
      batch = gaps.gaps_of(state, id, after, batch_size(piece_size))
      list_gaps(state, id, Frozen.of(batch), 0, piece_size)
    }
    :more_gaps(id, batch, from) => list_gaps(state, id, batch, from, piece_size)
    :duties => list_duties(state, Frozen.of(gaps.duties_of(state, caller)), 0, piece_size)
    :more_duties(all, from) => list_duties(state, all, from, piece_size)
  }
}

// README.md's form for a live infestation. Only claims use this, to check `describe`.
fn reported(id: Id, live: Live) -> Text {
  status = if live.summary.status == :open { "open" } else { "contained" }
  (area, lead) = (live.summary.area, live.summary.lead)
  "{id} {status} area={area} lead={lead} parents={id_list(live.parents)}"
}

fn show(state: State, id: Id) -> Piece { Piece { lines: "OK {describe(state, id)}\n" } }

fn list_parts(state: State, id: Id, after: PatchKey?, piece_size: Size) -> Piece {
  if not state.live.has(id) and not state.ended.has(id) { fail Rejection.unknown }

  var lines = ""
  for row in state.parts.all_with_key(it => it.infestation, id).after(after) {
    (district, name) = row.key()
    lines.add("PART {district} {name} {row.value().area}\n")
    if lines.size >= piece_size { return Piece { lines, rest: :parts(id, row.key()) } }
  }

  Piece { lines: "{lines}OK {describe(state, id)}\n" }
}

// Lists these infestations and their ancestors, newest first. In that order, every line of descent
// has reached an ancestor before its turn comes, so its repeats are all together.
fn list_ancestry(state: State, take ids: List<Id>, piece_size: Size) -> Piece {
  var pending = Heap.of(ids, is_newer), lines = ""
  while pending.pop(is_newer) is some(id) {
    if pending.peek() == id { continue }
    lines.add("INFESTATION {describe(state, id)}\n")
    for parent in parents_of(state, id) { pending.push(parent, is_newer) }
    if lines.size >= piece_size { return Piece { lines, rest: :ancestry(pending.into_list()) } }
  }

  Piece { lines: "{lines}OK\n" }
}

fn is_newer(a: Id, b: Id) -> Bool { a > b }

fn parents_of(state: State, id: Id) -> List<Id> {
  state.live.get(id)?.parents else state.ended.get(id)?.parents else fail Rejection.unknown
}

fn list_changes(state: State, after: Int, piece_size: Size) -> Piece {
  if after > state.last_change { fail Rejection.unknown }

  var lines = ""
  for row in state.changes.all().after(after) {
    lines.add(change_line(state, row.key(), row.value()))
    if lines.size >= piece_size { return Piece { lines, rest: :changes(row.key()) } }
  }

  Piece { lines: "{lines}OK {state.last_change}\n" }
}

// A piece is empty if a whole batch of changes was other districts'.
fn list_own_changes(state: State, batch: Frozen<Batch>, from: Size, piece_size: Size) -> Piece {
  var lines = ""
  for at in from..batch.changes.size {
    (number, id) = batch.changes[at]
    lines.add(change_line(state, number, id))
    if lines.size >= piece_size {
      return Piece { lines, rest: :more_own_changes(batch, at + 1) }
    }
  }

  if batch.through < state.last_change { return Piece { lines, rest: :own_changes(batch.through) } }
  Piece { lines: "{lines}OK {state.last_change}\n" }
}

fn change_line(state: State, number: Int, id: Id) -> Text {
  "CHANGE {number} {describe(state, id)}\n"
}

// Finding gaps takes indexes of up to 64 MB, which a slow reader mustn't keep. So they're built
// again for each batch, and a connection holds just the batch, which is 6 MB for a 64 KB piece.
fn batch_size(piece_size: Size) -> Size { 4 * piece_size }

fn list_gaps(
  state: State,
  id: Id,
  batch: Frozen<List<Gap>>,
  from: Size,
  piece_size: Size,
) -> Piece {
  var lines = ""
  for at in from..batch.size {
    gap = batch[at]
    owner: Str = if gap.owner is some(name) { name.value } else { "?" }
    lines.add("GAP {gap.cell.word()} {owner}\n")
    if lines.size >= piece_size { return Piece { lines, rest: :more_gaps(id, batch, at + 1) } }
  }

  if batch.size == batch_size(piece_size) {
    return Piece { lines, rest: :gaps(id, batch.last()?.cell) }
  }

  Piece { lines: "{lines}OK {describe(state, id)}\n" }
}

fn list_duties(state: State, all: Frozen<List<Duty>>, from: Size, piece_size: Size) -> Piece {
  var lines = ""
  for at in from..all.size {
    duty = all[at]
    lines.add("DUTY yours={duty.tally.yours} gaps={duty.tally.gaps} {describe(state, duty.id)}\n")
    if lines.size >= piece_size { return Piece { lines, rest: :more_duties(all, at + 1) } }
  }

  Piece { lines: "{lines}OK\n" }
}

fn describe(state: State, id: Id) -> Text {
  claim if state.live.row(id) is some(saved) { succeeds and result == reported(id, saved) }

  if state.live.get(id) is some(live) {
    (summary, parents) = (live.summary, id_list(live.parents))
    return "{id} {summary.status.name} area={summary.area} lead={summary.lead} parents={parents}"
  }

  ended = state.ended.get(id) else fail Rejection.unknown
  "{id} ended parents={id_list(ended.parents)} children={id_list(ended.children)}"
}

fn id_list(ids: [Id]) -> Text {
  if ids.is_empty() { "-" } else { ids.map(id => "{id}").join(",") }
}
