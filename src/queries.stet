// Answers the requests that only read. A long reply is made a piece at a time, so that it never has
// to be held whole.
import ./following { Batch }
import ./gaps { Duty, Gap }
import ./grid { Cell }
import ./lineage { Id }
import ./protocol { Query }
import ./rejection { Rejection }
import ./state { Live, State }
import ./surveys { Name, PatchKey }

// How far a reply has got, which says where its next piece begins.
pub type Progress =
  | asked(Query)
  | parts_after(id: Id, last: PatchKey)
  | ancestors_left(List<Id>)
  | changes_after(Int)
  | own_changes_after(Int)
  | gaps_after(id: Id, last: Cell?)
  | in_own_changes(batch: Frozen<Batch>, from: Size)
  | in_gaps(id: Id, batch: Frozen<List<Gap>>, from: Size)
  | in_duties(all: Frozen<List<Duty>>, from: Size)

// Some lines of a reply. `rest` is none if they're its last.
pub data Piece { lines: Text, rest: Progress? = none }

// A piece ends with the line that brings it to `piece_size` bytes. All of a reply's pieces have to
// come from one version of the map.
pub fn next_piece(state: State, caller: Name, progress: Progress, piece_size: Size) -> Piece {
  // FIND reports a patch's saved identity and summary.
  claim if progress is :asked(:find(district, patch))
      and state.parts.row((district, patch)) is some(part)
      and state.live.row(part.infestation) is some(live) {
    succeeds and result.rest is none and result.lines == "OK {reported(part.infestation, live)}\n"
  }

  match progress {
    :asked(query) => first_piece(state, caller, query, piece_size)
    :parts_after(id, last) => list_parts(state, id, last, piece_size)
    :ancestors_left(ids) => list_ancestry(state, ids, piece_size)
    :changes_after(last) => list_changes(state, last, piece_size)
    :own_changes_after(last) => find_own_changes(state, caller, last, piece_size)
    :gaps_after(id, last) => find_gaps(state, id, last, piece_size)
    :in_own_changes(batch, from) => list_own_changes(state, batch, from, piece_size)
    :in_gaps(id, batch, from) => list_gaps(state, id, batch, from, piece_size)
    :in_duties(all, from) => list_duties(state, all, from, piece_size)
  }
}

fn first_piece(state: State, caller: Name, query: Query, piece_size: Size) -> Piece {
  match query {
    :revision => Piece { lines: "OK {state.revision(caller)}\n" }
    :find(district, patch) => {
      part = state.parts.get((district, patch)) else fail Rejection.unknown
      show(state, part.infestation)
    }
    :show(id) => show(state, id)
    :parts(id) => list_parts(state, id, none, piece_size)
    :ancestry(id) => list_ancestry(state, [id], piece_size)
    :changes(after) | :own_changes(after) if after > state.last_change => fail Rejection.unknown
    :changes(after) => list_changes(state, after, piece_size)
    :own_changes(after) => find_own_changes(state, caller, after, piece_size)
    :gaps(id) => find_gaps(state, id, none, piece_size)
    :duties => list_duties(state, Frozen.of(gaps.duties_of(state, caller)), 0, piece_size)
  }
}

fn find_own_changes(state: State, caller: Name, after: Int, piece_size: Size) -> Piece {
  batch = following.changes_of(state, caller, after, piece_size)
  list_own_changes(state, Frozen.of(batch), 0, piece_size)
}

fn find_gaps(state: State, id: Id, after: Cell?, piece_size: Size) -> Piece {
  batch = gaps.gaps_of(state, id, after, batch_size(piece_size))
  list_gaps(state, id, Frozen.of(batch), 0, piece_size)
}

// README.md's form for a live infestation. Only claims use this, to check `describe`.
fn reported(id: Id, live: Live) -> Text {
  status = if live.summary.status == :open { "open" } else { "contained" }
  (area, lead) = (live.summary.area, live.summary.lead)
  "{id} {status} area={area} lead={lead} parents={id_list(live.parents)}"
}

fn show(state: State, id: Id) -> Piece { Piece { lines: "OK {describe(state, id)}\n" } }

fn list_parts(state: State, id: Id, after: PatchKey?, piece_size: Size) -> Piece {
  if not state.live.has(id) and not state.ended.has(id) { fail Rejection.unknown }

  var lines = ""
  for row in state.parts.all_with_key(it => it.infestation, id).after(after) {
    (district, name) = row.key()
    lines.add("PART {district} {name} {row.value().area}\n")
    if lines.size >= piece_size { return Piece { lines, rest: :parts_after(id, row.key()) } }
  }

  Piece { lines: "{lines}OK {describe(state, id)}\n" }
}

// Lists these infestations and their ancestors, newest first. In that order, every line of descent
// has reached an ancestor before its turn comes, so its repeats are all together.
fn list_ancestry(state: State, take ids: List<Id>, piece_size: Size) -> Piece {
  var pending = Heap.of(ids, is_newer), lines = ""
  while pending.pop(is_newer) is some(id) {
    if pending.peek() == id { continue }
    lines.add("INFESTATION {describe(state, id)}\n")
    for parent in parents_of(state, id) { pending.push(parent, is_newer) }
    if lines.size >= piece_size {
      return Piece { lines, rest: :ancestors_left(pending.into_list()) }
    }
  }

  Piece { lines: "{lines}OK\n" }
}

fn is_newer(a: Id, b: Id) -> Bool { a > b }

fn parents_of(state: State, id: Id) -> List<Id> {
  state.live.get(id)?.parents else state.ended.get(id)?.parents else fail Rejection.unknown
}

fn list_changes(state: State, after: Int, piece_size: Size) -> Piece {
  var lines = ""
  for row in state.changes.all().after(after) {
    lines.add(change_line(state, row.key(), row.value()))
    if lines.size >= piece_size { return Piece { lines, rest: :changes_after(row.key()) } }
  }

  Piece { lines: "{lines}OK {state.last_change}\n" }
}

// A piece is empty if a whole batch of changes was other districts'.
fn list_own_changes(state: State, batch: Frozen<Batch>, from: Size, piece_size: Size) -> Piece {
  var lines = ""
  for at in from..batch.changes.size {
    (number, id) = batch.changes[at]
    lines.add(change_line(state, number, id))
    if lines.size >= piece_size { return Piece { lines, rest: :in_own_changes(batch, at + 1) } }
  }

  if batch.through < state.last_change {
    return Piece { lines, rest: :own_changes_after(batch.through) }
  }

  Piece { lines: "{lines}OK {state.last_change}\n" }
}

fn change_line(state: State, number: Int, id: Id) -> Text {
  "CHANGE {number} {describe(state, id)}\n"
}

// Finding gaps takes indexes of up to 64 MB, which a slow reader mustn't keep. So they're built
// again for each batch, and a connection holds just the batch, which is 6 MB for a 64 KB piece.
fn batch_size(piece_size: Size) -> Size { 4 * piece_size }

fn list_gaps(
  state: State,
  id: Id,
  batch: Frozen<List<Gap>>,
  from: Size,
  piece_size: Size,
) -> Piece {
  var lines = ""
  for at in from..batch.size {
    gap = batch[at]
    owner: Str = if gap.owner is some(name) { name.value } else { "?" }
    lines.add("GAP {gap.cell.word()} {owner}\n")
    if lines.size >= piece_size { return Piece { lines, rest: :in_gaps(id, batch, at + 1) } }
  }

  if batch.size == batch_size(piece_size) {
    return Piece { lines, rest: :gaps_after(id, batch.last()?.cell) }
  }

  Piece { lines: "{lines}OK {describe(state, id)}\n" }
}

fn list_duties(state: State, all: Frozen<List<Duty>>, from: Size, piece_size: Size) -> Piece {
  var lines = ""
  for at in from..all.size {
    duty = all[at]
    lines.add("DUTY yours={duty.tally.yours} gaps={duty.tally.gaps} {describe(state, duty.id)}\n")
    if lines.size >= piece_size { return Piece { lines, rest: :in_duties(all, at + 1) } }
  }

  Piece { lines: "{lines}OK\n" }
}

fn describe(state: State, id: Id) -> Text {
  claim if state.live.row(id) is some(saved) { succeeds and result == reported(id, saved) }

  if state.live.get(id) is some(live) {
    (summary, parents) = (live.summary, id_list(live.parents))
    return "{id} {summary.status.name} area={summary.area} lead={summary.lead} parents={parents}"
  }

  ended = state.ended.get(id) else fail Rejection.unknown
  "{id} ended parents={id_list(ended.parents)} children={id_list(ended.children)}"
}

fn id_list(ids: [Id]) -> Text {
  if ids.is_empty() { "-" } else { ids.map(id => "{id}").join(",") }
}
