// Answers the requests that only read. A long reply is made a piece at a time, so that it never has
// to be held whole.
import ./following { Stretch }
import ./gaps { Duty, Gap }
import ./grid { Cell }
import ./lineage { Id }
import ./protocol { Query }
import ./rejection { Rejection }
import ./state { Live, State }
import ./surveys { Name, PatchKey }

// How far a reply has got, which says where its next piece begins.
pub type Progress =
  | asked(Query)
  | parts_after(id: Id, last: PatchKey)
  | ancestors_left(List<Id>)
  | changes_after(Int)
  | own_changes_after(Int)
  | gaps_after(id: Id, last: Cell?)
  | in_batch(batch: Frozen<Batch>, from: Size)

// Lines that are too costly to find again for each piece. They're found together, and kept until
// they've all been written. There's just one batch of duties, since they have to be sorted.
pub type Batch = own_changes(Stretch) | gaps(id: Id, found: List<Gap>) | duties(List<Duty>)

// How much of a reply is made at a time.
pub data Sizes {
  piece_bytes: Size,        // A piece ends with the line that brings it to this size.
  changes_per_batch: Size,  // These are looked at for MINE, whoever they concern.
  gaps_per_batch: Size,
}

// Some lines of a reply, which are its last if `rest` is none. A piece is empty if a whole batch of
// changes was other districts'.
pub data Piece { lines: Text, rest: Progress? = none }

// All of a reply's pieces have to come from one version of the map.
pub fn next_piece(state: State, caller: Name, progress: Progress, sizes: Sizes) -> Piece {
  // FIND reports a patch's saved identity and summary.
  claim if progress is :asked(:find(district, patch))
      and state.parts.row((district, patch)) is some(part)
      and state.live.row(part.infestation) is some(live) {
    succeeds and result.rest is none and result.lines == "OK {reported(part.infestation, live)}\n"
  }

  match progress {
    :asked(query) => first_piece(state, caller, query, sizes)
    :parts_after(id, last) => list_parts(state, id, last, sizes)
    :ancestors_left(ids) => list_ancestry(state, ids, sizes)
    :changes_after(last) => list_changes(state, last, sizes)
    :own_changes_after(last) => list_own_changes(state, caller, last, sizes)
    :gaps_after(id, last) => list_gaps(state, id, last, sizes)
    :in_batch(batch, from) => list_batch(state, batch, from, sizes)
  }
}

fn first_piece(state: State, caller: Name, query: Query, sizes: Sizes) -> Piece {
  match query {
    :revision => Piece { lines: "OK {state.revision(caller)}\n" }
    :find(district, patch) => {
      part = state.parts.get((district, patch)) else fail Rejection.unknown
      show(state, part.infestation)
    }
    :show(id) => show(state, id)
    :parts(id) => list_parts(state, id, none, sizes)
    :ancestry(id) => list_ancestry(state, [id], sizes)
    :changes(after) | :own_changes(after) if after > state.last_change => fail Rejection.unknown
    :changes(after) => list_changes(state, after, sizes)
    :own_changes(after) => list_own_changes(state, caller, after, sizes)
    :gaps(id) => list_gaps(state, id, none, sizes)
    :duties => list_duties(state, caller, sizes)
  }
}

fn show(state: State, id: Id) -> Piece { Piece { lines: "OK {describe(state, id)}\n" } }

fn list_parts(state: State, id: Id, after: PatchKey?, sizes: Sizes) -> Piece {
  if not state.live.has(id) and not state.ended.has(id) { fail Rejection.unknown }

  var lines = ""
  for row in state.parts.all_with_key(it => it.infestation, id).after(after) {
    (district, name) = row.key()
    lines.add("PART {district} {name} {row.value().area}\n")
    if lines.size >= sizes.piece_bytes { return Piece { lines, rest: :parts_after(id, row.key()) } }
  }

  Piece { lines: "{lines}OK {describe(state, id)}\n" }
}

// Lists these infestations and their ancestors, newest first. In that order, every line of descent
// has reached an ancestor before its turn comes, so its repeats are all together.
fn list_ancestry(state: State, take ids: List<Id>, sizes: Sizes) -> Piece {
  var pending = Heap.of(ids, is_newer), lines = ""
  while pending.pop(is_newer) is some(id) {
    if pending.peek() == id { continue }
    lines.add("INFESTATION {describe(state, id)}\n")
    for parent in parents_of(state, id) { pending.push(parent, is_newer) }
    if lines.size >= sizes.piece_bytes {
      return Piece { lines, rest: :ancestors_left(pending.into_list()) }
    }
  }

  Piece { lines: "{lines}OK\n" }
}

fn is_newer(a: Id, b: Id) -> Bool { a > b }

fn parents_of(state: State, id: Id) -> List<Id> {
  state.live.get(id)?.parents else state.ended.get(id)?.parents else fail Rejection.unknown
}

fn list_changes(state: State, after: Int, sizes: Sizes) -> Piece {
  var lines = ""
  for row in state.changes.all().after(after) {
    lines.add(change_line(state, row.key(), row.value()))
    if lines.size >= sizes.piece_bytes { return Piece { lines, rest: :changes_after(row.key()) } }
  }

  Piece { lines: "{lines}OK {state.last_change}\n" }
}

fn change_line(state: State, number: Int, id: Id) -> Text {
  "CHANGE {number} {describe(state, id)}\n"
}

fn list_own_changes(state: State, caller: Name, after: Int, sizes: Sizes) -> Piece {
  found = following.changes_of(state, caller, after, sizes.changes_per_batch)
  list_batch(state, Frozen.of(:own_changes(found)), 0, sizes)
}

fn list_gaps(state: State, id: Id, after: Cell?, sizes: Sizes) -> Piece {
  found = gaps.gaps_of(state, id, after, sizes.gaps_per_batch)
  list_batch(state, Frozen.of(:gaps(id, found)), 0, sizes)
}

fn list_duties(state: State, caller: Name, sizes: Sizes) -> Piece {
  found = gaps.duties_of(state, caller)
  list_batch(state, Frozen.of(:duties(found)), 0, sizes)
}

fn list_batch(state: State, batch: Frozen<Batch>, from: Size, sizes: Sizes) -> Piece {
  var lines = ""
  for at in from..batch.size() {
    batch.write_line(at, state, edit lines)
    if lines.size >= sizes.piece_bytes { return Piece { lines, rest: :in_batch(batch, at + 1) } }
  }

  // Either another batch follows, or the reply ends.
  match batch {
    :own_changes(found) if found.through < state.last_change => Piece {
      lines,
      rest: :own_changes_after(found.through),
    }
    :own_changes(_) => Piece { lines: "{lines}OK {state.last_change}\n" }
    :gaps(id, found) if found.size == sizes.gaps_per_batch => Piece {
      lines,
      rest: :gaps_after(id, found.last()?.cell),
    }
    :gaps(id, _) => Piece { lines: "{lines}OK {describe(state, id)}\n" }
    :duties(_) => Piece { lines: "{lines}OK\n" }
  }
}

fn Batch.size(self) -> Size {
  match self {
    :own_changes(found) => found.changes.size
    :gaps(_, found) => found.size
    :duties(found) => found.size
  }
}

fn Batch.write_line(self, at: Size, state: State, edit lines: Text) {
  match self {
    :own_changes(found) => {
      (number, id) = found.changes[at]
      lines.add(change_line(state, number, id))
    }
    :gaps(_, found) => {
      gap = found[at]
      owner: Str = if gap.owner is some(name) { name.value } else { "?" }
      lines.add("GAP {gap.cell.word()} {owner}\n")
    }
    :duties(found) => {
      Duty { id, tally, .. } = found[at]
      lines.add("DUTY yours={tally.yours} gaps={tally.gaps} {describe(state, id)}\n")
    }
  }
}

// README.md's form for a live infestation. Only claims use this, to check `describe`.
fn reported(id: Id, live: Live) -> Text {
  status = if live.summary.status == :open { "open" } else { "contained" }
  (area, lead) = (live.summary.area, live.summary.lead)
  "{id} {status} area={area} lead={lead} parents={id_list(live.parents)}"
}

fn describe(state: State, id: Id) -> Text {
  claim if state.live.row(id) is some(saved) { succeeds and result == reported(id, saved) }

  if state.live.get(id) is some(live) {
    (summary, parents) = (live.summary, id_list(live.parents))
    return "{id} {summary.status.name} area={summary.area} lead={summary.lead} parents={parents}"
  }

  ended = state.ended.get(id) else fail Rejection.unknown
  "{id} ended parents={id_list(ended.parents)} children={id_list(ended.children)}"
}

fn id_list(ids: [Id]) -> Text {
  if ids.is_empty() { "-" } else { ids.map(id => "{id}").join(",") }
}
