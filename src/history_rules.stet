// The store's rules about identities, ancestry, the list of changes and departures. Each looks up
// only what a change has edited, and reads no row more than a few times, since one may have 200,000
// parents.
part of state

fn guard_ancestry(before: State, after: State, edit tx: saved_state.Tx) {
  counts_up = after.last_id >= before.last_id and after.last_change >= before.last_change
  kept_counts_up = tx.keeps_rule("the last identity and the last change never go down", counts_up)
  proved require kept_counts_up

  keeps_ancestry = after.live.all_changes(before.live, (id, was, now) => {
    earlier = was else return before.last_id < id <= after.last_id
    (now?.parents else after.ended.get(id)?.parents) == earlier.parents
  })

  tx.guard_rule("an identity is given out once, and keeps its parents", keeps_ancestry)

  history_is_fixed = after.ended.all_old_rows(before.ended, _ => false)
  kept_history_is_fixed =
    tx.keeps_rule("an infestation that has ended never changes", history_is_fixed)
  proved require kept_history_is_fixed

  was_live = after.ended.all_changes(
    before.ended,
    (id, _, _) => before.live.has(id) and not after.live.has(id),
  )
  tx.guard_rule("an infestation that ends was live, and no longer is", was_live)

  tx.guard_rule("parents and children name each other", relatives_agree(before, after))
}

// A parent ends in the same change in which its children begin.
fn relatives_agree(before: State, after: State) -> Bool {
  var by_parents = List<(Id, Id)>(), by_children = List<(Id, Id)>()
  _ = after.ended.all_changes(before.ended, (parent, _, now) => {
    for child in now?.children else [] { by_parents.push((parent, child)) }
    true
  })

  for row in after.live.all().after(before.last_id) {
    for parent in row.value().parents { by_children.push((parent, row.key())) }
  }

  by_parents.sorted() == by_children.sorted()
}

fn guard_changes(before: State, after: State, edit tx: saved_state.Tx) {
  is_appended = after.changes.all_changes(before.changes, (number, _, now) => {
    now is none or before.last_change < number <= after.last_change
  })

  kept_is_appended = tx.keeps_rule("a change is announced under a new number", is_appended)
  proved require kept_is_appended

  is_announced = after.live.all_changes(before.live, (id, _, now) => {
    live = now else return true
    live.change > before.last_change and after.changes.get(live.change) == id
  })

  tx.guard_rule("a live infestation that changes is announced", is_announced)

  news = after.changes.all().after(before.last_change).values()
  announced = Set.of(news)
  ends_aloud = after.ended.all_changes(before.ended, (id, _, _) => announced.has(id))
  tx.guard_rule("an infestation that ends is announced", ends_aloud)

  parts_are_announced = after.parts.all_changes(before.parts, (_, was, now) => {
    [was?.infestation, now?.infestation].all(it => it is not some(id) or announced.has(id))
  })

  tx.guard_rule("an infestation whose parts change is announced", parts_are_announced)

  none_dropped = after.changes.all_old_rows(before.changes, id => announced.has(id))
  none_extra = announced.size == news.size and news.all(id => {
    previous = before.live.get(id)?.change else return after.live.has(id)
    not after.changes.has(previous)
  })

  tx.guard_rule("the changes list each infestation once", none_dropped and none_extra)
}

// Without its departure, a district would stop hearing of an infestation that it once had a part
// in.
fn guard_departures(before: State, after: State, edit tx: saved_state.Tx) {
  are_recorded = after.parts.all_changes(before.parts, (key, was, now) => {
    id = was?.infestation else return true
    now?.infestation == id or after.departures.has((key.0, id))
  })

  are_kept = after.departures.all_old_rows(before.departures, _ => false)
  tx.guard_rule(
    "a part that leaves an infestation is remembered for good",
    are_recorded and are_kept,
  )
}
