// These tests break the store's rules on purpose, since no survey can.

const summary: Summary = Summary { status: :open, area: 5, lead: "west" }

// Infestation 1 has ended, and its child is west's one patch.
fn small_map() -> State {
  var state = State { last_id: 2, last_change: 3 }
  state.districts.put("west", District { revision: 2, plots: [], load: Load {} })
  state.parts.put(("west", "ditch"), Part { area: 5, cells: [], infestation: 2 })
  state.live.put(2, Live { summary, parents: [1], change: 3 })
  state.ended.put(1, Ended { parents: [], children: [2] })
  state.changes.put(2, 1)
  state.changes.put(3, 2)
  state
}

fn rule_broken_by(make_edit: fn(edit State)) -> Text? {
  before = small_map()
  var after = copy before, tx = saved_state.fake_tx("", Moment.epoch())
  make_edit(edit after)
  saved_state.run_rules(before, after, edit tx)
  tx.broken_rule.map(rule => "{rule.text()}")
}

test "a district can't go back to an older revision" {
  older = District { revision: 1, plots: [], load: Load {} }
  expect rule_broken_by(state => state.districts.put("west", older))
    == "a survey is only replaced by the next revision"
}

test "an infestation can't keep the area of a part that's gone" {
  expect rule_broken_by(state => state.parts.remove(("west", "ditch")))
    == "an infestation's area is the sum of its parts"
}

test "ancestry can't be rewritten" {
  expect rule_broken_by(state => state.live.put(2, Live { summary, parents: [], change: 3 }))
    == "an identity is given out once, and keeps its parents"
  expect rule_broken_by(state => state.ended.remove(1))
    == "an infestation that has ended never changes"
}

test "an identity that has ended can't come back" {
  revived = Live { summary: Summary { ..summary, area: 0 }, parents: [], change: 2 }
  expect rule_broken_by(state => state.live.put(1, revived))
    == "an identity is given out once, and keeps its parents"
}

test "a status can't change unannounced" {
  contained = Live { summary: Summary { ..summary, status: :contained }, parents: [1], change: 3 }
  expect rule_broken_by(state => state.live.put(2, contained))
    == "a live infestation that changes is announced"
}
