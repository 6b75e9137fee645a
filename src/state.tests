// These tests break the store's rules on purpose, since no survey can.

const summary: Summary = Summary { status: :open, area: 5, lead: "west" }

// Infestation 1 has ended, and its child is west's one patch.
fn small_map() -> State {
  var state = State { last_id: 2, last_change: 3 }
  state.districts.put("west", District { revision: 2, ground: [], load: Load {} })
  state.parts.put(("west", "ditch"), Part { area: 5, cells: [], infestation: 2 })
  state.live.put(2, Live { summary, parents: [1], change: 3 })
  state.ended.put(1, Ended { parents: [], children: [2] })
  state.departures.put(("west", 1), ())
  state.changes.put(2, 1)
  state.changes.put(3, 2)
  state
}

fn rule_broken_by(make_edit: fn(edit State)) -> Text? {
  before = small_map()
  var after = copy before, tx = saved_state.fake_tx("", Moment.epoch())
  make_edit(edit after)
  saved_state.run_rules(before, after, edit tx)
  tx.broken_rule.map(rule => "{rule.text()}")
}

test "a district can't go back to an older revision" {
  older = District { revision: 1, ground: [], load: Load {} }
  expect rule_broken_by(state => state.districts.put("west", older))
    == "a survey is only replaced by the next revision"
}

test "an infestation can't keep the area of a part that's gone" {
  expect rule_broken_by(state => state.parts.remove(("west", "ditch")))
    == "an infestation's area is the sum of its parts"
}

test "ancestry can't be rewritten" {
  expect rule_broken_by(state => state.live.put(2, Live { summary, parents: [], change: 3 }))
    == "an identity is given out once, and keeps its parents"
  expect rule_broken_by(state => state.ended.remove(1))
    == "an infestation that has ended never changes"
}

test "an identity that has ended can't come back" {
  revived = Live { summary: Summary { ..summary, area: 0 }, parents: [], change: 2 }
  expect rule_broken_by(state => state.live.put(1, revived))
    == "an identity is given out once, and keeps its parents"
}

test "a status can't change unannounced" {
  contained = Live { summary: Summary { ..summary, status: :contained }, parents: [1], change: 3 }
  expect rule_broken_by(state => state.live.put(2, contained))
    == "a live infestation that changes is announced"
}

test "neither counter can go down" {
  rule = "the last identity and the last change never go down"
  expect rule_broken_by(state => state.last_id -= 1) == rule
  expect rule_broken_by(state => state.last_change -= 1) == rule
}

// Ends infestation 2, and gives its patch to its child, 3.
fn hand_on(edit state: State) {
  state.live.remove(2)
  state.ended.put(2, Ended { parents: [1], children: [3] })
  state.live.put(3, Live { summary, parents: [2], change: 5 })
  state.parts.put(("west", "ditch"), Part { area: 5, cells: [], infestation: 3 })
  state.departures.put(("west", 2), ())
  state.changes.remove(3)
  state.changes.put(4, 2)
  state.changes.put(5, 3)
  (state.last_id, state.last_change) = (3, 5)
}

fn rule_broken_in_handing_on(slip: fn(edit State)) -> Text? {
  rule_broken_by(state => {
    hand_on(edit state)
    slip(edit state)
  })
}

test "an infestation can end, but not unannounced" {
  expect rule_broken_by(hand_on) == none
  expect rule_broken_in_handing_on(state => {
    state.changes.remove(4)
    state.changes.put(3, 2)
  }) == "an infestation that ends is announced"
}

test "an infestation can't end and stay live, or end without having begun" {
  id = each(2, 3)
  expect rule_broken_by(state => state.ended.put(id, Ended { parents: [1], children: [] }))
    == "an infestation that ends was live, and no longer is"
}

test "children can't disagree with their parents" {
  rule = "parents and children name each other"
  wrong: List<List<Id>> = [[], [1], [1, 2, 3]]
  for ids in wrong {
    expect rule_broken_in_handing_on(state => _ = state.ended.update(2, it => it.children = ids))
      == rule
    expect rule_broken_in_handing_on(state => _ = state.live.update(3, it => it.parents = ids))
      == rule
  }
}

test "an entry in the changes can't be dropped, left behind or made up" {
  rule = "the changes list each infestation once"
  for number in [2, 3] {
    expect rule_broken_by(state => state.changes.remove(number)) == rule
  }

  expect rule_broken_in_handing_on(state => state.changes.put(3, 2)) == rule
  for id in 1..=4 {
    expect rule_broken_in_handing_on(state => {
      state.changes.put(6, id)
      state.last_change = 6
    }) == rule
  }
}

test "a change can't be put where a caller has already looked, or past the last number" {
  number = each(1, 2, 4)
  expect rule_broken_by(state => state.changes.put(number, 2))
    == "a change is announced under a new number"
}

test "a part can't change unannounced" {
  moved = Part { area: 5, cells: [Cell { x: 0, y: 0 }], infestation: 2 }
  expect rule_broken_by(state => state.parts.put(("west", "ditch"), moved))
    == "an infestation whose parts change is announced"
}

test "a district's part in an infestation can't be forgotten, as it ends or later" {
  id = each(1, 2)
  expect rule_broken_in_handing_on(state => state.departures.remove(("west", id)))
    == "a part that leaves an infestation is remembered for good"
}
