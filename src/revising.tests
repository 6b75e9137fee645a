import server/saved_state
import ./model
import ./protocol
import ./queries { Progress, Sizes }
import ./survey_texts { survey_text, usual_survey }
import ./surveys { Name }

// With tiny sizes, each line is a piece, and gaps and a district's own changes take several
// batches. With small ones, most lists take several pieces.
const tiny: Sizes = Sizes { piece_bytes: 1, changes_per_batch: 1, gaps_per_batch: 4 }
const small: Sizes = Sizes { piece_bytes: 30, changes_per_batch: 30, gaps_per_batch: 120 }
const medium: Sizes = Sizes { piece_bytes: 200, changes_per_batch: 200, gaps_per_batch: 800 }

fn ask(state: State, district: Name, request: Str, sizes: Sizes = small) -> Text {
  :query(query) = protocol.parse_request(request) else panic("it's not a query")
  var reply = "", rest: Progress? = :asked(query)
  while rest.take() is some(next) {
    piece = queries.next_piece(state, district, next, sizes)
    reply.add(piece.lines)
    rest = piece.rest
  }

  reply.trim_end()
}

// Does what the server does with a survey, and returns the reply. No survey may break a store rule.
fn file(edit state: State, district: Name, request: Str) -> Text {
  var lines = request.lines()
  :begin_survey(revision) = protocol.parse_request(lines.remove(0)) else panic("it's not a survey")
  survey = protocol.parse_survey(district, revision, () => copy lines.remove(0).bytes)

  var after = copy state, tx = saved_state.fake_tx("", Moment.epoch())
  submit(edit after, survey) catch reason { return reason.reply().trim_end() }
  saved_state.run_rules(state, after, edit tx)
  expect tx.broken_rule.map(rule => "{rule.text()}") == none
  state = after
  "OK {revision}"
}

fn check_history(seed: u64) -> Set<Text> {
  var state = State {}
  model.check_history(seed, (district, request) => {
    if request.starts_with("SURVEY") { return file(edit state, district, request) }
    reply = ask(state, district, request)
    for sizes in [tiny, medium] { expect ask(state, district, request, sizes) == reply }
    reply
  })
}

test "after any surveys, every reply agrees with the model" (seed: u64) { _ = check_history(seed) }

test "the random surveys get every kind of reply" {
  var kinds = Set<Text>()
  for seed in 0..10 { kinds.add_all(check_history(u64(seed))) }
  expect kinds.keys().sorted() == [
    "accepted", "duplicate", "no-ground", "outside", "overlap", "repeated", "shared-cell", "stale",
    "trespass",
  ]
}

test "the region can be filled, but not passed, by its rows, its patches or its cells alone" {
  (rows, patches, cells) = (each(0, 1), each(0, 1), each(0, 1))  // how far over each will be
  load = Load { ground_rows: 999_999 + rows, patches: 199_999 + patches, cells: 999_999 + cells }
  var state = State {}
  state.districts.put("east", District { revision: 1, ground: [], load })

  // The second revision takes the place of the first, and so needs no more room.
  cell = Cell { x: 0, y: 0 }
  for revision in 1..=2 {
    var survey = Survey("west", revision)
    survey.add_ground(Plot { low: cell, high: cell })
    survey.add_patch("ditch", 1, [cell])
    if rows + patches + cells > 0 {
      expect submit(edit state, survey) fails :region_full
      return
    }

    expect submit(edit state, survey) succeeds
  }
}

test "the region's territory can be filled, but not passed, however full its ground is" {
  over = each(0, 1)
  load = Load { ground_rows: 1_000_000, territory_rows: 999_998 + over }
  var state = State {}
  state.districts.put("east", District { revision: 1, ground: [], load })
  for revision in 1..=2 - over {
    expect file(edit state, "west", survey_text(revision, ["TERRITORY 0,0 9,1"]))
      == if over > 0 { "ERR region-full" } else { "OK {revision}" }
  }
}

fn file_patches(edit state: State, district: Name, patches: [Str]) {
  revision = state.revision(district) + 1
  expect file(edit state, district, usual_survey(district, revision, patches)) == "OK {revision}"
}

test "changes from before departures were kept are listed for everyone, but later ones aren't" {
  var state = State {}
  file_patches(edit state, "west", ["ditch 30 9,2", "pool 1", "verge 20 9,7"])
  file_patches(edit state, "east", ["bank 10 10,2", "hedge 10 10,7"])
  file_patches(edit state, "west", ["ditch 30 9,2"])

  // This is how the earlier version's data opens.
  (state.departures, state.first_tracked_change) =
    (State {}.departures, State {}.first_tracked_change)
  for district in ["west", "east", "north"] {
    expect ask(state, district, "CHANGES 0 MINE") == ask(state, district, "CHANGES 0")
  }

  // West's part of infestation 1 dates from then, and west hasn't sent a survey since.
  earlier = """
    CHANGE 6 2 ended parents=- children=-
    CHANGE 7 3 contained area=10 lead=east parents=-
    """
  file_patches(edit state, "east", ["bank 11 10,2", "hedge 10 10,7"])
  expect ask(state, "north", "CHANGES 0 MINE") == "{earlier}\nOK 8"
  expect ask(state, "west", "CHANGES 0 MINE")
    == "{earlier}\nCHANGE 8 1 contained area=41 lead=west parents=-\nOK 8"

  file_patches(edit state, "east", ["bank 11", "hedge 10 10,7"])
  expect ask(state, "north", "CHANGES 0 MINE") == "{earlier}\nOK 11"
  expect ask(state, "west", "CHANGES 7 MINE") == """
    CHANGE 9 1 ended parents=- children=4,5
    CHANGE 10 4 contained area=30 lead=west parents=1
    OK 11
    """
}

test "a district's few changes are found among its many earlier departures" {
  var state = State {}
  file_patches(edit state, "west", ["a 1", "b 1", "c 1", "d 1", "e 1", "f 1"])
  file_patches(edit state, "west", ["a 1", "f 1"])
  file_patches(edit state, "east", ["pond 1"])
  file_patches(edit state, "west", ["a 2"])
  expect ask(state, "west", "CHANGES 10 MINE") == """
    CHANGE 12 6 ended parents=- children=-
    CHANGE 13 1 contained area=2 lead=west parents=-
    OK 13
    """
}
