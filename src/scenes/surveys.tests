// Which surveys are accepted, repeated or refused.
import tasks
import server/scenarios { send_sigterm, start }
import ../drafts
import ../main { tokens_for, with_server }
import ../survey_texts { survey_text, usual_survey }
import ./steps { expect_closed, file_patches, send, send_survey, sign_in }

with scenarios

test "each district's revisions come in order, and the latest can be sent again" {
  with_server(() => {
    for district in ["west", "east"] { sign_in(district, district) }
    expect send_survey("west", 0, []) == "ERR stale 0"
    expect send("west", "{survey_text(1, [])}\nSURVEY 2\r\nEND\r") == "OK 1\nOK 2"
    expect send_survey("west", 2, []) == "OK 2"
    expect send_survey("west", 1, []) == "ERR stale 2"
    expect send_survey("west", 4, []) == "ERR stale 2"
    expect send("east", "REVISION") == "OK 0"
  })
}

test "a revision can only be sent again with the same patches" {
  with_server(() => {
    sign_in("west", "west")
    survey = usual_survey("west", 1, ["b 5 9,9", "a 5"])
    for _ in 0..2 { expect send("west", survey) == "OK 1" }
    expect send("west", survey.replace("a 5", "a 6")) == "ERR stale 1"
  })
}

test "a revision can be sent again with its lines in another order" {
  with_server(() => {
    sign_in("west", "west")
    lines: List<Text> = ["GROUND 0,5 9,9", "GROUND 0,0 9,4", "PATCH b 5 9,9", "PATCH a 5"]
    expect send_survey("west", 1, lines) == "OK 1"
    expect send_survey("west", 1, lines.reversed()) == "OK 1"
  })
}

test "a revision can be sent again with a patch's cells listed another way, but not with others" {
  with_server(() => {
    sign_in("west", "west")
    for cells in ["9,1 9,2", "9,2 9,1", "9,1 9,2 9,1"] { file_patches("west", 1, ["a 5 {cells}"]) }
    for cells in ["9,1", "9,1 9,1", "9,1 9,2 9,3"] {
      expect send("west", usual_survey("west", 1, ["a 5 {cells}"])) == "ERR stale 1"
    }
  })
}

test "a repeat has the same territory rectangles, in any order, and they can't overlap" {
  (low, high) = ("TERRITORY 0,0 9,4", "TERRITORY 0,5 9,9")
  different: List<List<Text>> = [[low, high, low], [], [low], ["TERRITORY 0,0 9,9"]]
  with_server(() => {
    sign_in("west", "west")
    expect send_survey("west", 1, [low, "TERRITORY 9,4 9,9"]) == "ERR overlap 9,4"
    expect send_survey("west", 1, [low, high]) == "OK 1"
    expect send_survey("west", 1, [high, low]) == "OK 1"
    for lines in different { expect send_survey("west", 1, lines) == "ERR stale 1" }
  })
}

test "a survey that contradicts itself is rejected whole" {
  with_server(() => {
    sign_in("west", "west")
    expect send("west", usual_survey("west", 1, ["a 5", "b 5", "a 6"])) == "ERR duplicate a"
    expect send("west", usual_survey("west", 1, ["a 5 9,9 10,9"])) == "ERR outside 10,9"
    expect send("west", usual_survey("west", 1, ["a 5 9,9", "b 5 9,9"])) == "ERR shared-cell 9,9"
    expect send("west", "REVISION") == "OK 0"
  })
}

test "a patch isn't called contained when its district has surveyed nothing" {
  with_server(() => {
    sign_in("west", "west")
    expect send("west", "{survey_text(1, ["PATCH ditch 30"])}\nFIND west ditch")
      == "ERR no-ground\nERR unknown"
  })
}

test "a cell is in one district's ground at most, until that district gives it up" {
  with_server(() => {
    for district in ["west", "east"] { sign_in(district, district) }
    expect send_survey("west", 1, ["GROUND 0,0 9,9"]) == "OK 1"
    expect send_survey("east", 1, ["GROUND 9,5 19,9"]) == "ERR overlap 9,5"
    expect send("east", "REVISION") == "OK 0"
    expect send_survey("west", 1, ["GROUND 0,0 8,9"]) == "ERR stale 1"
    expect send_survey("west", 2, ["GROUND 0,0 8,9"]) == "OK 2"
    expect send_survey("east", 1, ["GROUND 9,5 19,9"]) == "OK 1"
  })
}

test "of districts that ask for one cell together, as ground or as territory, only one gets it" {
  with_server(() => {
    for district in drafts.districts { sign_in(district, district) }
    replies = simulate(only: [], () => tasks.map(drafts.districts, district => {
      kind = if district == "middle" { "GROUND" } else { "TERRITORY" }
      send_survey(district, 1, ["{kind} 5,5 5,5"])
    }))

    winner = drafts.districts[replies.find("OK 1") else panic("nobody got it")]
    expect replies.count(reply => reply == "ERR trespass 5,5 {winner}") == 2
  })
}

test "a survey and its territory stay when the district's token is removed" {
  with_server(() => {
    sign_in("north", "north")
    lines: List<Text> = ["TERRITORY 0,0 19,9", "GROUND 0,0 9,9", "PATCH pond 5 9,2"]
    expect send_survey("north", 1, lines) == "OK 1"

    send_sigterm()
    start([tokens_for(["west", "east", "middle"])])
    expect_closed("north-2", "AUTH secret-token-of-north", "ERR unauthorized")
    sign_in("east", "east")
    expect send_survey("east", 1, ["GROUND 19,9 25,15"]) == "ERR trespass 19,9 north"
    expect send("east", "GAPS 1") == """
      GAP 10,1 north
      GAP 10,2 north
      GAP 10,3 north
      OK 1 open area=5 lead=north parents=-
      """
  })
}

test "territory isn't surveyed ground, and a change to it isn't announced" {
  (ground, territory, ditch) = ("GROUND 0,0 9,9", "TERRITORY 5,0 19,9", "PATCH ditch 30 9,5")
  with_server(() => {
    sign_in("west", "west")
    expect send_survey("west", 1, [territory, ditch]) == "ERR no-ground"
    expect send_survey("west", 1, [ground, territory, "{ditch} 10,5"]) == "ERR outside 10,5"
    revisions: List<List<Text>> = [[ground, ditch], [ground, ditch, territory], [ground, ditch]]
    for at, lines in revisions {
      expect send_survey("west", at + 1, lines) == "OK {at + 1}"
      expect send("west", "CHANGES 0") == "CHANGE 1 1 open area=30 lead=west parents=-\nOK 1"
    }
  })
}

test "a survey's ground is 50,000 rows at most" {
  with_server(() => {
    sign_in("west", "west")
    expect_closed("west", survey_text(1, ["GROUND 0,1 9,50000", "GROUND 0,0 0,0"]), "ERR too-large")
  })
}

test "a survey's territory is 50,000 rows at most, counted apart from its ground" {
  lines: List<Text> = ["GROUND 0,1 9,50000", "TERRITORY 0,1 9,50000"]
  with_server(() => {
    sign_in("west", "west")
    expect send_survey("west", 1, lines) == "OK 1"
    expect_closed("west", survey_text(2, lines + ["TERRITORY 0,0 0,0"]), "ERR too-large")
  })
}

test "a survey has 10,000 patches at most" {
  // The largest is read to its end. Its revision is out of turn, to spare stitching it here.
  patches = List.filled_by(10_000, at => "PATCH p{at} 1")
  with_server(() => {
    for connection in ["west", "later"] { sign_in(connection, "west") }
    expect send_survey("west", 2, patches) == "ERR stale 0"
    expect_closed("west", survey_text(1, patches + ["PATCH more 1"]), "ERR too-large")
    expect send("later", "REVISION\nCHANGES 0") == "OK 0\nOK 0"
  })
}

test "a survey lists 50,000 cells at most, in one patch or in several" {
  ditch = "ditch 1{" 9,5".repeat(50_000)}"
  one_more = each(" 9,6", "\nPATCH verge 1 9,6")
  with_server(() => {
    for connection in ["west", "later"] { sign_in(connection, "west") }
    file_patches("west", 1, [ditch])
    expect_closed("west", usual_survey("west", 2, [ditch + one_more]), "ERR too-large")
    expect send("later", "REVISION") == "OK 1"
  })
}
