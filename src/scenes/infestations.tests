// An infestation's status, parts, identity and ancestry, and the changes that announce them.
import tasks
import server/scenarios
import ../main { with_server }
import ../survey_texts { usual_survey }
import ./steps { file_patches, send, send_survey, sign_in }

with scenarios

// 1 and 2 merge into 3, which splits into 4 and 5.
fn merge_and_split() {
  for district in ["west", "east"] { sign_in(district, district) }
  file_patches("west", 1, ["ditch 30 9,2", "verge 20 9,7"])
  file_patches("east", 1, ["bank 45 10,2 10,7"])
  expect send("west", "FIND west verge") == "OK 3 contained area=95 lead=west parents=1,2"
  file_patches("east", 2, ["low-bank 5 10,2", "high-bank 25 10,7"])
}

test "an infestation is open until the other side is surveyed, and again if that's withdrawn" {
  with_server(() => {
    for district in ["west", "east"] { sign_in(district, district) }
    file_patches("west", 1, ["ditch 30 9,5"])
    expect send("east", "FIND west ditch") == "OK 1 open area=30 lead=west parents=-"
    file_patches("east", 1, ["bank 45 10,6"])
    expect send("west", "FIND east bank") == "OK 1 contained area=75 lead=east parents=-"
    expect send_survey("east", 2, []) == "OK 2"
    expect send("west", "SHOW 1") == "OK 1 open area=30 lead=west parents=-"
    for query in ["FIND east bank", "SHOW 0", "SHOW 2"] {
      expect send("west", query) == "ERR unknown"
    }
  })
}

test "surveys that arrive together are stitched, and of two rivals only one is taken" {
  with_server(() => {
    for district in ["west", "east"] { sign_in(district, district) }
    sign_in("rival", "west")
    (west, rival, east) = simulate(
      only: [],
      () => tasks.all(
        () => send("west", usual_survey("west", 1, ["ditch 30 9,5"])),
        () => send("rival", usual_survey("west", 1, ["ditch 50 9,5"])),
        () => send("east", usual_survey("east", 1, ["bank 45 10,5"])),
      ),
    )

    expect east == "OK 1" and [west, rival].sorted() == ["ERR stale 1", "OK 1"]
    expected = if west == "OK 1" { "area=75 lead=east" } else { "area=95 lead=west" }
    expect send("east", "CHANGES 0") == "CHANGE 2 1 contained {expected} parents=-\nOK 2"
  })
}

test "an infestation lists its parts, and a change to them is announced" {
  with_server(() => {
    merge_and_split()
    four = "4 contained area=35 lead=west parents=3"
    expect send("west", "PARTS 4") == "PART east low-bank 5\nPART west ditch 30\nOK {four}"
    expect send("west", "PARTS 3") == "OK 3 ended parents=1,2 children=4,5"
    expect send("west", "PARTS 6") == "ERR unknown"

    file_patches("west", 2, ["drain 30 9,2", "verge 20 9,7"])
    expect send("west", "CHANGES 8") == "CHANGE 9 {four}\nOK 9"
  })
}

test "a new revision that lists a patch's cells in another order is announced" {
  with_server(() => {
    sign_in("west", "west")
    file_patches("west", 1, ["ditch 30 9,2 9,3"])
    file_patches("west", 2, ["ditch 30 9,3 9,2"])
    expect send("west", "CHANGES 1") == "CHANGE 2 1 open area=30 lead=west parents=-\nOK 2"
  })
}

test "a merge or a split ends an identity, and so does clearing" {
  with_server(() => {
    merge_and_split()
    expect send("west", "SHOW 3") == "OK 3 ended parents=1,2 children=4,5"
    expect send("west", "FIND west ditch") == "OK 4 contained area=35 lead=west parents=3"
    expect send("west", "FIND west verge") == "OK 5 contained area=45 lead=east parents=3"

    file_patches("west", 2, ["ditch 30 9,2"])
    expect send("west", "SHOW 5") == "OK 5 contained area=25 lead=east parents=3"
    file_patches("east", 3, [])
    expect send("west", "SHOW 5") == "OK 5 ended parents=3 children=-"
  })
}

test "an ancestor is listed once, however many ways lead to it" {
  with_server(() => {
    merge_and_split()
    file_patches("east", 3, ["bank 45 10,2 10,7"])
    expect send("west", "ANCESTRY 6") == """
      INFESTATION 6 contained area=95 lead=west parents=4,5
      INFESTATION 5 ended parents=3 children=6
      INFESTATION 4 ended parents=3 children=6
      INFESTATION 3 ended parents=1,2 children=4,5
      INFESTATION 2 ended parents=- children=3
      INFESTATION 1 ended parents=- children=3
      OK
      """

    expect send("west", "ANCESTRY 2") == "INFESTATION 2 ended parents=- children=3\nOK"
    expect send("west", "ANCESTRY 7") == "ERR unknown"
  })
}

test "the changes bring a caller up to date, with parents before their children" {
  with_server(() => {
    merge_and_split()
    expect send("west", "CHANGES 0") == """
      CHANGE 3 1 ended parents=- children=3
      CHANGE 4 2 ended parents=- children=3
      CHANGE 6 3 ended parents=1,2 children=4,5
      CHANGE 7 4 contained area=35 lead=west parents=3
      CHANGE 8 5 contained area=45 lead=east parents=3
      OK 8
      """

    file_patches("west", 2, ["verge 20 9,7", "ditch 30 9,2"])
    expect send("west", "CHANGES 8") == "OK 8"
    expect send("west", "CHANGES 9") == "ERR unknown"
  })
}

test "a caller who is behind isn't told that an open infestation was contained" {
  with_server(() => {
    for district in ["west", "east"] { sign_in(district, district) }
    file_patches("east", 1, [])
    file_patches("west", 1, ["ditch 30 9,5"])
    expect send("west", "CHANGES 0") == "CHANGE 1 1 contained area=30 lead=west parents=-\nOK 1"
    expect send_survey("east", 2, []) == "OK 2"
    for after in 0..=1 {
      expect send("west", "CHANGES {after}") == "CHANGE 2 1 open area=30 lead=west parents=-\nOK 2"
    }
  })
}

test "a patch keeps its identity when another is cleared, unless it takes that one's name" {
  (name, changes, found) = each(
    ("2", "CHANGE 3 1 ended parents=- children=-\nOK 3", "2 open area=20 lead=west parents=-"),
    (
      "1",
      """
        CHANGE 3 1 ended parents=- children=3
        CHANGE 4 2 ended parents=- children=3
        CHANGE 5 3 open area=20 lead=west parents=1,2
        OK 5
        """,
      "3 open area=20 lead=west parents=1,2",
    ),
  )
  with_server(() => {
    sign_in("west", "west")
    ground = "GROUND 0,0 9,999"
    expect send_survey("west", 1, [ground, "PATCH 1 30 9,2", "PATCH 2 20 9,900"]) == "OK 1"
    expect send_survey("west", 2, [ground, "PATCH {name} 20 9,900"]) == "OK 2"
    expect send("west", "CHANGES 2") == changes
    expect send("west", "FIND west {name}") == "OK {found}"
  })
}

test "if two patches swap names, both identities end, and each new one descends from both" {
  with_server(() => {
    sign_in("west", "west")
    file_patches("west", 1, ["ditch 30 9,2", "verge 20 9,7"])
    file_patches("west", 2, ["verge 30 9,2", "ditch 20 9,7"])
    expect send("west", "CHANGES 2") == """
      CHANGE 3 1 ended parents=- children=3,4
      CHANGE 4 2 ended parents=- children=3,4
      CHANGE 5 3 open area=20 lead=west parents=1,2
      CHANGE 6 4 open area=30 lead=west parents=1,2
      OK 6
      """
  })
}

test "renaming a patch that lists no cells reads as clearing, and so does handing one over" {
  with_server(() => {
    for district in ["west", "east"] { sign_in(district, district) }
    file_patches("west", 1, ["ditch 30 9,2", "pond 5"])
    file_patches("west", 2, ["ditch 30 9,2", "pool 5"])
    expect send("west", "SHOW 2") == "OK 2 ended parents=- children=-"
    expect send("west", "FIND west pool") == "OK 3 contained area=5 lead=west parents=-"

    expect send_survey("west", 3, []) == "OK 3"
    expect send_survey("east", 1, ["GROUND 0,0 9,9", "PATCH ditch 30 9,2"]) == "OK 1"
    expect send("east", "SHOW 1") == "OK 1 ended parents=- children=-"
    expect send("east", "FIND east ditch") == "OK 4 open area=30 lead=east parents=-"
  })
}

test "a patch that's reported again after it was cleared doesn't descend from the earlier one" {
  with_server(() => {
    sign_in("west", "west")
    file_patches("west", 1, ["ditch 30 9,2"])
    file_patches("west", 2, [])
    file_patches("west", 3, ["ditch 30 9,2"])
    expect send("west", "CHANGES 0 MINE") == """
      CHANGE 2 1 ended parents=- children=-
      CHANGE 3 2 open area=30 lead=west parents=-
      OK 3
      """
  })
}
