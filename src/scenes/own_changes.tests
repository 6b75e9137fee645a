// CHANGES with MINE.
import tasks
import server/scenarios { power_loss, start }
import ../drafts
import ../main { with_server }
import ./steps { expect_closed, file_patches, send, send_survey, sign_in }

with scenarios

test "three districts follow just their own infestations" {
  with_server(() => {
    for district in ["west", "east", "north"] { sign_in(district, district) }
    expect send("west", "CHANGES 0 MINE") == "OK 0"
    file_patches("west", 1, ["ditch 30 9,2", "verge 20 9,7"])
    expect send("east", "CHANGES 0 MINE") == "OK 2"
    expect send("west", "CHANGES 0 MINE") == """
      CHANGE 1 1 open area=30 lead=west parents=-
      CHANGE 2 2 open area=20 lead=west parents=-
      OK 2
      """

    // A duty isn't a part.
    east: List<Text> = ["TERRITORY 10,0 19,9", "PATCH bank 10 10,2", "PATCH pond 5"]
    expect send_survey("east", 1, east + ["GROUND 10,0 19,4"]) == "OK 1"
    expect send("east", "DUTIES") == "DUTY yours=3 gaps=3 2 open area=20 lead=west parents=-\nOK"
    third = "CHANGE 3 1 contained area=40 lead=west parents=-\n"
    fourth = "CHANGE 4 3 contained area=5 lead=east parents=-\n"
    expect send("east", "CHANGES 0 MINE") == "{third}{fourth}OK 4"
    expect send("west", "CHANGES 2 MINE") == "{third}OK 4"

    // It doesn't matter who leads.
    file_patches("west", 2, ["ditch 8 9,2", "verge 20 9,7"])
    fifth = "CHANGE 5 1 contained area=18 lead=east parents=-\n"
    for district in ["west", "east"] { expect send(district, "CHANGES 4 MINE") == "{fifth}OK 5" }
    expect send("north", "CHANGES 4 MINE") == "OK 5"

    // Nor whose survey made the change.
    expect send_survey("east", 2, east + ["GROUND 10,0 19,9"]) == "OK 2"
    sixth = "CHANGE 6 2 contained area=20 lead=west parents=-\n"
    expect send("west", "CHANGES 5 MINE") == "{sixth}OK 6"
    expect send("east", "CHANGES 5 MINE") == "OK 6"

    scenarios.kill()
    start([])
    for district in ["west", "east", "north"] { sign_in("{district}-2", district) }
    expect send("north-2", "CHANGES 0") == "{fourth}{fifth}{sixth}OK 6"
    expect send("west-2", "CHANGES 0 MINE") == "{fifth}{sixth}OK 6"
    expect send("east-2", "CHANGES 0 MINE") == "{fourth}{fifth}OK 6"

    expect send("west-2", "CHANGES 7 MINE") == "ERR unknown"
    expect send("west-2", "CHANGES 6 MINE") == "OK 6"
    for at, line in ["CHANGES MINE", "CHANGES 0 west", "CHANGES 0 MINE east"] {
      sign_in("{at}", "west")
      expect_closed("{at}", line, "ERR syntax")
    }
  })
}

test "a district hears that its infestation has ended, but not of relatives that were never its own" {
  with_server(() => {
    for district in drafts.districts { sign_in(district, district) }
    file_patches("west", 1, ["ditch 30 9,2", "verge 20 9,7"])
    file_patches("east", 1, ["bank 45 10,2 10,7", "pond 5"])
    file_patches("east", 2, [])
    expect send("east", "CHANGES 0 MINE") == """
      CHANGE 7 3 ended parents=1,2 children=5,6
      CHANGE 8 4 ended parents=- children=-
      OK 10
      """

    expect send("west", "CHANGES 0 MINE")
      == send("west", "CHANGES 0").replace("CHANGE 8 4 ended parents=- children=-\n", "")
    expect send("middle", "CHANGES 0 MINE") == "OK 10"
  })
}

test "a district that has left an infestation isn't left thinking that it's still contained" {
  with_server(() => {
    for district in ["west", "east"] { sign_in(district, district) }
    file_patches("west", 1, ["ditch 30 9,2"])
    file_patches("east", 1, ["bank 10 10,2"])
    file_patches("west", 2, [])
    expect send("west", "CHANGES 2 MINE")
      == "CHANGE 3 1 contained area=10 lead=east parents=-\nOK 3"

    file_patches("east", 2, ["bank 10 10,2 19,2"])
    power_loss()
    start([])
    sign_in("later", "west")
    for after in 0..=3 {
      expect send("later", "CHANGES {after} MINE")
        == "CHANGE 4 1 open area=10 lead=east parents=-\nOK 4"
    }
  })
}

test "a district that follows its changes while a survey is saved gets all of that survey's or none" {
  with_server(() => {
    for district in ["west", "east"] { sign_in(district, district) }
    file_patches("west", 1, ["ditch 30 9,2", "verge 20 9,7"])
    (_, seen) = simulate(
      only: [],
      () => tasks.all(
        () => file_patches("east", 1, ["bank 45 10,2 10,7", "pond 5"]),
        () => send("west", "CHANGES 2 MINE"),
      ),
    )

    merged = """
      CHANGE 3 1 ended parents=- children=3
      CHANGE 4 2 ended parents=- children=3
      CHANGE 5 3 contained area=95 lead=west parents=1,2
      OK 6
      """
    expect seen == merged or (seen == "OK 2" and send("west", "CHANGES 2 MINE") == merged)
  })
}
