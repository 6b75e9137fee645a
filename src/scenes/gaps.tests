// GAPS and DUTIES.
import server/scenarios { start }
import ../main { with_server }
import ./steps { send, send_survey, sign_in }

with scenarios

test "three districts follow their gaps and duties, as land is surveyed and changes hands" {
  with_server(() => {
    for district in ["west", "east", "north"] { sign_in(district, district) }
    west: List<Text> = ["TERRITORY 0,0 9,19", "GROUND 0,0 9,9", "PATCH ditch 30 9,2"]
    (verge, two) = ("PATCH verge 50 9,9", "2 open area=50 lead=west parents=-")
    expect send_survey("west", 1, west + [verge]) == "OK 1"
    expect send("west", "GAPS 3") == "ERR unknown"
    expect send("west", "GAPS 2") == """
      GAP 10,8 ?
      GAP 10,9 ?
      GAP 8,10 west
      GAP 9,10 west
      GAP 10,10 ?
      OK {two}
      """

    // East has duties before it has surveyed anything.
    territory = "TERRITORY 10,0 19,9"
    expect send_survey("east", 1, [territory]) == "OK 1"
    expect send("east", "CHANGES 2") == "OK 2"
    expect send("east", "DUTIES") == """
      DUTY yours=2 gaps=5 {two}
      DUTY yours=3 gaps=3 1 open area=30 lead=west parents=-
      OK
      """

    // Nobody else can take its land.
    expect send_survey("west", 2, west + [verge, "GROUND 10,9 10,9"]) == "ERR trespass 10,9 east"
    expect send("west", "REVISION") == "OK 1"
    expect send_survey("north", 1, ["TERRITORY 19,9 25,15"]) == "ERR trespass 19,9 east"
    expect send_survey("north", 1, ["TERRITORY 30,0 35,5", "TERRITORY 35,5 40,9"])
      == "ERR overlap 35,5"

    // East surveys all of its territory.
    ground = "GROUND 10,0 19,9"
    expect send_survey("east", 2, [territory, ground]) == "OK 2"
    expect send("east", "GAPS 1") == "OK 1 contained area=30 lead=west parents=-"
    expect send("east", "DUTIES") == "OK"
    expect send("west", "DUTIES") == "DUTY yours=2 gaps=3 {two}\nOK"
    expect send_survey("east", 2, [ground, territory]) == "OK 2"
    expect send_survey("east", 2, [ground]) == "ERR stale 2"

    // Then it surveys just a strip.
    (strip, bank) = ("GROUND 10,0 19,2", "PATCH bank 20 10,2")
    expect send_survey("east", 3, [territory, strip, "PATCH bank 20 10,7"]) == "ERR outside 10,7"
    expect send_survey("east", 3, [territory, strip, bank]) == "OK 3"
    scenarios.kill()
    start([])
    for district in ["west", "east", "north"] { sign_in("{district}-2", district) }
    one = "1 open area=50 lead=west parents=-"
    duties = "DUTY yours=2 gaps=2 {one}\nDUTY yours=2 gaps=5 {two}\nOK"
    expect send("east-2", "GAPS 1") == "GAP 10,3 east\nGAP 11,3 east\nOK {one}"
    expect send("east-2", "DUTIES") == duties

    // It gives up its territory, and north takes what east hasn't surveyed.
    expect send_survey("east-2", 4, [strip, bank]) == "OK 4"
    expect send("east-2", "GAPS 1") == "GAP 10,3 ?\nGAP 11,3 ?\nOK {one}"
    expect send("east-2", "DUTIES") == "OK"
    expect send_survey("north-2", 1, ["TERRITORY 19,2 25,9"]) == "ERR trespass 19,2 east"
    expect send_survey("north-2", 1, ["TERRITORY 10,3 19,9"]) == "OK 1"
    expect send("north-2", "DUTIES") == duties

    // West clears the verge.
    expect send_survey("west-2", 2, west) == "OK 2"
    expect send("west-2", "GAPS 2") == "OK 2 ended parents=- children=-"
    expect send("west-2", "DUTIES") == "OK"
  })
}

test "the grid's outer edge doesn't leave an infestation open" {
  ground = "GROUND 999999999,999999999 1000000000,1000000000"
  with_server(() => {
    sign_in("west", "west")
    expect send_survey("west", 1, [ground, "PATCH corner 4 1000000000,1000000000"]) == "OK 1"
    expect send("west", "GAPS 1") == "OK 1 contained area=4 lead=west parents=-"
  })
}
