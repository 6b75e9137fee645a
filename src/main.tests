// A scene runs the real main on a simulated network, disk and clock. Those here start and stop the
// server, and scenes/ has a file for each other subject.
import sim
import tasks
import server/scenarios { checkpoint, power_loss, send_sigterm, set_disk_fault, start, write_bytes }
import ./drafts
import ./model
import ./survey_texts { usual_survey }
import ./scenes/steps {
  expect_closed, file_patches, history_files, restart_with_history, saved_files, send, send_survey,
  sign_in,
}

with scenarios

pub fn tokens_for(districts: [Str]) -> Text {
  "DISTRICT_TOKENS={districts.map(name => "{name}:secret-token-of-{name}").join(",")}"
}

pub fn with_server(scenario: fn()) {
  tokens = tokens_for(["west", "east", "middle", "north"])
  scenarios.run(main, settings: ["--listen", "127.0.0.1:8090", tokens], scenario)
}

test "a shutdown doesn't wait for an idle client" {
  with_server(() => {
    sign_in("west", "west")
    since = checkpoint()
    send_sigterm()
    expect since.exit_codes() == [0]
    expect checkpoint().at - since.at < 1000
  })
}

test "it doesn't start if a district's name couldn't be sent in a reply" {
  with_server(() => {
    send_sigterm()
    since = checkpoint()
    start(["DISTRICT_TOKENS=far west:secret-token-of-west"])
    expect since.exit_codes() == [2]
  })
}

test "a survey that's cut off changes nothing" {
  with_server(() => {
    for connection in ["west", "dropped"] { sign_in(connection, "west") }
    file_patches("west", 1, ["ditch 30 9,5"])
    expect send("dropped", "SURVEY 2\nGROUND 0,0 9,9") == ""
    scenarios.close("dropped")
    expect send("west", "REVISION\nSHOW 1") == "OK 1\nOK 1 open area=30 lead=west parents=-"
  })
}

test "a full disk turns surveys away until there's room, and queries go on" {
  with_server(() => {
    sign_in("west", "west")
    set_disk_fault(:full)
    expect send("west", usual_survey("west", 1, ["ditch 30 9,5"])) == "ERR try-later"
    expect send("west", "CHANGES 0") == "OK 0"
    set_disk_fault(:ok)
    file_patches("west", 1, ["ditch 30 9,5"])
  })
}

test "a survey whose sync fails is unconfirmed, and isn't confirmed until it's saved" {
  with_server(() => {
    sign_in("west", "west")
    survey = usual_survey("west", 1, ["ditch 30 9,5"])
    set_disk_fault(:error)
    expect send("west", survey) == "ERR unconfirmed"
    expect send("west", survey) == "ERR try-later"

    set_disk_fault(:ok)
    scenarios.wait(20s)
    expect send("west", survey) == "OK 1"
  })
}

test "a repeat isn't confirmed while the first copy is still on its way to the disk" {
  with_server(() => {
    for connection in ["first", "repeat", "reader"] { sign_in(connection, "west") }
    set_disk_fault(:slow(30s))
    survey = usual_survey("west", 1, ["ditch 30 9,5"])
    for connection in ["first", "repeat"] { expect send(connection, survey) == "" }
    expect send("reader", "REVISION") == "OK 0"

    set_disk_fault(:ok)
    for connection in ["first", "repeat"] {
      expect write_bytes(connection, "", 50s).bytes().utf8_lossy() == "OK 1\n"
    }
  })
}

test "whatever fails, a merge is saved whole or not at all, and a confirmed one lasts" {
  apart = """
    CHANGE 1 1 open area=30 lead=west parents=-
    CHANGE 2 2 open area=20 lead=west parents=-
    OK 2
    """
  merged = """
    CHANGE 3 1 ended parents=- children=3
    CHANGE 4 2 ended parents=- children=3
    CHANGE 5 3 contained area=95 lead=west parents=1,2
    OK 5
    """

  with_server(() => {
    for district in ["west", "east"] { sign_in(district, district) }
    file_patches("west", 1, ["ditch 30 9,2", "verge 20 9,7"])
    bridge = usual_survey("east", 1, ["bank 45 10,2 10,7"])
    reply = simulate(() => send("east", bridge))

    sign_in("retry", "east")
    seen = send("retry", "CHANGES 0")
    expect seen == merged or (seen == apart and reply != "OK 1")
    expect send("retry", bridge) == "OK 1"

    power_loss()
    start([])
    sign_in("later", "west")
    expect send("later", "CHANGES 0") == merged
  })
}

test "the server agrees with the model, though the power fails between surveys" (seed: u64) {
  with_server(() => {
    var surveys = 0, restarts = 0
    for district in drafts.districts { sign_in("{district}-0", district) }
    _ = model.check_history(seed, (caller, request) => {
      reply = send("{caller}-{restarts}", request)
      if request.starts_with("SURVEY") { surveys += 1 }
      if surveys / 7 > restarts {
        power_loss()
        start([])
        restarts += 1
        for district in drafts.districts { sign_in("{district}-{restarts}", district) }
      }

      reply
    })
  })
}

test "three districts follow their gaps and duties, as land is surveyed and changes hands" {
  with_server(() => {
    for district in ["west", "east", "north"] { sign_in(district, district) }
    west: List<Text> = ["TERRITORY 0,0 9,19", "GROUND 0,0 9,9", "PATCH ditch 30 9,2"]
    (verge, two) = ("PATCH verge 50 9,9", "2 open area=50 lead=west parents=-")
    expect send_survey("west", 1, west + [verge]) == "OK 1"
    expect send("west", "GAPS 3") == "ERR unknown"
    expect send("west", "GAPS 2") == """
      GAP 10,8 ?
      GAP 10,9 ?
      GAP 8,10 west
      GAP 9,10 west
      GAP 10,10 ?
      OK {two}
      """

    // East has duties before it has surveyed anything.
    territory = "TERRITORY 10,0 19,9"
    expect send_survey("east", 1, [territory]) == "OK 1"
    expect send("east", "CHANGES 2") == "OK 2"
    expect send("east", "DUTIES") == """
      DUTY yours=2 gaps=5 {two}
      DUTY yours=3 gaps=3 1 open area=30 lead=west parents=-
      OK
      """

    // Nobody else can take its land.
    expect send_survey("west", 2, west + [verge, "GROUND 10,9 10,9"]) == "ERR trespass 10,9 east"
    expect send("west", "REVISION") == "OK 1"
    expect send_survey("north", 1, ["TERRITORY 19,9 25,15"]) == "ERR trespass 19,9 east"
    expect send_survey("north", 1, ["TERRITORY 30,0 35,5", "TERRITORY 35,5 40,9"])
      == "ERR overlap 35,5"

    // East surveys all of its territory.
    ground = "GROUND 10,0 19,9"
    expect send_survey("east", 2, [territory, ground]) == "OK 2"
    expect send("east", "GAPS 1") == "OK 1 contained area=30 lead=west parents=-"
    expect send("east", "DUTIES") == "OK"
    expect send("west", "DUTIES") == "DUTY yours=2 gaps=3 {two}\nOK"
    expect send_survey("east", 2, [ground, territory]) == "OK 2"
    expect send_survey("east", 2, [ground]) == "ERR stale 2"

    // Then it surveys just a strip.
    (strip, bank) = ("GROUND 10,0 19,2", "PATCH bank 20 10,2")
    expect send_survey("east", 3, [territory, strip, "PATCH bank 20 10,7"]) == "ERR outside 10,7"
    expect send_survey("east", 3, [territory, strip, bank]) == "OK 3"
    scenarios.kill()
    start([])
    for district in ["west", "east", "north"] { sign_in("{district}-2", district) }
    one = "1 open area=50 lead=west parents=-"
    duties = "DUTY yours=2 gaps=2 {one}\nDUTY yours=2 gaps=5 {two}\nOK"
    expect send("east-2", "GAPS 1") == "GAP 10,3 east\nGAP 11,3 east\nOK {one}"
    expect send("east-2", "DUTIES") == duties

    // It gives up its territory, and north takes what east hasn't surveyed.
    expect send_survey("east-2", 4, [strip, bank]) == "OK 4"
    expect send("east-2", "GAPS 1") == "GAP 10,3 ?\nGAP 11,3 ?\nOK {one}"
    expect send("east-2", "DUTIES") == "OK"
    expect send_survey("north-2", 1, ["TERRITORY 19,2 25,9"]) == "ERR trespass 19,2 east"
    expect send_survey("north-2", 1, ["TERRITORY 10,3 19,9"]) == "OK 1"
    expect send("north-2", "DUTIES") == duties

    // West clears the verge.
    expect send_survey("west-2", 2, west) == "OK 2"
    expect send("west-2", "GAPS 2") == "OK 2 ended parents=- children=-"
    expect send("west-2", "DUTIES") == "OK"
  })
}

test "three districts follow just their own infestations" {
  with_server(() => {
    for district in ["west", "east", "north"] { sign_in(district, district) }
    expect send("west", "CHANGES 0 MINE") == "OK 0"
    file_patches("west", 1, ["ditch 30 9,2", "verge 20 9,7"])
    expect send("east", "CHANGES 0 MINE") == "OK 2"
    expect send("west", "CHANGES 0 MINE") == """
      CHANGE 1 1 open area=30 lead=west parents=-
      CHANGE 2 2 open area=20 lead=west parents=-
      OK 2
      """

    // A duty isn't a part.
    east: List<Text> = ["TERRITORY 10,0 19,9", "PATCH bank 10 10,2", "PATCH pond 5"]
    expect send_survey("east", 1, east + ["GROUND 10,0 19,4"]) == "OK 1"
    expect send("east", "DUTIES") == "DUTY yours=3 gaps=3 2 open area=20 lead=west parents=-\nOK"
    third = "CHANGE 3 1 contained area=40 lead=west parents=-\n"
    fourth = "CHANGE 4 3 contained area=5 lead=east parents=-\n"
    expect send("east", "CHANGES 0 MINE") == "{third}{fourth}OK 4"
    expect send("west", "CHANGES 2 MINE") == "{third}OK 4"

    // It doesn't matter who leads.
    file_patches("west", 2, ["ditch 8 9,2", "verge 20 9,7"])
    fifth = "CHANGE 5 1 contained area=18 lead=east parents=-\n"
    for district in ["west", "east"] { expect send(district, "CHANGES 4 MINE") == "{fifth}OK 5" }
    expect send("north", "CHANGES 4 MINE") == "OK 5"

    // Nor whose survey made the change.
    expect send_survey("east", 2, east + ["GROUND 10,0 19,9"]) == "OK 2"
    sixth = "CHANGE 6 2 contained area=20 lead=west parents=-\n"
    expect send("west", "CHANGES 5 MINE") == "{sixth}OK 6"
    expect send("east", "CHANGES 5 MINE") == "OK 6"

    scenarios.kill()
    start([])
    for district in ["west", "east", "north"] { sign_in("{district}-2", district) }
    expect send("north-2", "CHANGES 0") == "{fourth}{fifth}{sixth}OK 6"
    expect send("west-2", "CHANGES 0 MINE") == "{fifth}{sixth}OK 6"
    expect send("east-2", "CHANGES 0 MINE") == "{fourth}{fifth}OK 6"

    expect send("west-2", "CHANGES 7 MINE") == "ERR unknown"
    expect send("west-2", "CHANGES 6 MINE") == "OK 6"
    for at, line in ["CHANGES MINE", "CHANGES 0 west", "CHANGES 0 MINE east"] {
      sign_in("{at}", "west")
      expect_closed("{at}", line, "ERR syntax")
    }
  })
}

test "a district hears that its infestation has ended, but not of relatives that were never its own" {
  with_server(() => {
    for district in drafts.districts { sign_in(district, district) }
    file_patches("west", 1, ["ditch 30 9,2", "verge 20 9,7"])
    file_patches("east", 1, ["bank 45 10,2 10,7", "pond 5"])
    file_patches("east", 2, [])
    expect send("east", "CHANGES 0 MINE") == """
      CHANGE 7 3 ended parents=1,2 children=5,6
      CHANGE 8 4 ended parents=- children=-
      OK 10
      """

    expect send("west", "CHANGES 0 MINE")
      == send("west", "CHANGES 0").replace("CHANGE 8 4 ended parents=- children=-\n", "")
    expect send("middle", "CHANGES 0 MINE") == "OK 10"
  })
}

test "a district that has left an infestation isn't left thinking that it's still contained" {
  with_server(() => {
    for district in ["west", "east"] { sign_in(district, district) }
    file_patches("west", 1, ["ditch 30 9,2"])
    file_patches("east", 1, ["bank 10 10,2"])
    file_patches("west", 2, [])
    expect send("west", "CHANGES 2 MINE")
      == "CHANGE 3 1 contained area=10 lead=east parents=-\nOK 3"

    file_patches("east", 2, ["bank 10 10,2 19,2"])
    power_loss()
    start([])
    sign_in("later", "west")
    for after in 0..=3 {
      expect send("later", "CHANGES {after} MINE")
        == "CHANGE 4 1 open area=10 lead=east parents=-\nOK 4"
    }
  })
}

test "a district that follows its changes while a survey is saved gets all of that survey's or none" {
  with_server(() => {
    for district in ["west", "east"] { sign_in(district, district) }
    file_patches("west", 1, ["ditch 30 9,2", "verge 20 9,7"])
    (_, seen) = simulate(
      only: [],
      () => tasks.all(
        () => file_patches("east", 1, ["bank 45 10,2 10,7", "pond 5"]),
        () => send("west", "CHANGES 2 MINE"),
      ),
    )

    merged = """
      CHANGE 3 1 ended parents=- children=3
      CHANGE 4 2 ended parents=- children=3
      CHANGE 5 3 contained area=95 lead=west parents=1,2
      OK 6
      """
    expect seen == merged or (seen == "OK 2" and send("west", "CHANGES 2 MINE") == merged)
  })
}

test "districts that follow README.md's rule after a restore have the map as it is" {
  with_server(() => {
    sign_in("west", "west")
    file_patches("west", 1, ["ditch 30 9,2"])
    send_sigterm()
    backup = saved_files()

    start([])
    sign_in("east", "east")
    file_patches("east", 1, [])
    contained = "1 contained area=30 lead=west parents=-"
    expect send("east", "CHANGES 0") == "CHANGE 2 {contained}\nOK 2"

    send_sigterm()
    restore(backup)
    start([])
    for district in ["west", "east", "north"] { sign_in("{district}-2", district) }
    expect send_survey("north-2", 1, ["GROUND 0,100 9,109", "PATCH pond 5"]) == "OK 1"

    expect send("west-2", "CHANGES 0") == """
      CHANGE 1 1 open area=30 lead=west parents=-
      CHANGE 2 2 contained area=5 lead=north parents=-
      OK 2
      """
    expect send("west-2", "REVISION") == "OK 1"
    expect send("west-2", usual_survey("west", 2, ["ditch 30 9,2"])) == "OK 2"
    expect send("east-2", "REVISION") == "OK 0"
    expect send("east-2", usual_survey("east", 1, [])) == "OK 1"
    expect send("west-2", "CHANGES 2") == "CHANGE 3 {contained}\nOK 3"
  })
}

fn restore(backup: Map<Text, List<u8>>) {
  for path, _ in saved_files() { scenarios.remove_file(path) }
  for path, contents in backup { scenarios.write_file(path, contents) }
}

// Flips a bit that's this far through the history's file.
fn damage_history(percent: Int) {
  [path] = history_files() else panic("the history should be in one file")
  var contents = scenarios.read_file_bytes(path) else panic("it was just listed")
  contents[contents.size * percent / 100] ^= 1
  scenarios.write_file(path, contents)
}

test "a list of changes that reaches damaged history says so, and the connection stays open" {
  sim.allow_panics(3)  // The store stops a read that meets damage with a panic.
  with_server(() => {
    restart_with_history(2_000)
    scenarios.wait(70s)
    sign_in("before", "west")
    sound = send("before", "CHANGES 0")

    send_sigterm()
    damage_history(50)
    start([])
    sign_in("west", "west")
    reply = send("west", "CHANGES 0")
    expect reply.lines().last() == "ERR damaged"
    expect sound.starts_with(reply.trim_suffix("ERR damaged"))
    expect send("west", "REVISION") == "OK 3"
  })
}

test "wherever the damage is, a request gets its sound reply, or the start of it and ERR damaged" {
  set_time_limit(120s)
  sim.allow_panics(200)
  queries = ["CHANGES 0", "CHANGES 0 MINE", "ANCESTRY 2002", "SHOW 2001", "PARTS 2001", "GAPS 2001"]
  with_server(() => {
    restart_with_history(2_000)
    scenarios.wait(70s)
    sign_in("before", "west")
    sound = queries.map(query => send("before", query))
    send_sigterm()
    backup = saved_files()

    var stopped = Set<Text>()
    for percent in 0..100 by 3 {
      restore(backup)
      damage_history(percent)
      since = checkpoint()
      start([])
      if since.exit_codes() == [4] { continue }  // It found the damage as it started.

      (west, repeat) = ("west-{percent}", "repeat-{percent}")
      for connection in [west, repeat] { sign_in(connection, "west") }
      for at, query in queries {
        reply = send(west, query)
        if reply == sound[at] { continue }
        expect reply.lines().last() == "ERR damaged"
        expect sound[at].starts_with(reply.trim_suffix("ERR damaged"))
        stopped.add(query)
      }

      replies = tasks.map([west, repeat], connection => send_survey(connection, 4, []))
      if replies == ["ERR damaged", "ERR damaged"] {
        expect send(west, "REVISION\nFIND west p0")
          == "OK 3\nOK 2002 open area=1 lead=west parents=2001"
        stopped.add("SURVEY")
      } else {
        expect replies == ["OK 4", "OK 4"] and send(west, "REVISION") == "OK 4"
      }

      scenarios.kill()
    }

    expect stopped.has("SURVEY") and queries.all(query => stopped.has(query))
  })
}

test "the grid's outer edge doesn't leave an infestation open" {
  ground = "GROUND 999999999,999999999 1000000000,1000000000"
  with_server(() => {
    sign_in("west", "west")
    expect send_survey("west", 1, [ground, "PATCH corner 4 1000000000,1000000000"]) == "OK 1"
    expect send("west", "GAPS 1") == "OK 1 contained area=4 lead=west parents=-"
  })
}
