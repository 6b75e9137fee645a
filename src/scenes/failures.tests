// Dropped connections, disk faults, crashes, damaged history and restores.
import sim
import tasks
import server/scenarios { checkpoint, power_loss, send_sigterm, set_disk_fault, start, write_bytes }
import ../main { with_server }
import ../survey_texts { usual_survey }
import ./steps {
  file_patches, history_files, restart_with_history, saved_files, send, send_survey, sign_in,
}

with scenarios

fn restore(backup: Map<Text, List<u8>>) {
  for path, _ in saved_files() { scenarios.remove_file(path) }
  for path, contents in backup { scenarios.write_file(path, contents) }
}

// Flips a bit that's this far through the history's file.
fn damage_history(percent: Int) {
  [path] = history_files() else panic("the history should be in one file")
  var contents = scenarios.read_file_bytes(path) else panic("it was just listed")
  contents[contents.size * percent / 100] ^= 1
  scenarios.write_file(path, contents)
}

test "a survey that's cut off changes nothing" {
  with_server(() => {
    for connection in ["west", "dropped"] { sign_in(connection, "west") }
    file_patches("west", 1, ["ditch 30 9,5"])
    expect send("dropped", "SURVEY 2\nGROUND 0,0 9,9") == ""
    scenarios.close("dropped")
    expect send("west", "REVISION\nSHOW 1") == "OK 1\nOK 1 open area=30 lead=west parents=-"
  })
}

test "a full disk turns surveys away until there's room, and queries go on" {
  with_server(() => {
    sign_in("west", "west")
    set_disk_fault(:full)
    expect send("west", usual_survey("west", 1, ["ditch 30 9,5"])) == "ERR try-later"
    expect send("west", "CHANGES 0") == "OK 0"
    set_disk_fault(:ok)
    file_patches("west", 1, ["ditch 30 9,5"])
  })
}

test "a survey whose sync fails is unconfirmed, and isn't confirmed until it's saved" {
  with_server(() => {
    sign_in("west", "west")
    survey = usual_survey("west", 1, ["ditch 30 9,5"])
    set_disk_fault(:error)
    expect send("west", survey) == "ERR unconfirmed"
    expect send("west", survey) == "ERR try-later"

    set_disk_fault(:ok)
    scenarios.wait(20s)
    expect send("west", survey) == "OK 1"
  })
}

test "a repeat isn't confirmed while the first copy is still on its way to the disk" {
  with_server(() => {
    for connection in ["first", "repeat", "reader"] { sign_in(connection, "west") }
    set_disk_fault(:slow(30s))
    survey = usual_survey("west", 1, ["ditch 30 9,5"])
    for connection in ["first", "repeat"] { expect send(connection, survey) == "" }
    expect send("reader", "REVISION") == "OK 0"

    set_disk_fault(:ok)
    for connection in ["first", "repeat"] {
      expect write_bytes(connection, "", 50s).bytes().utf8_lossy() == "OK 1\n"
    }
  })
}

test "whatever fails, a merge is saved whole or not at all, and a confirmed one lasts" {
  apart = """
    CHANGE 1 1 open area=30 lead=west parents=-
    CHANGE 2 2 open area=20 lead=west parents=-
    OK 2
    """
  merged = """
    CHANGE 3 1 ended parents=- children=3
    CHANGE 4 2 ended parents=- children=3
    CHANGE 5 3 contained area=95 lead=west parents=1,2
    OK 5
    """

  with_server(() => {
    for district in ["west", "east"] { sign_in(district, district) }
    file_patches("west", 1, ["ditch 30 9,2", "verge 20 9,7"])
    bridge = usual_survey("east", 1, ["bank 45 10,2 10,7"])
    reply = simulate(() => send("east", bridge))

    sign_in("retry", "east")
    seen = send("retry", "CHANGES 0")
    expect seen == merged or (seen == apart and reply != "OK 1")
    expect send("retry", bridge) == "OK 1"

    power_loss()
    start([])
    sign_in("later", "west")
    expect send("later", "CHANGES 0") == merged
  })
}

test "a list of changes that reaches damaged history says so, and the connection stays open" {
  sim.allow_panics(3)  // The store stops a read that meets damage with a panic.
  with_server(() => {
    restart_with_history(2_000)
    scenarios.wait(70s)
    sign_in("before", "west")
    sound = send("before", "CHANGES 0")

    send_sigterm()
    damage_history(50)
    start([])
    sign_in("west", "west")
    reply = send("west", "CHANGES 0")
    expect reply.lines().last() == "ERR damaged"
    expect sound.starts_with(reply.trim_suffix("ERR damaged"))
    expect send("west", "REVISION") == "OK 3"
  })
}

test "wherever the damage is, a request gets its sound reply, or the start of it and ERR damaged" {
  set_time_limit(120s)
  sim.allow_panics(200)
  queries = ["CHANGES 0", "CHANGES 0 MINE", "ANCESTRY 2002", "SHOW 2001", "PARTS 2001", "GAPS 2001"]
  with_server(() => {
    restart_with_history(2_000)
    scenarios.wait(70s)
    sign_in("before", "west")
    sound = queries.map(query => send("before", query))
    send_sigterm()
    backup = saved_files()

    var stopped = Set<Text>()
    for percent in 0..100 by 3 {
      restore(backup)
      damage_history(percent)
      since = checkpoint()
      start([])
      if since.exit_codes() == [4] { continue }  // It found the damage as it started.

      (west, repeat) = ("west-{percent}", "repeat-{percent}")
      for connection in [west, repeat] { sign_in(connection, "west") }
      for at, query in queries {
        reply = send(west, query)
        if reply == sound[at] { continue }
        expect reply.lines().last() == "ERR damaged"
        expect sound[at].starts_with(reply.trim_suffix("ERR damaged"))
        stopped.add(query)
      }

      replies = tasks.map([west, repeat], connection => send_survey(connection, 4, []))
      if replies == ["ERR damaged", "ERR damaged"] {
        expect send(west, "REVISION\nFIND west p0")
          == "OK 3\nOK 2002 open area=1 lead=west parents=2001"
        stopped.add("SURVEY")
      } else {
        expect replies == ["OK 4", "OK 4"] and send(west, "REVISION") == "OK 4"
      }

      scenarios.kill()
    }

    expect stopped.has("SURVEY") and queries.all(query => stopped.has(query))
  })
}

test "districts that follow README.md's rule after a restore have the map as it is" {
  with_server(() => {
    sign_in("west", "west")
    file_patches("west", 1, ["ditch 30 9,2"])
    send_sigterm()
    backup = saved_files()

    start([])
    sign_in("east", "east")
    file_patches("east", 1, [])
    contained = "1 contained area=30 lead=west parents=-"
    expect send("east", "CHANGES 0") == "CHANGE 2 {contained}\nOK 2"

    send_sigterm()
    restore(backup)
    start([])
    for district in ["west", "east", "north"] { sign_in("{district}-2", district) }
    expect send_survey("north-2", 1, ["GROUND 0,100 9,109", "PATCH pond 5"]) == "OK 1"

    expect send("west-2", "CHANGES 0") == """
      CHANGE 1 1 open area=30 lead=west parents=-
      CHANGE 2 2 contained area=5 lead=north parents=-
      OK 2
      """
    expect send("west-2", "REVISION") == "OK 1"
    expect send("west-2", usual_survey("west", 2, ["ditch 30 9,2"])) == "OK 2"
    expect send("east-2", "REVISION") == "OK 0"
    expect send("east-2", usual_survey("east", 1, [])) == "OK 1"
    expect send("west-2", "CHANGES 2") == "CHANGE 3 {contained}\nOK 3"
  })
}
