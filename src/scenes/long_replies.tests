// A long reply is whole and shows one version of the map, whatever happens while it's being read.
import server/scenarios { set_disk_fault, write_bytes }
import ../main { with_server }
import ./steps { file_patches, history_files, restart_with_history, send, send_survey, sign_in }

with scenarios

// The reader doesn't read yet, so the server has to wait after the reply's first 64 KB. Meanwhile
// west's second revision clears all its patches. Returns the whole reply.
fn read_while_west_clears(reader: Str, request: Str) -> Text {
  head = write_bytes(reader, "{request}\n", 0s)
  expect not head.bytes().contains("OK")
  scenarios.wait(1s)
  file_patches("west", 2, [])
  (head.bytes() + write_bytes(reader, "", 10s).bytes()).utf8_lossy()
}

// Sends a request, and reads none of its reply yet.
fn begin_request(connection: Str, request: Str) {
  expect write_bytes(connection, "{request}\n", 0s).bytes() == []
}

fn read_reply(connection: Str) -> Text {
  write_bytes(connection, "", 10s).bytes().utf8_lossy().trim_end()
}

// Asks each kind of query that has a long reply, and calls `meanwhile` while they wait to be read
// and the store rewrites its files. Returns each reply, with the one that a fast reader got just
// before.
fn read_slowly(has_run_for: Duration, meanwhile: fn()) -> List<(Text, Text)> {
  restart_with_history(2_000)
  chain = List.filled_by(1_000, at => {
    "PATCH {at.zero_pad(64)} 1 20,{3 * at} 20,{3 * at + 1} 20,{3 * at + 2}"
  })

  sign_in("east", "east")
  expect send_survey("east", 1, ["GROUND 20,0 20,2999"] + chain) == "OK 1"
  scenarios.wait(has_run_for)

  sign_in("middle", "middle")
  expect send_survey("middle", 1, []) == "OK 1"
  requests = ["CHANGES 0", "CHANGES 0 MINE", "ANCESTRY 2002", "PARTS 4002", "GAPS 4002", "DUTIES"]
  for request in requests { sign_in(request, "west") }
  fast = requests.map(request => send(request, request))
  expect fast.all(reply => reply.size > 70_000 and not reply.contains("ERR"))

  files = history_files()
  for request in requests { begin_request(request, request) }
  meanwhile()
  scenarios.wait(55s)
  expect not history_files().any(path => files.has(path))
  List.filled_by(fast.size, at => (read_reply(requests[at]), copy fast[at]))
}

type IdleEvent = nothing | repeated_survey | refused_survey | unsaved_survey

test "a long reply shows one version of the map, though a survey is saved partway through it" {
  with_server(() => {
    for district in ["west", "east"] { sign_in(district, district) }
    patches = List.filled_by(2_500, at => "PATCH {at.zero_pad(64)} 1 9,{at}")
    expect send_survey("west", 1, ["GROUND 0,0 9,2499"] + patches) == "OK 1"

    whole = read_while_west_clears("east", "PARTS 1")
    expect whole.count("PART ") == 2_500
    expect whole.ends_with("\nOK 1 open area=2500 lead=west parents=-\n")
  })
}

test "a long list of gaps shows one version of the map too" {
  with_server(() => {
    for district in ["west", "east"] { sign_in(district, district) }
    cells = List.filled_by(9_000, y => " 9,{y + 1}").join("")
    lines: List<Text> = ["TERRITORY 10,0 10,9001", "GROUND 0,0 9,9001", "PATCH ditch 1{cells}"]
    expect send_survey("west", 1, lines) == "OK 1"

    gaps = List.filled_by(9_002, y => "GAP 10,{y} west\n").join("")
    expect read_while_west_clears("east", "GAPS 1")
      == "{gaps}OK 1 open area=1 lead=west parents=-\n"
  })
}

test "a long list of duties shows one version of the map too" {
  with_server(() => {
    for district in ["west", "east"] { sign_in(district, district) }
    patches = List.filled_by(3_000, at => "PATCH p{at} 1 9,{2 * at + 1}")
    expect send_survey("east", 1, ["TERRITORY 10,0 10,6000"]) == "OK 1"
    expect send_survey("west", 1, ["GROUND 0,0 9,6000"] + patches) == "OK 1"

    duties =
      List.filled_by(3_000, at => "DUTY yours=3 gaps=3 {at + 1} open area=1 lead=west parents=-\n")
    expect read_while_west_clears("east", "DUTIES") == "{duties.join("")}OK\n"
  })
}

test "a long list of changes shows one version of the map too, though it's read from the disk" {
  (reader, request) = each(("east", "CHANGES 0"), ("west", "CHANGES 0 MINE"))
  with_server(() => {
    sign_in("west", "west")
    sign_in("reader", reader)
    patches = List.filled_by(3_000, at => "PATCH p{at} 1")
    expect send_survey("west", 1, ["GROUND 0,0 9,9"] + patches) == "OK 1"

    whole = read_while_west_clears("reader", request)
    expect whole.count("CHANGE ") == 3_000 and whole.count(" contained ") == 3_000
    expect whole.ends_with("\nOK 3000\n")
  })
}

test "a long list of changes is whole, though the store rewrites its files partway through it" {
  with_server(() => {
    restart_with_history(2_000)
    scenarios.wait(30s)
    sign_in("west", "west")
    begin_request("west", "CHANGES 0")
    scenarios.wait(50s)

    reply = read_reply("west")
    expect reply.lines().last() == "OK 6002"
    expect reply.count("CHANGE ") == 4_001
  })
}

test "every long reply is whole if no new revision is accepted while it's read" {
  set_time_limit(120s)
  (has_run_for, event) = (each(20s, 55s), each(IdleEvent.all))
  with_server(() => {
    replies = read_slowly(has_run_for, () => match event {
      :nothing => {}
      :repeated_survey => { expect send_survey("middle", 1, []) == "OK 1" }
      :refused_survey => {
        expect send_survey("middle", 2, ["GROUND 0,0 0,0"]) == "ERR overlap 0,0"
      }
      :unsaved_survey => {
        set_disk_fault(:full)
        expect send_survey("middle", 2, ["GROUND 30,0 30,0", "PATCH pond 5"]) == "ERR try-later"
        set_disk_fault(:ok)
      }
    })

    for (slow, fast) in replies { expect slow == fast }
  })
}

// A change of territory alone has no change number, but it does show in GAPS.
test "a long reply that outlasts its version of the map is cut short, and never goes on in another" {
  lines: List<Text> =
    each(["TERRITORY 21,0 21,2999"], ["GROUND 19,0 19,2999", "PATCH bank 5 19,2999"])
  with_server(() => {
    replies = read_slowly(30s, () => { expect send_survey("middle", 2, lines) == "OK 2" })
    for (slow, fast) in replies {
      expect slow == fast
        or (slow.strip_suffix("ERR try-later") is some(head) and fast.starts_with(head))
    }
  })
}
