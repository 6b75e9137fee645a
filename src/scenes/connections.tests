// Signing in, and what closes a connection.
import random
import server/scenarios { write_bytes }
import ../main { with_server }
import ../survey_texts { survey_text }
import ./steps { expect_closed, send, sign_in }

with scenarios

fn end_somehow(connection: Str, edit rng: random.Rng) {
  match rng.below(4) {
    0 => expect_closed(connection, "HELLO", "ERR syntax")
    1 => expect_closed(connection, "x".repeat(2_000), "ERR too-large")
    2 => {
      _ = write_bytes(connection, "SURVEY 1\nGROU", 100ms)
      scenarios.close(connection)
    }
    else => scenarios.close(connection)
  }

  scenarios.wait(100ms)  // for the server to hear of it
}

test "nothing is read or changed without a district's token" {
  with_server(() => {
    expect_closed("a", "REVISION", "ERR unauthorized")
    expect_closed("b", survey_text(1, []), "ERR unauthorized")
    expect_closed("c", "AUTH secret-token-of-south\n{survey_text(1, [])}", "ERR unauthorized")
    sign_in("west", "west")
    expect send("west", "REVISION") == "OK 0"
  })
}

test "a bad line closes the connection, and the lines after it aren't run" {
  with_server(() => {
    for connection in ["a", "b", "c", "d"] { sign_in(connection, "west") }
    expect_closed("a", "HELLO\n{survey_text(1, [])}", "ERR syntax")
    expect_closed("b", survey_text(1, ["HELLO"]), "ERR syntax")
    expect_closed("c", "x".repeat(2_000), "ERR too-large")
    expect send("d", "REVISION") == "OK 0"
  })
}

test "a district gets in exactly when it has under eight connections, however others ended" (
  seed: u64,
) {
  with_server(() => {
    var rng = random.new(seed), open = Map<Text, List<Text>>()
    for step in 0..30 {
      district = if rng.below(4) == 0 { "east" } else { "west" }
      edit own = open.get_or_insert(district, [])
      if rng.below(5) == 0 and own.pop() is some(connection) {
        end_somehow(connection, edit rng)
      } else if own.size < 8 {
        sign_in("{step}", district)
        own.push("{step}")
      } else {
        expect_closed("{step}", "AUTH secret-token-of-{district}\nREVISION", "ERR try-later")
      }
    }
  })
}
