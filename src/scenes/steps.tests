// The steps that scenes on several subjects share.
import server/scenarios { start, write_bytes }
import ../survey_texts { survey_text, usual_survey }

with scenarios

// Sends lines on the named connection, which stays open, and returns the reply.
pub fn send(connection: Str, lines: Str) -> Text {
  write_bytes(connection, "{lines}\n", 10s).bytes().utf8_lossy().trim_end()
}

pub fn sign_in(connection: Str, district: Str) {
  expect send(connection, "AUTH secret-token-of-{district}") == "OK {district}"
}

pub fn expect_closed(connection: Str, lines: Str, last_reply: Str) {
  reply = write_bytes(connection, "{lines}\n", 10s)
  expect reply.bytes().utf8_lossy() == "{last_reply}\n"
  expect reply.is_closed()
}

pub fn send_survey(connection: Str, revision: Int, lines: [Text]) -> Text {
  send(connection, survey_text(revision, lines))
}

pub fn file_patches(district: Str, revision: Int, patches: [Str]) {
  expect send(district, usual_survey(district, revision, patches)) == "OK {revision}"
}

// Leaves a server that has just started, and that will rewrite its history's files in a minute.
// West's `count` patches have merged into the identity `count + 1`, and split again.
pub fn restart_with_history(count: Size) {
  land: List<Text> = ["GROUND 0,0 9,{2 * count}", "TERRITORY 10,0 10,{2 * count}"]
  apart = List.filled_by(count, at => "PATCH p{at} 1 9,{2 * at + 1}")
  merged = "PATCH p0 1{List.filled_by(count, at => " 9,{2 * at + 1}").join("")}"
  sign_in("early", "west")
  expect send_survey("early", 1, land + apart) == "OK 1"
  expect send_survey("early", 2, land + [merged]) == "OK 2"
  scenarios.wait(70s)

  sign_in("late", "west")
  expect send_survey("late", 3, land + apart) == "OK 3"
  scenarios.kill()
  start([])
}

pub fn saved_files() -> Map<Text, List<u8>> {
  scenarios.main_host().edit_disk(disk => copy disk.files)
}

pub fn history_files() -> List<Text> {
  saved_files().keys().filter(path => path.ends_with(".table"))
}
