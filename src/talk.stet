// Handles one connection. A survey gets its reply only once it's on disk, and a query sees only
// what's on disk.
import net
import server/auth_throttle
import server/config
import server/listener
import ./places { Places }
import ./protocol
import ./rejection { Rejection }
import ./replying
import ./saving
import ./surveys { Name }

const max_request_size = 1_024
const max_survey_line_size = 2 << 20  // One patch may have all of a survey's cells.

pub fn handle_connection(edit connection: listener.Connection, tokens: config.Tokens) {
  // A connection only files surveys for the district that signed in on it.
  claim before saving.save(survey) {
    last sign_in returned signed_in and survey.district == signed_in
  }

  {
    district = sign_in(edit connection, tokens)
    _place = Places.enter(district) else fail Rejection.try_later
    connection.evict_when_full = :never  // even if it sends a survey very slowly
    connection.send("OK {district}\n")
    answer_requests(edit connection, district)
  } catch Rejection(reason) {
    // This ends the connection. After a line that can't be understood, the ones that follow mustn't
    // be run. They may be the rest of a survey, or of some other protocol.
    connection.send(reason.reply())
  }
}

fn sign_in(edit connection: listener.Connection, tokens: config.Tokens) -> Name {
  connection.mark_idle()
  token = protocol.parse_auth(connection.read_line(max_request_size))
  match auth_throttle.verify_token_text(connection.socket, token, tokens) {
    :valid(name) => Name.of(name) else panic("main checks the districts' names")
    :invalid => fail Rejection.unauthorized
    :try_later => fail Rejection.try_later
  }
}

fn answer_requests(edit connection: listener.Connection, district: Name) {
  loop {
    connection.mark_idle()  // A shutdown doesn't wait for a connection that is between requests.
    match protocol.parse_request(connection.read_line(max_request_size)) {
      :query(query) => replying.send_reply(edit connection, district, query)
      :begin_survey(revision) => {
        survey = protocol.parse_survey(district, revision, () => {
          connection.read_line(max_survey_line_size)
        })

        connection.flush()  // Earlier replies needn't wait for the disk.
        connection.send(saving.save(survey))
      }
    }
  }
}

// The listener calls this whenever a connection ends, unless handle_connection returned normally.
pub fn send_goodbye(socket: net.Conn, reason: listener.EndReason) {
  match reason {
    :full => _ = Net.write(socket, Rejection.try_later.reply())
    :too_long => _ = Net.write(socket, Rejection.too_large.reply())
    :draining | :idle | :stopped(_) | :closed | :aborted => {}
  }
}
