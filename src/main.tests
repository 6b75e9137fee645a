// A scene runs the real main on a simulated network, disk and clock. Those here start, stop and
// restart the server, and scenes/ has a file for each other subject.
import server/scenarios { checkpoint, power_loss, send_sigterm, start }
import ./drafts
import ./model
import ./scenes/steps { send, sign_in }

with scenarios

pub fn tokens_for(districts: [Str]) -> Text {
  "DISTRICT_TOKENS={districts.map(name => "{name}:secret-token-of-{name}").join(",")}"
}

pub fn with_server(scenario: fn()) {
  tokens = tokens_for(["west", "east", "middle", "north"])
  scenarios.run(main, settings: ["--listen", "127.0.0.1:8090", tokens], scenario)
}

test "a shutdown doesn't wait for an idle client" {
  with_server(() => {
    sign_in("west", "west")
    since = checkpoint()
    send_sigterm()
    expect since.exit_codes() == [0]
    expect checkpoint().at - since.at < 1000
  })
}

test "it doesn't start if a district's name couldn't be sent in a reply" {
  with_server(() => {
    send_sigterm()
    since = checkpoint()
    start(["DISTRICT_TOKENS=far west:secret-token-of-west"])
    expect since.exit_codes() == [2]
  })
}

test "the server agrees with the model, though the power fails between surveys" (seed: u64) {
  with_server(() => {
    var surveys = 0, restarts = 0
    for district in drafts.districts { sign_in("{district}-0", district) }
    _ = model.check_history(seed, (caller, request) => {
      reply = send("{caller}-{restarts}", request)
      if request.starts_with("SURVEY") { surveys += 1 }
      if surveys / 7 > restarts {
        power_loss()
        start([])
        restarts += 1
        for district in drafts.districts { sign_in("{district}-{restarts}", district) }
      }

      reply
    })
  })
}
