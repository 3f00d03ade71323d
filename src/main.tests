// Connections, from LOGIN to BYE. These tests and those in scenes/ run the real main on a simulated
// network, disk and clock.
import tasks
import server/scenarios { checkpoint, close, send_sigterm, wait, write_bytes }
import ./scenes/clients { join, log_in, refused, send }

with scenarios

pub const league_token = "0123456789abcdef0123456789abcdef"

// Starts the server, with the connection "league" signed in.
pub fn with_server(scenario: fn()) {
  scenarios.run(
    main,
    settings: ["--listen", "127.0.0.1:8090", "LEAGUE_TOKENS=office:{league_token}"],
    () => {
      log_in("league", league_token)
      scenario()
    },
  )
}

test "a connection that doesn't begin with a good LOGIN is closed, and runs no command" {
  with_server(() => {
    (first_line, goodbye) = each(("PING", "BYE login_first\n"), ("LOGIN guess", "BYE bad_token\n"))
    reply = write_bytes("stranger", "{first_line}\nLOGIN {league_token}\nACCOUNT eve\n", 1s)
    expect reply.bytes() == goodbye
    expect reply.is_closed()
  })
}

test "a mistyped request is told why, and a line that's too long ends the connection" {
  with_server(() => {
    expect send("league", "HELLO") == "ERR unknown"
    expect send("league", "ACCOUNT") == "ERR args"
    expect send("league", "ACCOUNT Gran") == "ERR bad"
    expect send("league", "x".repeat(16_385)) == "BYE too_long"
  })
}

test "a line that isn't a request is unknown, and its sender stays signed in" {
  with_server(() => {
    _ = join("gran")
    for line in ["ping", "", "LOGIN x"] { refused("gran", line, "unknown") }
    for line in ["FOLLOW", "PING 1 2"] { refused("gran", line, "args") }
    expect send("gran", "FOLLOWS") == "OK 0"
  })
}

test "a shutdown doesn't wait for an idle client" {
  with_server(() => {
    since = checkpoint()
    send_sigterm()
    expect since.exit_codes() == [0]
    expect checkpoint().at - since.at < 1000
  })
}

// ## Sharing the connections

// Signs in on that many new connections at once, and returns those that were let in.
fn crowd_in(name: Str, token: Str, count: Int) -> List<Text> {
  replies = tasks.map_index(count, at => send("{name}{at}", "LOGIN {token}"))
  expect replies.all(reply => reply is "OK" | "BYE too_many")
  List.filled_by(count, at => at).filter(at => replies[at] == "OK").map(at => "{name}{at}")
}

test "a token holds 100 connections at most, and gets one back however it ends" {
  with_server(() => {
    token = join("eve")
    expect crowd_in("first", token, 105).size == 99
    _ = join("sam")

    if each(false, true) { expect send("eve", "LISTEN") == "OK 0" }
    if each(false, true) {
      close("eve")
      wait(1s)
    } else {
      expect send("eve", "x".repeat(16_385)) == "BYE too_long"
    }

    expect crowd_in("second", token, 3).size == 1
  })
}

test "a new token lets someone in, however many connections a thief holds with the old one" {
  with_server(() => {
    expect crowd_in("thief", join("gran"), 100).size == 99
    log_in("phone", send("league", "TOKEN gran").trim_prefix("OK "))
  })
}
