// What a client does in a scene, which runs the real main on a simulated network, disk and clock.
// Each connection has a name, and stays open.
import server/scenarios { write_bytes }

// Sends a request, and returns what arrives.
pub fn send(connection: Str, request: Str) -> Text { exchange(connection, "{request}\n", 10s) }

pub fn receive(connection: Str) -> Text { exchange(connection, "", 1s) }

// No test depends on a feed line's time, so this leaves it out.
fn exchange(connection: Str, text: Str, patience: Duration) -> Text {
  write_bytes(connection, text, patience)
    .bytes()
    .utf8_lossy()
    .lines()
    .map(line => {
      if line.words().first() is not some("NOTICE" | "AMEND" | "RETRACT") { return Text(line) }
      line.words().filter(word => not word.ends_with("Z")).join(" ")
    })
    .join("\n")
}

// The feed's new lines, without their numbers.
pub fn heard(connection: Str = "gran") -> List<Text> {
  receive(connection).lines().map(line => {
    words = line.words().list()
    "{words[0]} {words[if words[0] == "RETRACT" { 3 } else { 2 }..].join(" ")}"
  })
}

pub fn ok(connection: Str, request: Str) { expect send(connection, request) == "OK" }

pub fn refused(connection: Str, request: Str, reason: Str) {
  expect (request, send(connection, request)) == (request, "ERR {reason}")
}

// The request is accepted, and Gran is sent just these lines.
pub fn sends(connection: Str, request: Str, lines: [Text]) {
  ok(connection, request)
  expect (request, heard()) == (request, copy lines)
}

pub fn log_in(connection: Str, token: Str) { expect send(connection, "LOGIN {token}") == "OK" }

// Makes an account, signs it in on a connection of the same name, and returns its token.
pub fn join(user: Str) -> Text {
  token: Text = send("league", "ACCOUNT {user}").trim_prefix("OK ")
  log_in(user, token)
  token
}
