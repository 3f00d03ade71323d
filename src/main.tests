// These tests run the real main on a simulated network, disk and clock.
import server/scenarios { checkpoint, power_loss, send_sigterm, start, write_bytes }

with scenarios

const league_token = "0123456789abcdef0123456789abcdef"

// Starts the server, with the connection "league" signed in.
fn with_server(scenario: fn()) {
  scenarios.run(
    main,
    settings: ["--listen", "127.0.0.1:8090", "LEAGUE_TOKENS=office:{league_token}"],
    () => {
      log_in("league", league_token)
      scenario()
    },
  )
}

// Sends a request on the named connection, which stays open, and returns what arrives.
fn send(connection: Str, request: Str) -> Text {
  write_bytes(connection, "{request}\n", 10s).bytes().utf8_lossy().trim_end()
}

fn log_in(connection: Str, token: Str) { expect send(connection, "LOGIN {token}") == "OK" }

// Makes an account, signs it in on a connection of the same name, and returns its token.
fn join(user: Str) -> Text {
  token: Text = send("league", "ACCOUNT {user}").trim_prefix("OK ")
  log_in(user, token)
  token
}

test "a connection that doesn't begin with a good LOGIN is closed, and runs no command" {
  with_server(() => {
    (first_line, goodbye) = each(("PING", "BYE login_first\n"), ("LOGIN guess", "BYE bad_token\n"))
    reply = write_bytes("stranger", "{first_line}\nLOGIN {league_token}\nACCOUNT eve\n", 1s)
    expect reply.bytes() == goodbye
    expect reply.is_closed()
  })
}

test "only the league makes accounts, and they survive a power failure" {
  with_server(() => {
    token = join("gran")
    expect send("gran", "ACCOUNT eve") == "ERR denied"

    power_loss()
    start([])
    log_in("again", token)
  })
}

test "a new token signs out the connections that used the old one" {
  with_server(() => {
    old_token = join("gran")
    expect send("league", "ACCOUNT gran").starts_with("OK ")
    expect send("gran", each("PING", "ACCOUNT eve")) == "BYE signed_out"
    expect send("thief", "LOGIN {old_token}") == "BYE bad_token"
  })
}

test "a mistyped request is told why, and a line that's too long ends the connection" {
  with_server(() => {
    expect send("league", "HELLO") == "ERR unknown"
    expect send("league", "ACCOUNT") == "ERR args"
    expect send("league", "ACCOUNT Gran") == "ERR bad"
    expect send("league", "x".repeat(4_097)) == "BYE too_long"
  })
}

test "a shutdown doesn't wait for an idle client" {
  with_server(() => {
    since = checkpoint()
    send_sigterm()
    expect since.exit_codes() == [0]
    expect checkpoint().at - since.at < 1000
  })
}
