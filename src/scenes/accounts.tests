// Accounts and their tokens.
import tasks
import server/scenarios { power_loss, start }
import /src/main { league_token, with_server }
import ./clients { join, log_in, ok, receive, refused, send }
import ./leagues { example_feed, mia_at_bat, mia_on_deck, with_example, with_game }

with scenarios

test "only the league makes accounts, and they survive a power failure" {
  with_server(() => {
    token = join("gran")
    expect send("gran", "ACCOUNT eve") == "ERR denied"

    power_loss()
    start([])
    log_in("again", token)
  })
}

test "ACCOUNT refuses a name that's in use, and its owner stays signed in" {
  with_server(() => {
    token = join("gran")
    expect send("league", "ACCOUNT gran") == "ERR exists"
    expect send("gran", "PING") == "OK"
    log_in("phone", token)
  })
}

test "when two officials make the same account at once, just one gets it" {
  with_server(() => {
    log_in("office", league_token)
    (first, second) = simulate(only: [], () => {
      tasks.all(() => send("league", "ACCOUNT gran"), () => send("office", "ACCOUNT gran"))
    })

    replies = [first, second].sorted()
    expect replies[0] == "ERR exists"
    log_in("gran", replies[1].trim_prefix("OK "))
  })
}

test "whatever fails, a league that gets no reply to ACCOUNT can still get that person a token" {
  with_server(() => {
    reply = simulate(() => send("league", "ACCOUNT gran"))

    log_in("office", league_token)
    again = send("office", "ACCOUNT gran")
    if reply.starts_with("OK ") {
      expect again == "ERR exists"
      log_in("gran", reply.trim_prefix("OK "))
    } else {
      latest = if again == "ERR exists" { send("office", "TOKEN gran") } else { again }
      log_in("gran", latest.trim_prefix("OK "))
    }
  })
}

test "a new token signs out the connections that used the old one" {
  with_server(() => {
    old_token = join("gran")
    expect send("league", "TOKEN gran").starts_with("OK ")
    expect send("gran", each("PING", "ACCOUNT eve")) == "BYE signed_out"
    expect send("thief", "LOGIN {old_token}") == "BYE bad_token"
  })
}

test "an account keeps its roles, follows, feed and games when its token is replaced" {
  with_game(_ => {
    ok("league", "COACH foxes gran")
    ok("sam", "PLAY g 2 GO")
    for user in ["gran", "sam"] {
      log_in("new-{user}", send("league", "TOKEN {user}").trim_prefix("OK "))
    }

    ok("new-sam", "PLAY g 3 GO")
    expect send("new-gran", "MEMBERS foxes") == "OK 1\ngran coach"
    expect send("new-gran", "FOLLOWS") == "OK 1\nowls 3"
    expect send("new-gran", "LISTEN") == "OK 10\n{mia_on_deck}\n{mia_at_bat}"
  })
}

test "a second account of the same name is refused, even after a power failure" {
  with_example(tokens => {
    refused("league", "ACCOUNT gran", "exists")
    ok("gran", "PING")
    log_in("tablet", tokens.gran)

    power_loss()
    start([])
    log_in("office", league_token)
    refused("office", "ACCOUNT gran", "exists")
  })
}

test "a listener who gets a new token is signed out, and reads the same feed with the new one" {
  with_example(tokens => {
    new_token: Text = send("league", "TOKEN gran").trim_prefix("OK ")
    expect new_token != tokens.gran
    expect receive("gran") == "BYE signed_out"
    expect send("thief", "LOGIN {tokens.gran}") == "BYE bad_token"
    log_in("phone", new_token)
    expect send("phone", "FOLLOWS") == "OK 1\nowls 7"
    expect send("phone", "LISTEN") == "OK 18\n{example_feed("Mia")}"
  })
}

test "after a power failure, a new token still signs in and the old one doesn't" {
  with_example(tokens => {
    new_token: Text = send("league", "TOKEN gran").trim_prefix("OK ")
    power_loss()
    start([])
    log_in("later", new_token)
    expect send("thief", "LOGIN {tokens.gran}") == "BYE bad_token"
  })
}

test "only the league replaces a token, and that makes no account" {
  with_example(_ => {
    refused("league", "TOKEN zed", "no_account")
    _ = join("zed")
    refused("league", "TOKEN", "args")
    for line in ["TOKEN sam", "TOKEN gran", "TOKEN nobody", "ACCOUNT gran"] {
      refused("sam", line, "denied")
    }
  })
}
