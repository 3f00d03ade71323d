// Accounts and their tokens.
import tasks
import server/scenarios { power_loss, start }
import /src/main { league_token, with_server }
import ./clients { join, log_in, ok, receive, refused, send }
import ./leagues { example_feed, mia_at_bat, mia_on_deck, with_example, with_game }

with scenarios

test "only the league makes accounts, and they survive a power failure" {
  with_server(() => {
    token = join("gran")
    expect send("gran", "ACCOUNT eve") == "ERR denied"

    power_loss()
    start([])
    log_in("again", token)
  })
}

test "ACCOUNT refuses a name that's in use, and its owner stays signed in" {
  with_server(() => {
    token = join("gran")
    expect send("league", "ACCOUNT gran") == "ERR exists"
    expect send("gran", "PING") == "OK"
    log_in("phone", token)
  })
}

test "when two officials make the same account at once, just one gets it" {
  with_server(() => {
    log_in("office", league_token)
    (first, second) = simulate(only: [], () => {
      tasks.all(() => send("league", "ACCOUNT gran"), () => send("office", "ACCOUNT gran"))
    })

    replies = [first, second].sorted()
    expect replies[0] == "ERR exists"
    log_in("gran", replies[1].trim_prefix("OK "))
  })
}

test "whatever fails, a league that gets no reply to ACCOUNT can still get that person a token" {
  with_server(() => {
    reply = simulate(() => send("league", "ACCOUNT gran"))

    log_in("office", league_token)
    again = send("office", "ACCOUNT gran")
    if reply.starts_with("OK ") {
      expect again == "ERR exists"
      log_in("gran", reply.trim_prefix("OK "))
    } else {
      latest = if again == "ERR exists" { send("office", "TOKEN gran") } else { again }
      log_in("gran", latest.trim_prefix("OK "))
    }
  })
}

test "a new token signs out the connections that used the old one" {
  with_server(() => {
    old_token = join("gran")
    expect send("league", "TOKEN gran").starts_with("OK ")
    expect send("gran", each("PING", "ACCOUNT eve")) == "BYE signed_out"
    expect send("thief", "LOGIN {old_token}") == "BYE bad_token"
  })
}

test "an account keeps its roles, follows, feed and games when its token is replaced" {
  with_game(_ => {
    ok("league", "COACH foxes gran")
    ok("sam", "PLAY g 2 GO")
    for user in ["gran", "sam"] {
      log_in("new-{user}", send("league", "TOKEN {user}").trim_prefix("OK "))
    }

    ok("new-sam", "PLAY g 3 GO")
    expect send("new-gran", "MEMBERS foxes") == "OK 1\ngran coach"
    expect send("new-gran", "FOLLOWS") == "OK 1\nowls 3"
    expect send("new-gran", "LISTEN") == "OK 10\n{mia_on_deck}\n{mia_at_bat}"
  })
}

test "through new accounts, tokens, players and names, nobody is taken for someone else" {
  with_example(tokens => {
    // A second gran is refused.
    refused("league", "ACCOUNT gran", "exists")
    ok("gran", "PING")
    log_in("tablet", tokens.gran)

    // The first one gets a new token.
    new_token: Text = send("league", "TOKEN gran").trim_prefix("OK ")
    expect new_token != tokens.gran
    expect receive("gran") == "BYE signed_out"
    expect send("thief", "LOGIN {tokens.gran}") == "BYE bad_token"
    log_in("phone", new_token)
    expect send("phone", "FOLLOWS") == "OK 1\nowls 7"
    expect send("phone", "LISTEN") == "OK 18\n{example_feed("Mia")}"

    refused("league", "TOKEN zed", "no_account")
    _ = join("zed")
    refused("league", "TOKEN", "args")
    for line in ["TOKEN sam", "TOKEN gran", "TOKEN nobody", "ACCOUNT gran"] {
      refused("sam", line, "denied")
    }

    // A coach mistypes a jersey.
    _ = join("kim")
    ok("league", "COACH owls kim")
    for name in ["Zoe", "mia"] { refused("kim", "PLAYER owls 7 {name}", "exists") }
    for line in ["PLAYER owls 7 Mia", "PLAYER owls 17 Zoe"] { ok("kim", line) }
    ok("league", "PLAYER foxes 7 Zoe")
    expect send("kim", "ROSTER owls") == "OK 3\n3 Ana\n7 Mia\n17 Zoe"

    refused("kim", "RENAME owls 8 Al", "no_player")
    refused("kim", "RENAME owls 7", "args")
    for player in ["foxes 4", "foxes 5", "cats 4"] {
      refused("kim", "RENAME {player} Al", "denied")
    }

    refused("phone", "RENAME owls 7 Al", "denied")
    refused("league", "RENAME cats 4 Al", "no_team")

    // She mends a name.
    ok("kim", "RENAME owls 7 Mia Lopez")
    expect receive("phone") == ""
    expect send("phone", "LISTEN") == "OK 18\n{example_feed("Mia Lopez")}"
    refused("kim", "PLAYER owls 7 Mia", "exists")

    // A home run doesn't count, and then does.
    ok("league", "GAME sun owls foxes sam 85 75")
    ok("sam", "PLAY sun 1 AWAY=3,7 HOME=4,9 AP=3 HP=9 START")
    for line in ["PLAY sun 2 GO GO 1B", "PLAY sun 3 HR/1X"] { ok("sam", line) }
    home_run = "sun owls batted (top 1, time 2) #7 Mia Lopez hits a home run"
    expect receive("phone").lines().has("NOTICE 32 {home_run}, but the run doesn't count")
    expect send("sam", "SHOW sun").lines().has("away owls turns 4 out 3 on_base 0 scored 0 left 1")

    ok("sam", "FIX sun 3 HR/1X/B-H")
    expect receive("phone") == """
      RETRACT 37 32 {home_run}, but the run doesn't count
      AMEND 38 {home_run}
      AMEND 39 sun owls scored (top 1, time 2) #7 Mia Lopez scores
      """
    expect send("sam", "SHOW sun").lines().has("away owls turns 4 out 3 on_base 0 scored 1 left 0")

    // It all outlasts a restart.
    power_loss()
    start([])
    log_in("later", new_token)
    expect send("thief-again", "LOGIN {tokens.gran}") == "BYE bad_token"
    log_in("office", league_token)
    refused("office", "ACCOUNT gran", "exists")
    expect send("later", "ROSTER owls") == "OK 3\n3 Ana\n7 Mia Lopez\n17 Zoe"
  })
}
