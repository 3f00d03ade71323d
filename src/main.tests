// These tests run the real main on a simulated network, disk and clock.
import tasks
import server/scenarios { checkpoint, close, power_loss, send_sigterm, start, wait, write_bytes }
import ./scenes/clients { heard, join, log_in, ok, receive, refused, send, sends }
import ./scenes/mia { at_limit, near_limit, needs_rest, pitching }

with scenarios

const league_token = "0123456789abcdef0123456789abcdef"

// Starts the server, with the connection "league" signed in.
fn with_server(scenario: fn()) {
  scenarios.run(
    main,
    settings: ["--listen", "127.0.0.1:8090", "LEAGUE_TOKENS=office:{league_token}"],
    () => {
      log_in("league", league_token)
      scenario()
    },
  )
}

test "a connection that doesn't begin with a good LOGIN is closed, and runs no command" {
  with_server(() => {
    (first_line, goodbye) = each(("PING", "BYE login_first\n"), ("LOGIN guess", "BYE bad_token\n"))
    reply = write_bytes("stranger", "{first_line}\nLOGIN {league_token}\nACCOUNT eve\n", 1s)
    expect reply.bytes() == goodbye
    expect reply.is_closed()
  })
}

test "only the league makes accounts, and they survive a power failure" {
  with_server(() => {
    token = join("gran")
    expect send("gran", "ACCOUNT eve") == "ERR denied"

    power_loss()
    start([])
    log_in("again", token)
  })
}

test "ACCOUNT refuses a name that's in use, and its owner stays signed in" {
  with_server(() => {
    token = join("gran")
    expect send("league", "ACCOUNT gran") == "ERR exists"
    expect send("gran", "PING") == "OK"
    log_in("phone", token)
  })
}

test "when two officials make the same account at once, just one gets it" {
  with_server(() => {
    log_in("office", league_token)
    (first, second) = simulate(only: [], () => {
      tasks.all(() => send("league", "ACCOUNT gran"), () => send("office", "ACCOUNT gran"))
    })

    replies = [first, second].sorted()
    expect replies[0] == "ERR exists"
    log_in("gran", replies[1].trim_prefix("OK "))
  })
}

test "whatever fails, a league that gets no reply to ACCOUNT can still get that person a token" {
  with_server(() => {
    reply = simulate(() => send("league", "ACCOUNT gran"))

    log_in("office", league_token)
    again = send("office", "ACCOUNT gran")
    if reply.starts_with("OK ") {
      expect again == "ERR exists"
      log_in("gran", reply.trim_prefix("OK "))
    } else {
      latest = if again == "ERR exists" { send("office", "TOKEN gran") } else { again }
      log_in("gran", latest.trim_prefix("OK "))
    }
  })
}

test "a new token signs out the connections that used the old one" {
  with_server(() => {
    old_token = join("gran")
    expect send("league", "TOKEN gran").starts_with("OK ")
    expect send("gran", each("PING", "ACCOUNT eve")) == "BYE signed_out"
    expect send("thief", "LOGIN {old_token}") == "BYE bad_token"
  })
}

test "a mistyped request is told why, and a line that's too long ends the connection" {
  with_server(() => {
    expect send("league", "HELLO") == "ERR unknown"
    expect send("league", "ACCOUNT") == "ERR args"
    expect send("league", "ACCOUNT Gran") == "ERR bad"
    expect send("league", "x".repeat(16_385)) == "BYE too_long"
  })
}

test "a shutdown doesn't wait for an idle client" {
  with_server(() => {
    since = checkpoint()
    send_sigterm()
    expect since.exit_codes() == [0]
    expect checkpoint().at - since.at < 1000
  })
}

// ## Sharing the connections

// Signs in on that many new connections at once, and returns those that were let in.
fn crowd_in(name: Str, token: Str, count: Int) -> List<Text> {
  replies = tasks.map_index(count, at => send("{name}{at}", "LOGIN {token}"))
  expect replies.all(reply => reply is "OK" | "BYE too_many")
  List.filled_by(count, at => at).filter(at => replies[at] == "OK").map(at => "{name}{at}")
}

test "a token holds 100 connections at most, and gets one back however it ends" {
  with_server(() => {
    token = join("eve")
    expect crowd_in("first", token, 105).size == 99
    _ = join("sam")

    if each(false, true) { expect send("eve", "LISTEN") == "OK 0" }
    if each(false, true) {
      close("eve")
      wait(1s)
    } else {
      expect send("eve", "x".repeat(16_385)) == "BYE too_long"
    }

    expect crowd_in("second", token, 3).size == 1
  })
}

test "a new token lets someone in, however many connections a thief holds with the old one" {
  with_server(() => {
    expect crowd_in("thief", join("gran"), 100).size == 99
    log_in("phone", send("league", "TOKEN gran").trim_prefix("OK "))
  })
}

// ## Listening

data Tokens { sam: Text, gran: Text }

// Sam has started a game, and Gran follows the Owls' third batter. The journal has three entries.
fn with_game(scenario: fn(Tokens)) {
  with_server(() => {
    tokens = Tokens { sam: join("sam"), gran: join("gran") }
    for team in ["owls", "foxes"] {
      ok("league", "TEAM {team}")
      for at, name in ["Ana", "Ben", "Mia"] { ok("league", "PLAYER {team} {at + 1} {name}") }
    }

    ok("league", "APPROVE owls gran")
    ok("league", "GAME g owls foxes sam 85 75")
    ok("gran", "FOLLOW owls 3")
    ok("sam", "PLAY g 1 AWAY=1,2,3 HOME=1,2,3 AP=1 HP=1 START")
    scenario(tokens)
  })
}

const on_deck = "NOTICE 7 g owls on_deck (top 1) #3 Mia is on deck"
const at_bat = "NOTICE 9 g owls at_bat (top 1) #3 Mia is up to bat"

test "a listener is told at once, however long they've waited, and can still send requests" {
  with_game(_ => {
    expect send("gran", "LISTEN") == "OK 3"
    ok("sam", "PLAY g 2 GO")
    expect receive("gran") == on_deck

    wait(1h, jumps: 2)
    ok("sam", "PING")
    wait(90m, jumps: 2)
    ok("sam", "PLAY g 3 GO")
    expect receive("gran") == at_bat
    expect send("gran", "FOLLOWS") == "OK 1\nowls 3"
  })
}

test "a listener hears about a team that they join later" {
  with_game(_ => {
    expect send("gran", "LISTEN") == "OK 3"
    ok("league", "APPROVE foxes gran")
    ok("gran", "FOLLOW foxes 1")
    ok("sam", "PLAY g 2 B")
    expect receive("gran") == "NOTICE 4 g foxes pitching (top 1) #1 Ana is pitching"
  })
}

test "notices wait for someone who is offline, even through a power failure" {
  with_game(tokens => {
    close("gran")
    ok("sam", "PLAY g 2 GO GO")
    power_loss()
    start([])

    log_in("later", tokens.gran)
    expect send("later", "LISTEN 11") == "ERR gap"
    expect send("later", "LISTEN") == "OK 10\n{on_deck}\n{at_bat}"
    expect send("later", "LISTEN 7") == "OK 10\n{at_bat}"
  })
}

test "a listener stops hearing when their approval or their token is taken back" {
  with_game(_ => {
    expect send("league", "LISTEN") == "ERR denied"
    expect send("gran", "LISTEN") == "OK 3"
    ok("league", "REVOKE owls gran")
    ok("sam", "PLAY g 2 GO GO")
    expect receive("gran") == ""

    _ = send("league", "TOKEN gran")
    expect receive("gran") == "BYE signed_out"
  })
}

test "an account keeps its roles, follows, feed and games when its token is replaced" {
  with_game(_ => {
    ok("league", "COACH foxes gran")
    ok("sam", "PLAY g 2 GO")
    for user in ["gran", "sam"] {
      log_in("new-{user}", send("league", "TOKEN {user}").trim_prefix("OK "))
    }

    ok("new-sam", "PLAY g 3 GO")
    expect send("new-gran", "MEMBERS foxes") == "OK 1\ngran coach"
    expect send("new-gran", "FOLLOWS") == "OK 1\nowls 3"
    expect send("new-gran", "LISTEN") == "OK 10\n{on_deck}\n{at_bat}"
  })
}

test "when two devices send the same play number at once, it counts once" {
  with_game(tokens => {
    log_in("tablet", tokens.sam)
    expect send("gran", "LISTEN") == "OK 3"
    other = each("GO", "FO")
    (first, second) = simulate(only: [], () => {
      tasks.all(() => send("sam", "PLAY g 2 GO"), () => send("tablet", "PLAY g 2 {other}"))
    })

    expect [first, second].sorted() == [if other == "GO" { "OK" } else { "ERR taken" }, "OK"]
    expect receive("gran") == on_deck
  })
}

test "when two children are given the same jersey at once, the one who got OK has it" {
  with_game(_ => {
    ok("league", "COACH owls sam")
    replies = simulate(only: [], () => {
      tasks.all(() => send("sam", "PLAYER owls 7 Zoe"), () => send("league", "PLAYER owls 7 Cy"))
    })

    expect replies is ("OK", "ERR exists") | ("ERR exists", "OK")
    expect send("gran", "ROSTER owls")
      .ends_with(if replies.0 == "OK" { "\n7 Zoe" } else { "\n7 Cy" })
  })
}

test "a follow that races with a revocation doesn't outlive it" {
  with_game(_ => {
    _ = simulate(only: [], () => {
      tasks.all(() => send("gran", "FOLLOW owls LEAD"), () => send("league", "REVOKE owls gran"))
    })

    expect send("gran", "FOLLOWS") == "OK 0"
  })
}

// ## Corrections

// This runs many times, each with a different fault inside `simulate`: a crash, a power loss, a
// full disk or a failed sync, at each write and sync in turn.
test "whatever fails, a correction is saved with its retractions or not at all, and OK means saved" {
  with_game(tokens => {
    ok("sam", "PLAY g 2 GO")
    reply = simulate(() => send("sam", "FIX g 2 B"))

    // If the connection was cut, a slow disk may still be saving it. That mustn't end between the
    // two reads below.
    wait(10s)
    log_in("sam-again", tokens.sam)
    log_in("gran-again", tokens.gran)
    plays = send("sam-again", "PLAYS g")
    heard = send("gran-again", "LISTEN")
    retraction = "RETRACT 10 7 g owls on_deck (top 1) #3 Mia is on deck"
    was_saved = plays.ends_with("\n2 B") and heard == "OK 10\n{on_deck}\n{retraction}"
    was_dropped = plays.ends_with("\n2 GO") and heard == "OK 7\n{on_deck}"
    expect was_saved or (was_dropped and reply != "OK")
  })
}

test "whatever fails, a play that's sent again counts once, and its notice comes once" {
  with_game(tokens => {
    reply = simulate(() => send("sam", "PLAY g 2 GO"))

    log_in("sam-again", tokens.sam)
    if reply == "OK" { expect send("sam-again", "PLAYS g").ends_with("\n2 GO") }
    ok("sam-again", "PLAY g 2 GO")
    expect send("sam-again", "PLAYS g").ends_with("START\n2 GO")

    log_in("gran-again", tokens.gran)
    expect send("gran-again", "LISTEN") == "OK 7\n{on_deck}"
  })
}

test "a correction that races with an unfollow and a revocation still reaches a listener, once" {
  with_game(tokens => {
    log_in("phone", tokens.gran)
    expect send("gran", "LISTEN") == "OK 3"
    ok("sam", "PLAY g 2 GO")
    expect receive("gran") == on_deck

    replies = simulate(only: [], () => {
      tasks.all(
        () => send("sam", "FIX g 2 B"),
        () => send("phone", "UNFOLLOW owls 3"),
        () => send("league", "REVOKE owls gran"),
      )
    })

    // It has the words only if it went out before the revocation.
    expect replies == ("OK", "OK", "OK")
    expect receive("gran") is "RETRACT 10 7"
      | "RETRACT 10 7 g owls on_deck (top 1) #3 Mia is on deck"
    expect send("phone", "LISTEN") == "OK 10\nWITHHELD 7\nRETRACT 10 7"
  })
}

// ## README.md's example, and the week after it

fn with_example(scenario: fn(Tokens)) {
  with_server(() => {
    tokens = Tokens { sam: join("sam"), gran: join("gran") }
    for line in [
      "TEAM owls",
      "PLAYER owls 3 Ana",
      "PLAYER owls 7 Mia",
      "TEAM foxes",
      "PLAYER foxes 4 Ben",
      "PLAYER foxes 9 Cy",
      "APPROVE owls gran",
      "GAME sat owls foxes sam 85 75",
    ] {
      ok("league", line)
    }

    ok("gran", "FOLLOW owls 7")
    expect send("gran", "LISTEN") == "OK 0"
    ok("sam", "PLAY sat 1 AWAY=3,7 HOME=4,9 AP=3 HP=9 START")
    for line in ["PLAY sat 2 B S GO", "PLAY sat 3 HR", "FIX sat 3 2B"] { ok("sam", line) }
    expect receive("gran") == example_feed("Mia")
    scenario(tokens)
  })
}

fn example_feed(name: Str) -> Text {
  """
    NOTICE 2 sat owls on_deck (top 1) #7 {name} is on deck
    NOTICE 6 sat owls at_bat (top 1) #7 {name} is up to bat
    NOTICE 8 sat owls batted (top 1) #7 {name} hits a home run
    NOTICE 9 sat owls scored (top 1) #7 {name} scores
    NOTICE 13 sat owls on_deck (top 1, time 2) #7 {name} is on deck
    RETRACT 14 8 sat owls batted (top 1) #7 {name} hits a home run
    RETRACT 15 9 sat owls scored (top 1) #7 {name} scores
    AMEND 18 sat owls batted (top 1) #7 {name} doubles
    """
}

test "through new accounts, tokens, players and names, nobody is taken for someone else" {
  with_example(tokens => {
    // A second gran is refused.
    refused("league", "ACCOUNT gran", "exists")
    ok("gran", "PING")
    log_in("tablet", tokens.gran)

    // The first one gets a new token.
    new_token: Text = send("league", "TOKEN gran").trim_prefix("OK ")
    expect new_token != tokens.gran
    expect receive("gran") == "BYE signed_out"
    expect send("thief", "LOGIN {tokens.gran}") == "BYE bad_token"
    log_in("phone", new_token)
    expect send("phone", "FOLLOWS") == "OK 1\nowls 7"
    expect send("phone", "LISTEN") == "OK 18\n{example_feed("Mia")}"

    refused("league", "TOKEN zed", "no_account")
    _ = join("zed")
    refused("league", "TOKEN", "args")
    for line in ["TOKEN sam", "TOKEN gran", "TOKEN nobody", "ACCOUNT gran"] {
      refused("sam", line, "denied")
    }

    // A coach mistypes a jersey.
    _ = join("kim")
    ok("league", "COACH owls kim")
    for name in ["Zoe", "mia"] { refused("kim", "PLAYER owls 7 {name}", "exists") }
    for line in ["PLAYER owls 7 Mia", "PLAYER owls 17 Zoe"] { ok("kim", line) }
    ok("league", "PLAYER foxes 7 Zoe")
    expect send("kim", "ROSTER owls") == "OK 3\n3 Ana\n7 Mia\n17 Zoe"

    refused("kim", "RENAME owls 8 Al", "no_player")
    refused("kim", "RENAME owls 7", "args")
    for player in ["foxes 4", "foxes 5", "cats 4"] {
      refused("kim", "RENAME {player} Al", "denied")
    }

    refused("phone", "RENAME owls 7 Al", "denied")
    refused("league", "RENAME cats 4 Al", "no_team")

    // She mends a name.
    ok("kim", "RENAME owls 7 Mia Lopez")
    expect receive("phone") == ""
    expect send("phone", "LISTEN") == "OK 18\n{example_feed("Mia Lopez")}"
    refused("kim", "PLAYER owls 7 Mia", "exists")

    // A home run doesn't count, and then does.
    ok("league", "GAME sun owls foxes sam 85 75")
    ok("sam", "PLAY sun 1 AWAY=3,7 HOME=4,9 AP=3 HP=9 START")
    for line in ["PLAY sun 2 GO GO 1B", "PLAY sun 3 HR/1X"] { ok("sam", line) }
    home_run = "sun owls batted (top 1, time 2) #7 Mia Lopez hits a home run"
    expect receive("phone").lines().has("NOTICE 32 {home_run}, but the run doesn't count")
    expect send("sam", "SHOW sun").lines().has("away owls turns 4 out 3 on_base 0 scored 0 left 1")

    ok("sam", "FIX sun 3 HR/1X/B-H")
    expect receive("phone") == """
      RETRACT 37 32 {home_run}, but the run doesn't count
      AMEND 38 {home_run}
      AMEND 39 sun owls scored (top 1, time 2) #7 Mia Lopez scores
      """
    expect send("sam", "SHOW sun").lines().has("away owls turns 4 out 3 on_base 0 scored 1 left 0")

    // It all outlasts a restart.
    power_loss()
    start([])
    log_in("later", new_token)
    expect send("thief-again", "LOGIN {tokens.gran}") == "BYE bad_token"
    log_in("office", league_token)
    refused("office", "ACCOUNT gran", "exists")
    expect send("later", "ROSTER owls") == "OK 3\n3 Ana\n7 Mia Lopez\n17 Zoe"
  })
}

// ## A weekend of pitching

fn mia_on(day: Str, connection: Str = "gran") -> Text {
  send(connection, "ARMS owls {day}").lines()[2]
}

fn schedule_weekend() {
  for game in ["am", "pm", "mon"] { ok("league", "GAME {game} foxes owls sam 10 8") }
  for date in ["am 2027-04-03 10:00", "pm 2027-04-03 14:00", "mon 2027-04-05 18:00"] {
    ok("league", "DATE {date}")
  }

  ok("league", "REST owls 5:1 10:3")
}

const lineups = "AWAY=4,9 HOME=3,7 AP=9"

test "through a doubleheader, corrections and moves, Gran knows when Mia can pitch" {
  with_example(tokens => {
    schedule_weekend()
    for date in ["2027-02-29 10:00", "2027-04-03 24:00"] {
      refused("league", "DATE am {date}", "bad")
    }

    for steps in ["10:1 5:3", "5:2 10:2", "5:15"] { refused("league", "REST owls {steps}", "bad") }
    refused("league", "REST owls", "args")
    refused("league", "DATE zzz 2027-04-03 10:00", "no_game")
    refused("league", "REST cats 5:1", "no_team")
    for line in ["DATE am 2027-04-04 10:00", "REST owls 5:1"] { refused("sam", line, "denied") }
    expect send("sam", "SHOW am").ends_with("\ndate 2027-04-03 10:00")
    expect not send("sam", "SHOW sat").contains("date")

    // Mia pitches in both games.
    for play in ["1 {lineups} HP=7 START", "2 F F F F F F", "3 END"] { ok("sam", "PLAY am {play}") }
    expect heard() == ["NOTICE {pitching("am")}"]
    for play in ["1 {lineups} HP=7 START", "2 F F"] { ok("sam", "PLAY pm {play}") }
    expect heard() == ["NOTICE {pitching("pm")}", "NOTICE {near_limit("pm", 8, 10)}"]
    ok("sam", "PLAY pm 3 F F")
    expect heard() == ["NOTICE {at_limit("pm", 10)}"]
    expect send("sam", "SHOW pm").lines().has("pitches owls 7 thrown 4")

    expect send("gran", "ARMS owls 2027-04-03")
      == "OK 2\n3 thrown 0 rested Ana\n7 thrown 10 rested Mia"
    for day in ["2027-04-04", "2027-04-06"] {
      expect mia_on(day) == "7 thrown 0 back 2027-04-07 Mia"
    }

    expect mia_on("2027-04-07") == "7 thrown 0 rested Mia"
    refused("gran", "ARMS foxes 2027-04-03", "denied")
    refused("sam", "ARMS owls 2027-04-03", "denied")
    expect send("league", "ARMS foxes 2027-04-03").lines().has("9 thrown 0 rested Cy")

    // She's put in on Monday.
    for play in ["1 {lineups} HP=3 START", "2 HP=7"] { ok("sam", "PLAY mon {play}") }
    expect heard() == ["NOTICE {needs_rest("mon", "2027-04-07")}"]
    ok("sam", "PLAY mon 3 HP=3 HP=7 HP=3")
    expect heard() == []

    // She threw one fewer in the morning.
    ok("sam", "FIX am 2 F F F F F")
    expect heard() == ["RETRACT {at_limit("pm", 10)}", "RETRACT {needs_rest("mon", "2027-04-07")}"]

    // The league changes the steps, and moves Monday's game.
    ok("league", "REST owls 5:2")
    expect heard() == ["AMEND {needs_rest("mon", "2027-04-06")}"]
    ok("league", "DATE mon 2027-04-03 18:00")
    expect heard()
      == ["RETRACT {needs_rest("mon", "2027-04-06")}", "AMEND {near_limit("mon", 9, 10)}"]
    ok("sam", "PLAY mon 4 HP=7 F")
    expect heard() == ["NOTICE {pitching("mon")}", "NOTICE {at_limit("mon", 10)}"]

    // The other two change places, and then tie.
    ok("league", "DATE pm 2027-04-03 09:00")
    expect heard() == ["RETRACT {near_limit("pm", 8, 10)}", "AMEND {near_limit("am", 8, 10)}"]
    ok("league", "DATE pm 2027-04-03 10:00")
    expect heard() == ["RETRACT {near_limit("am", 8, 10)}", "AMEND {near_limit("pm", 8, 10)}"]

    // It all outlasts a restart, and retractions outlast a follow.
    last: Text = send("sam", "LISTEN").trim_prefix("OK ")
    power_loss()
    start([])
    log_in("later", tokens.gran)
    log_in("office", league_token)
    expect send("later", "LISTEN {last}") == "OK {last}"
    expect mia_on("2027-04-05", "later") == "7 thrown 0 back 2027-04-06 Mia"
    ok("later", "UNFOLLOW owls 7")
    ok("office", "DATE am 2027-03-01 10:00")
    expect heard("later") == [
      "RETRACT {near_limit("pm", 8, 10)}",
      "RETRACT {near_limit("mon", 9, 10)}",
      "RETRACT {at_limit("mon", 10)}",
    ]
    ok("office", "REST owls NONE")
    expect mia_on("2027-04-05", "later") == "7 thrown 0 rested Mia"
  })
}

// Mia has thrown ten on Saturday, and Gran has been told that she needs rest on Monday.
fn with_tired_mia(scenario: fn(Tokens)) {
  with_example(tokens => {
    schedule_weekend()
    ok("sam", "PLAY am 1 {lineups} HP=7 START F F F F F")
    ok("sam", "PLAY am 2 F F F F F")
    ok("sam", "PLAY mon 1 {lineups} HP=7 START")
    expect heard().last() == "NOTICE {needs_rest("mon", "2027-04-07")}"
    scenario(tokens)
  })
}

test "whatever fails, a change is saved with what it does to other games or not at all" {
  with_tired_mia(tokens => {
    (sender, line) = each(
      ("sam", "FIX am 2"),
      ("league", "DATE am 2027-03-01 10:00"),
      ("league", "REST owls NONE"),
    )
    reply = simulate(() => send(sender, line))

    wait(10s)  // A slow disk may still be saving it.
    log_in("later", tokens.gran)
    mia = mia_on("2027-04-05", "later")
    was_retracted = send("later", "LISTEN")
      .lines()
      .any(it => it.starts_with("RETRACT") and it.ends_with(needs_rest("mon", "2027-04-07")))
    was_saved = mia == "7 thrown 0 rested Mia" and was_retracted
    was_dropped = mia == "7 thrown 0 back 2027-04-07 Mia" and not was_retracted
    expect was_saved or (was_dropped and reply != "OK")
  })
}

test "a play, a move and new steps that race leave the same notice standing" {
  with_tired_mia(tokens => {
    log_in("office", league_token)
    replies = simulate(only: [], () => {
      tasks.all(
        () => send("sam", "PLAY am 3 F"),
        () => send("league", "DATE am 2027-04-04 10:00"),
        () => send("office", "REST owls 10:2 11:5"),
      )
    })

    expect replies == ("OK", "OK", "OK")
    lines = heard()
    expect lines.first() == "RETRACT {needs_rest("mon", "2027-04-07")}"
    expect lines.last() == "AMEND {needs_rest("mon", "2027-04-10")}"
    expect lines.count(line => line.starts_with("RETRACT")) * 2 == lines.size
    log_in("phone", tokens.gran)
    expect mia_on("2027-04-05", "phone") == "7 thrown 0 back 2027-04-10 Mia"
  })
}

// ## Mutes

test "Gran mutes what she doesn't want, and Pop still gets it all" {
  with_example(tokens => {
    log_in("phone", tokens.gran)
    expect send("phone", "LISTEN 18") == "OK 18"
    for kind in ["on_deck", "on_deck", "at_bat"] { ok("gran", "MUTE owls {kind}") }
    expect send("gran", "MUTES") == "OK 2\nowls at_bat\nowls on_deck"
    expect send("gran", "FOLLOWS") == "OK 1\nowls 7"
    for line in ["MUTE owls needs_rest", "UNMUTE owls homers"] { refused("gran", line, "bad") }
    refused("gran", "MUTE owls", "args")
    for team in ["foxes", "cats"] { refused("gran", "MUTE {team} at_bat", "denied") }
    ok("gran", "UNMUTE foxes at_bat")

    // Mia comes up and singles.
    for line in ["PLAYER owls 5 Zoe", "PLAYER owls 8 Lou"] { ok("league", line) }
    _ = join("pop")
    for line in ["APPROVE owls pop", "GAME sun owls foxes sam 85 75"] { ok("league", line) }
    ok("pop", "FOLLOW owls 7")
    expect send("pop", "LISTEN") == "OK 18"
    for play in ["1 AWAY=3,7,5,8 HOME=4,9 AP=3 HP=9 START", "2 GO", "3 1B"] {
      ok("sam", "PLAY sun {play}")
    }

    single = "sun owls batted (top 1) #7 Mia singles"
    expect heard("pop") == [
      "NOTICE sun owls on_deck (top 1) #7 Mia is on deck",
      "NOTICE sun owls at_bat (top 1) #7 Mia is up to bat",
      "NOTICE {single}",
    ]
    expect heard() == ["NOTICE {single}"]

    // It was a double.
    ok("sam", "FIX sun 3 2B")
    correction: List<Text> = ["RETRACT {single}", "AMEND sun owls batted (top 1) #7 Mia doubles"]
    expect heard("pop") == correction
    expect heard() == correction

    // A run is called and taken back while runs are muted.
    run = "sun owls scored (top 1) #7 Mia scores"
    ok("gran", "MUTE owls scored")
    for line in ["PLAY sun 4 HR", "FIX sun 4 1B"] { ok("sam", line) }
    expect heard("pop") == ["NOTICE {run}", "RETRACT {run}"]
    expect heard() == []

    // She scores once they aren't.
    ok("gran", "UNMUTE owls scored")
    expect heard() == []
    ok("sam", "PLAY sun 5 1B")
    expect heard() == ["NOTICE {run}"]
    expect heard("pop")
      == ["NOTICE {run}", "NOTICE sun owls on_deck (top 1, time 2) #7 Mia is on deck"]

    // A mute covers a follow that starts later.
    for line in ["MUTE owls lead", "FOLLOW owls LEAD"] { ok("gran", line) }
    ok("sam", "PLAY sun 6 SIDE HR END")
    expect heard() == ["NOTICE sun owls final (game over) owls tie 1-1"]

    // It all outlasts a restart, but not a revocation.
    had = "{example_feed("Mia")}\n{receive("phone")}"
    power_loss()
    start([])
    log_in("later", tokens.gran)
    expect send("later", "MUTES") == "OK 3\nowls at_bat\nowls lead\nowls on_deck"
    expect send("later", "LISTEN").lines()[1..] == had.lines()

    log_in("office", league_token)
    for verb in ["REVOKE", "APPROVE"] { ok("office", "{verb} owls gran") }
    expect send("later", "MUTES") == "OK 0"
  })
}

test "a mute holds on all of an account's connections, and with a new token" {
  with_game(tokens => {
    expect send("gran", "LISTEN") == "OK 3"
    log_in("phone", tokens.gran)
    ok("phone", "MUTE owls on_deck")
    ok("sam", "PLAY g 2 GO GO")
    expect receive("gran") == at_bat

    log_in("tablet", send("league", "TOKEN gran").trim_prefix("OK "))
    expect send("tablet", "MUTES") == "OK 1\nowls on_deck"
    expect send("tablet", "LISTEN") == "OK 10\n{at_bat}"
  })
}

test "a notice that races with a mute is in the feed for good and is retracted, or is neither" {
  with_game(tokens => {
    log_in("phone", tokens.gran)
    expect send("gran", "LISTEN") == "OK 3"
    replies = simulate(only: [], () => {
      tasks.all(() => send("sam", "PLAY g 2 GO"), () => send("phone", "MUTE owls on_deck"))
    })

    expect replies == ("OK", "OK")
    ok("sam", "FIX g 2 B")
    live = receive("gran")
    expect live == "" or live == "{on_deck}\nRETRACT 10 7 g owls on_deck (top 1) #3 Mia is on deck"
    expect send("phone", "LISTEN") == "OK 10\n{live}".trim_end()
  })
}

test "a mute that races with a revocation doesn't outlive it" {
  with_game(_ => {
    _ = simulate(only: [], () => {
      tasks.all(() => send("gran", "MUTE owls out"), () => send("league", "REVOKE owls gran"))
    })

    expect send("gran", "MUTES") == "OK 0"
  })
}

test "whatever fails, a mute that got OK holds, and the feed agrees with MUTES" {
  with_game(tokens => {
    reply = simulate(() => send("gran", "MUTE owls on_deck"))

    wait(10s)  // A slow disk may still be saving it.
    log_in("sam-again", tokens.sam)
    log_in("later", tokens.gran)
    ok("sam-again", "PLAY g 2 GO")
    seen = (send("later", "MUTES"), send("later", "LISTEN"))
    was_saved = seen == ("OK 1\nowls on_deck", "OK 7")
    was_dropped = seen == ("OK 0", "OK 7\n{on_deck}")
    expect was_saved or (was_dropped and reply != "OK")
  })
}

// ## Batters, runs and tired arms

// README.md's example, with both rosters filled with jerseys 1 to 9.
fn with_full_rosters(scenario: fn(Tokens)) {
  with_example(tokens => {
    for jersey in [1, 2, 4, 5, 6, 8, 9] { ok("league", "PLAYER owls {jersey} Kid") }
    for jersey in [1, 2, 3, 5, 6, 7, 8] { ok("league", "PLAYER foxes {jersey} Kid") }
    scenario(tokens)
  })
}

const mia_pitches = "AWAY=1,2,3,4 HOME=1,2,3,4 AP=1 HP=7 START"

test "however Sam rewrites the lineup, SHOW has the right batter" {
  with_full_rosters(_ => {
    ok("league", "GAME a owls foxes sam 85 75")
    for play in ["1 AWAY=1,2,3,4 HOME=1,2,3,4 AP=1 HP=1 START", "2 GO", "3 AWAY=3,4,1"] {
      ok("sam", "PLAY a {play}")
    }

    board = send("sam", "SHOW a")
    expect board.lines().has("batter owls 3") and board.ends_with("\nlimit 85 warn 75")
    for (codes, batter) in [
      ("AWAY=9,3,4,1", 9),
      ("AWAY=1,9,4,3", 9),
      ("AWAY=3,4,1,9,8", 9),
      ("AWAY=1,2,3,4,5 GO AWAY=1,4,2,5", 4),
      ("AWAY=9,3,4", 3),
      ("AWAY=1,3,4,9", 3),
      ("AWAY=1,3,4,2", 2),
    ] {
      sends("sam", "FIX a 3 {codes}", [])
      expect send("sam", "SHOW a").lines().has("batter owls {batter}")
    }
  })
}

test "Gran is told each time that Mia comes back past the limit" {
  with_full_rosters(_ => {
    ok("league", "GAME b foxes owls sam 4 3")
    ok("sam", "PLAY b 1 {mia_pitches}")
    alerts = ["top 1", "top 1, time 2", "top 2"][..].map(when => at_limit("b", 4, when))
    sends("sam", "PLAY b 2 F F F F", [
      "NOTICE {pitching("b")}",
      "NOTICE {near_limit("b", 3, 4)}",
      "NOTICE {alerts[0]}",
    ])
    sends("sam", "PLAY b 3 HP=7 HP=3 F", [])
    sends("sam", "PLAY b 4 HP=7", ["NOTICE {alerts[1]}"])
    sends("sam", "PLAY b 5 F HP=3 SIDE SIDE HP=7", ["NOTICE {alerts[2]}"])
    sends("sam", "FIX b 2 F F", alerts.map(alert => "RETRACT {alert}"))
  })
}

test "the league mends the limits of a doubleheader, one game at a time" {
  with_full_rosters(tokens => {
    ok("league", "GAME c foxes owls sam 60 4")
    ok("sam", "PLAY c 1 {mia_pitches}")
    mistyped = near_limit("c", 4, 60)
    sends("sam", "PLAY c 2 F F F F F F F END", ["NOTICE {pitching("c")}", "NOTICE {mistyped}"])
    expect send("sam", "SHOW c").ends_with("\nlimit 60 warn 4")
    sends("league", "LIMIT c 6 4", [
      "RETRACT {mistyped}",
      "AMEND {near_limit("c", 4, 6)}",
      "AMEND {at_limit("c", 6)}",
    ])
    sends("league", "LIMIT c 6 4", [])
    for numbers in ["6 6", "6 0"] { refused("league", "LIMIT c {numbers}", "bad") }
    refused("league", "LIMIT c 6", "args")
    refused("league", "LIMIT zzz 6 4", "no_game")
    for game in ["c", "zzz"] { refused("sam", "LIMIT {game} 6 4", "denied") }

    // Mia pitches again in the afternoon.
    for line in [
      "DATE c 2027-04-03 10:00",
      "GAME d foxes owls sam 10 8",
      "DATE d 2027-04-03 14:00",
    ] {
      ok("league", line)
    }

    ok("sam", "PLAY d 1 {mia_pitches}")
    alerts = [near_limit("d", 8, 10), at_limit("d", 10), at_limit("d", 10, "top 1, time 2")]
    sends("sam", "PLAY d 2 F", ["NOTICE {pitching("d")}", "NOTICE {alerts[0]}"])
    sends("sam", "PLAY d 3 HP=3 HP=7", [])
    sends("sam", "PLAY d 4 F F", ["NOTICE {alerts[1]}"])
    sends("sam", "PLAY d 5 HP=3 HP=7", ["NOTICE {alerts[2]}"])
    sends("league", "LIMIT d 85 75", alerts[..].map(alert => "RETRACT {alert}"))

    power_loss()
    start([])
    log_in("later", tokens.sam)
    expect send("later", "SHOW d").ends_with("\nlimit 85 warn 75\ndate 2027-04-03 14:00")
  })
}

test "Gran knows of each of Mia's runs, however it's scored and whatever else she mutes" {
  with_full_rosters(_ => {
    ok("league", "GAME e owls foxes sam 85 75")
    for play in ["1 AWAY=7,2,3,4 HOME=1,2,3,4 AP=1 HP=1 START", "2 3B", "3 1B"] {
      ok("sam", "PLAY e {play}")
    }

    (triple, run) = ("e owls batted (top 1) #7 Mia triples", "e owls scored (top 1) #7 Mia scores")
    expect heard()
      == ["NOTICE e owls at_bat (top 1) #7 Mia is up to bat", "NOTICE {triple}", "NOTICE {run}"]
    ok("gran", "MUTE owls batted")
    sends("sam", "FIX e 2 HR", ["RETRACT {triple}"])
    sends("sam", "FIX e 2 GO", ["RETRACT {run}"])
    sends("sam", "FIX e 2 1B/B-H", ["AMEND {run}"])
    ok("gran", "UNMUTE owls batted")

    // The order comes round again.
    again = "(top 1, time 2) #7 Mia"
    sends("sam", "PLAY e 4 HR", ["NOTICE e owls on_deck {again} is on deck"])
    sends("sam", "PLAY e 5 GO", ["NOTICE e owls at_bat {again} is up to bat"])
    sends("sam", "PLAY e 6 GO", ["NOTICE e owls batted {again} grounds out"])
    sends("sam", "FIX e 6 HR", [
      "RETRACT e owls batted {again} grounds out",
      "AMEND e owls batted {again} hits a home run",
      "AMEND e owls scored {again} scores",
    ])
  })
}

test "Gran hears once that Mia is on deck for each turn, whenever a late arrival came" {
  with_full_rosters(_ => {
    ok("league", "GAME f owls foxes sam 85 75")
    sends("sam", "PLAY f 1 AWAY=1,7,3,4 HOME=1,2,3,4 AP=1 HP=1 START", [
      "NOTICE f owls on_deck (top 1) #7 Mia is on deck",
    ])
    for play in ["2 B", "3 AWAY=1,9,7,3,4", "4 GO"] { sends("sam", "PLAY f {play}", []) }
    sends("sam", "FIX f 2 AWAY=1,9,7,3,4 ; 3 B", [])
    sends("sam", "PLAY f 5 1B", ["NOTICE f owls at_bat (top 1) #7 Mia is up to bat"])
    sends("sam", "PLAY f 6 GO", ["NOTICE f owls batted (top 1) #7 Mia grounds out"])
    sends("sam", "PLAY f 7 HR HR HR", ["NOTICE f owls on_deck (top 1, time 2) #7 Mia is on deck"])
  })
}

// Mia has thrown five in a game whose limit was mistyped, and Gran has had no alert.
fn with_mistyped_limit(scenario: fn(Tokens)) {
  with_example(tokens => {
    ok("league", "GAME b foxes owls sam 850 75")
    sends("sam", "PLAY b 1 {lineups} HP=7 START F F F F F", ["NOTICE {pitching("b")}"])
    scenario(tokens)
  })
}

test "whatever fails, a limit is saved with its alerts or not at all" {
  with_mistyped_limit(tokens => {
    reply = simulate(() => send("league", "LIMIT b 5 4"))

    wait(10s)  // A slow disk may still be saving it.
    log_in("later", tokens.gran)
    board = send("later", "SHOW b")
    feed = send("later", "LISTEN")
    was_saved = board.ends_with("limit 5 warn 4") and feed.ends_with(at_limit("b", 5))
    was_dropped = board.ends_with("limit 850 warn 75") and feed.ends_with(pitching("b"))
    expect was_saved or (was_dropped and reply != "OK")
  })
}

test "a limit that races with a pitch and a date gives each alert once" {
  with_mistyped_limit(_ => {
    log_in("office", league_token)
    replies = simulate(only: [], () => {
      tasks.all(
        () => send("sam", "PLAY b 2 F"),
        () => send("league", "LIMIT b 6 4"),
        () => send("office", "DATE b 2027-04-03 10:00"),
      )
    })

    expect replies == ("OK", "OK", "OK")
    [warning, stop] = heard() else panic("Gran gets two lines")
    expect warning == "AMEND {near_limit("b", 4, 6)}"
    expect stop == "AMEND {at_limit("b", 6)}" or stop == "NOTICE {at_limit("b", 6)}"
    expect send("sam", "SHOW b").ends_with("\nlimit 6 warn 4\ndate 2027-04-03 10:00")
  })
}
