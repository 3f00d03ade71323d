// Dated games, and what a pitcher brings from one to the next.
import tasks
import server/scenarios { power_loss, start, wait }
import /src/main { league_token }
import ./clients { heard, log_in, ok, refused, send, sends }
import ./leagues { Tokens, with_example }
import ./mia { at_limit, near_limit, needs_rest, pitching }

with scenarios

const lineups = "AWAY=4,9 HOME=3,7 AP=9"

fn mia_on(day: Str, connection: Str = "gran") -> Text {
  send(connection, "ARMS owls {day}").lines()[2]
}

// The Owls host two games on Saturday and one on Monday, each with a warning at 8 pitches of 10.
// Five pitches earn a day off, and ten earn three.
fn with_weekend(scenario: fn(Tokens)) {
  with_example(tokens => {
    for game in ["am", "pm", "mon"] { ok("league", "GAME {game} foxes owls sam 10 8") }
    for date in ["am 2027-04-03 10:00", "pm 2027-04-03 14:00", "mon 2027-04-05 18:00"] {
      ok("league", "DATE {date}")
    }

    ok("league", "REST owls 5:1 10:3")
    scenario(tokens)
  })
}

test "only the league sets dates and rest steps, and they have to make sense" {
  with_weekend(_ => {
    for date in ["2027-02-29 10:00", "2027-04-03 24:00"] {
      refused("league", "DATE am {date}", "bad")
    }

    for steps in ["10:1 5:3", "5:2 10:2", "5:15"] { refused("league", "REST owls {steps}", "bad") }
    refused("league", "REST owls", "args")
    refused("league", "DATE zzz 2027-04-03 10:00", "no_game")
    refused("league", "REST cats 5:1", "no_team")
    for line in ["DATE am 2027-04-04 10:00", "REST owls 5:1"] { refused("sam", line, "denied") }
    expect send("sam", "SHOW am").ends_with("\ndate 2027-04-03 10:00")
    expect not send("sam", "SHOW sat").contains("date")
  })
}

// ## A doubleheader

// Mia throws six in the morning and four in the afternoon.
fn pitch_saturday() {
  for play in ["1 {lineups} HP=7 START", "2 F F F F F F", "3 END"] { ok("sam", "PLAY am {play}") }
  for play in ["1 {lineups} HP=7 START", "2 F F F F"] { ok("sam", "PLAY pm {play}") }
  _ = heard()
}

// Mia is put in on Monday and taken out again, and doesn't throw.
fn put_in_on_monday() {
  ok("sam", "PLAY mon 1 {lineups} HP=3 START HP=7 HP=3")
  _ = heard()
}

test "the warning and the limit go by the day's pitches, and SHOW by the game's" {
  with_weekend(_ => {
    for play in ["1 {lineups} HP=7 START", "2 F F F F F F", "3 END"] { ok("sam", "PLAY am {play}") }
    expect heard() == ["NOTICE {pitching("am")}"]
    for play in ["1 {lineups} HP=7 START", "2 F F"] { ok("sam", "PLAY pm {play}") }
    expect heard() == ["NOTICE {pitching("pm")}", "NOTICE {near_limit("pm", 8, 10)}"]
    sends("sam", "PLAY pm 3 F F", ["NOTICE {at_limit("pm", 10)}"])
    expect send("sam", "SHOW pm").lines().has("pitches owls 7 thrown 4")
  })
}

test "ARMS gives a day's total and the rest that it earns, to those who may see the team" {
  with_weekend(_ => {
    pitch_saturday()
    expect send("gran", "ARMS owls 2027-04-03")
      == "OK 2\n3 thrown 0 rested Ana\n7 thrown 10 rested Mia"
    for day in ["2027-04-04", "2027-04-06"] {
      expect mia_on(day) == "7 thrown 0 back 2027-04-07 Mia"
    }

    expect mia_on("2027-04-07") == "7 thrown 0 rested Mia"
    refused("gran", "ARMS foxes 2027-04-03", "denied")
    refused("sam", "ARMS owls 2027-04-03", "denied")
    expect send("league", "ARMS foxes 2027-04-03").lines().has("9 thrown 0 rested Cy")
  })
}

test "a child who is owed rest is announced the first time that they're put in" {
  with_weekend(_ => {
    pitch_saturday()
    for play in ["1 {lineups} HP=3 START", "2 HP=7"] { ok("sam", "PLAY mon {play}") }
    expect heard() == ["NOTICE {needs_rest("mon", "2027-04-07")}"]
    sends("sam", "PLAY mon 3 HP=3 HP=7 HP=3", [])
  })
}

test "a FIX of one game retracts what it makes false in later ones" {
  with_weekend(_ => {
    pitch_saturday()
    put_in_on_monday()
    sends("sam", "FIX am 2 F F F F F", [
      "RETRACT {at_limit("pm", 10)}",
      "RETRACT {needs_rest("mon", "2027-04-07")}",
    ])
  })
}

// ## New steps and new dates

// Mia threw five and then four on Saturday, and was put in on Monday, when she owed no rest.
fn with_nine_pitches(scenario: fn(Tokens)) {
  with_weekend(tokens => {
    pitch_saturday()
    put_in_on_monday()
    ok("sam", "FIX am 2 F F F F F")
    _ = heard()
    scenario(tokens)
  })
}

test "new steps amend a game that has been played, and clearing them ends the rest" {
  with_nine_pitches(_ => {
    sends("league", "REST owls 5:2", ["AMEND {needs_rest("mon", "2027-04-06")}"])
    sends("league", "REST owls NONE", ["RETRACT {needs_rest("mon", "2027-04-06")}"])
    expect mia_on("2027-04-05") == "7 thrown 0 rested Mia"
  })
}

test "a game that's moved goes by the pitches and the rest of its new day" {
  with_nine_pitches(_ => {
    ok("league", "REST owls 5:2")
    _ = heard()
    sends("league", "DATE mon 2027-04-03 18:00", [
      "RETRACT {needs_rest("mon", "2027-04-06")}",
      "AMEND {near_limit("mon", 9, 10)}",
    ])
    sends("sam", "PLAY mon 2 HP=7 F", ["NOTICE {pitching("mon")}", "NOTICE {at_limit("mon", 10)}"])
  })
}

// The same, but Monday's game was moved to Saturday evening, and Mia threw her tenth in it. Five
// pitches now earn two days off.
fn with_three_games_in_a_day(scenario: fn(Tokens)) {
  with_nine_pitches(tokens => {
    for line in ["REST owls 5:2", "DATE mon 2027-04-03 18:00"] { ok("league", line) }
    ok("sam", "PLAY mon 2 HP=7 F")
    _ = heard()
    scenario(tokens)
  })
}

test "a day's games go in order of time, and then of name" {
  with_three_games_in_a_day(_ => {
    (in_am, in_pm) = (near_limit("am", 8, 10), near_limit("pm", 8, 10))
    sends("league", "DATE pm 2027-04-03 09:00", ["RETRACT {in_pm}", "AMEND {in_am}"])
    sends("league", "DATE pm 2027-04-03 10:00", ["RETRACT {in_am}", "AMEND {in_pm}"])
  })
}

test "dates, steps and pitches outlast a power failure, and a move's retractions outlast a follow" {
  with_three_games_in_a_day(tokens => {
    last: Text = send("sam", "LISTEN").trim_prefix("OK ")
    power_loss()
    start([])
    log_in("later", tokens.gran)
    log_in("office", league_token)
    expect send("later", "LISTEN {last}") == "OK {last}"
    expect mia_on("2027-04-05", "later") == "7 thrown 0 back 2027-04-06 Mia"

    ok("later", "UNFOLLOW owls 7")
    ok("office", "DATE am 2027-03-01 10:00")
    expect heard("later") == [
      "RETRACT {near_limit("pm", 8, 10)}",
      "RETRACT {near_limit("mon", 9, 10)}",
      "RETRACT {at_limit("mon", 10)}",
    ]
    ok("office", "REST owls NONE")
    expect mia_on("2027-04-05", "later") == "7 thrown 0 rested Mia"
  })
}

// ## Faults and races

// Mia has thrown ten on Saturday, and Gran has been told that she needs rest on Monday.
fn with_tired_mia(scenario: fn(Tokens)) {
  with_weekend(tokens => {
    ok("sam", "PLAY am 1 {lineups} HP=7 START F F F F F")
    ok("sam", "PLAY am 2 F F F F F")
    ok("sam", "PLAY mon 1 {lineups} HP=7 START")
    expect heard().last() == "NOTICE {needs_rest("mon", "2027-04-07")}"
    scenario(tokens)
  })
}

test "whatever fails, a change is saved with what it does to other games or not at all" {
  with_tired_mia(tokens => {
    (sender, line) = each(
      ("sam", "FIX am 2"),
      ("league", "DATE am 2027-03-01 10:00"),
      ("league", "REST owls NONE"),
    )
    reply = simulate(() => send(sender, line))

    wait(10s)  // A slow disk may still be saving it.
    log_in("later", tokens.gran)
    mia = mia_on("2027-04-05", "later")
    was_retracted = send("later", "LISTEN")
      .lines()
      .any(it => it.starts_with("RETRACT") and it.ends_with(needs_rest("mon", "2027-04-07")))
    was_saved = mia == "7 thrown 0 rested Mia" and was_retracted
    was_dropped = mia == "7 thrown 0 back 2027-04-07 Mia" and not was_retracted
    expect was_saved or (was_dropped and reply != "OK")
  })
}

test "a play, a move and new steps that race leave the same notice standing" {
  with_tired_mia(tokens => {
    log_in("office", league_token)
    replies = simulate(only: [], () => {
      tasks.all(
        () => send("sam", "PLAY am 3 F"),
        () => send("league", "DATE am 2027-04-04 10:00"),
        () => send("office", "REST owls 10:2 11:5"),
      )
    })

    expect replies == ("OK", "OK", "OK")
    lines = heard()
    expect lines.first() == "RETRACT {needs_rest("mon", "2027-04-07")}"
    expect lines.last() == "AMEND {needs_rest("mon", "2027-04-10")}"
    expect lines.count(line => line.starts_with("RETRACT")) * 2 == lines.size
    log_in("phone", tokens.gran)
    expect mia_on("2027-04-05", "phone") == "7 thrown 0 back 2027-04-10 Mia"
  })
}
