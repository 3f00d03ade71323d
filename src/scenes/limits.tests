// A game's pitch limit, and the alerts that it brings.
import tasks
import server/scenarios { power_loss, start, wait }
import /src/main { league_token }
import ./clients { heard, log_in, ok, refused, send, sends }
import ./leagues { Tokens, mia_pitches, with_example, with_full_rosters }
import ./mia { at_limit, near_limit, needs_rest, pitching }

with scenarios

test "Gran is told each time that Mia comes back past the limit" {
  with_full_rosters(_ => {
    ok("league", "GAME b foxes owls sam 4 3")
    ok("sam", "PLAY b 1 {mia_pitches}")
    alerts = ["top 1", "top 1, time 2", "top 2"][..].map(when => at_limit("b", 4, when))
    sends("sam", "PLAY b 2 F F F F", [
      "NOTICE {pitching("b")}",
      "NOTICE {near_limit("b", 3, 4)}",
      "NOTICE {alerts[0]}",
    ])
    sends("sam", "PLAY b 3 HP=7 HP=3 F", [])
    sends("sam", "PLAY b 4 HP=7", ["NOTICE {alerts[1]}"])
    sends("sam", "PLAY b 5 F HP=3 SIDE SIDE HP=7", ["NOTICE {alerts[2]}"])
    sends("sam", "FIX b 2 F F", alerts.map(alert => "RETRACT {alert}"))
  })
}

test "the league mends the limits of a doubleheader, one game at a time" {
  with_full_rosters(tokens => {
    ok("league", "GAME c foxes owls sam 60 4")
    ok("sam", "PLAY c 1 {mia_pitches}")
    mistyped = near_limit("c", 4, 60)
    sends("sam", "PLAY c 2 F F F F F F F END", ["NOTICE {pitching("c")}", "NOTICE {mistyped}"])
    expect send("sam", "SHOW c").ends_with("\nlimit 60 warn 4")
    sends("league", "LIMIT c 6 4", [
      "RETRACT {mistyped}",
      "AMEND {near_limit("c", 4, 6)}",
      "AMEND {at_limit("c", 6)}",
    ])
    sends("league", "LIMIT c 6 4", [])
    for numbers in ["6 6", "6 0"] { refused("league", "LIMIT c {numbers}", "bad") }
    refused("league", "LIMIT c 6", "args")
    refused("league", "LIMIT zzz 6 4", "no_game")
    for game in ["c", "zzz"] { refused("sam", "LIMIT {game} 6 4", "denied") }

    // Mia pitches again in the afternoon.
    for line in [
      "DATE c 2027-04-03 10:00",
      "GAME d foxes owls sam 10 8",
      "DATE d 2027-04-03 14:00",
    ] {
      ok("league", line)
    }

    ok("sam", "PLAY d 1 {mia_pitches}")
    alerts = [near_limit("d", 8, 10), at_limit("d", 10), at_limit("d", 10, "top 1, time 2")]
    sends("sam", "PLAY d 2 F", ["NOTICE {pitching("d")}", "NOTICE {alerts[0]}"])
    sends("sam", "PLAY d 3 HP=3 HP=7", [])
    sends("sam", "PLAY d 4 F F", ["NOTICE {alerts[1]}"])
    sends("sam", "PLAY d 5 HP=3 HP=7", ["NOTICE {alerts[2]}"])
    sends("league", "LIMIT d 85 75", alerts[..].map(alert => "RETRACT {alert}"))

    power_loss()
    start([])
    log_in("later", tokens.sam)
    expect send("later", "SHOW d").ends_with("\nlimit 85 warn 75\ndate 2027-04-03 14:00")
  })
}

test "a pitcher's alerts come in order, and a new limit replaces those that it makes false" {
  with_full_rosters(_ => {
    ok("league", "REST owls 2:1")
    for (game, date) in [("e", "02 10:00"), ("f", "03 10:00"), ("g", "03 14:00")] {
      ok("league", "GAME {game} foxes owls sam 3 2")
      ok("league", "DATE {game} 2027-04-{date}")
    }

    sends("sam", "PLAY e 1 {mia_pitches} F F", [
      "NOTICE {pitching("e")}",
      "NOTICE {near_limit("e", 2, 3)}",
    ])
    sends("sam", "PLAY f 1 {mia_pitches} F F F", [
      "NOTICE {needs_rest("f", "2027-04-04")}",
      "NOTICE {pitching("f")}",
      "NOTICE {near_limit("f", 2, 3)}",
      "NOTICE {at_limit("f", 3)}",
    ])

    (put_in, brought_back) = (at_limit("g", 3), at_limit("g", 3, "top 1, time 2"))
    sends("sam", "PLAY g 1 {mia_pitches} HP=3 HP=7 F", [
      "NOTICE {needs_rest("g", "2027-04-04")}",
      "NOTICE {put_in}",
      "NOTICE {brought_back}",
      "NOTICE {pitching("g")}",
    ])
    sends("league", "LIMIT g 5 3", [
      "RETRACT {put_in}",
      "RETRACT {brought_back}",
      "AMEND {near_limit("g", 3, 5)}",
    ])
  })
}

// Mia has thrown five in a game whose limit was mistyped, and Gran has had no alert.
fn with_mistyped_limit(scenario: fn(Tokens)) {
  with_example(tokens => {
    ok("league", "GAME b foxes owls sam 850 75")
    sends("sam", "PLAY b 1 AWAY=4,9 HOME=3,7 AP=9 HP=7 START F F F F F", ["NOTICE {pitching("b")}"])
    scenario(tokens)
  })
}

test "whatever fails, a limit is saved with its alerts or not at all" {
  with_mistyped_limit(tokens => {
    reply = simulate(() => send("league", "LIMIT b 5 4"))

    wait(10s)  // A slow disk may still be saving it.
    log_in("later", tokens.gran)
    board = send("later", "SHOW b")
    feed = send("later", "LISTEN")
    was_saved = board.ends_with("limit 5 warn 4") and feed.ends_with(at_limit("b", 5))
    was_dropped = board.ends_with("limit 850 warn 75") and feed.ends_with(pitching("b"))
    expect was_saved or (was_dropped and reply != "OK")
  })
}

test "a limit that races with a pitch and a date gives each alert once" {
  with_mistyped_limit(_ => {
    log_in("office", league_token)
    replies = simulate(only: [], () => {
      tasks.all(
        () => send("sam", "PLAY b 2 F"),
        () => send("league", "LIMIT b 6 4"),
        () => send("office", "DATE b 2027-04-03 10:00"),
      )
    })

    expect replies == ("OK", "OK", "OK")
    [warning, stop] = heard() else panic("Gran gets two lines")
    expect warning == "AMEND {near_limit("b", 4, 6)}"
    expect stop == "AMEND {at_limit("b", 6)}" or stop == "NOTICE {at_limit("b", 6)}"
    expect send("sam", "SHOW b").ends_with("\nlimit 6 warn 4\ndate 2027-04-03 10:00")
  })
}
