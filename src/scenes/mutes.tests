// Muting one kind of notice.
import tasks
import server/scenarios { power_loss, start, wait }
import /src/main { league_token }
import ./clients { heard, join, log_in, ok, receive, refused, send }
import ./leagues { example_feed, mia_at_bat, mia_on_deck, with_example, with_game }

with scenarios

test "Gran mutes what she doesn't want, and Pop still gets it all" {
  with_example(tokens => {
    log_in("phone", tokens.gran)
    expect send("phone", "LISTEN 18") == "OK 18"
    for kind in ["on_deck", "on_deck", "at_bat"] { ok("gran", "MUTE owls {kind}") }
    expect send("gran", "MUTES") == "OK 2\nowls at_bat\nowls on_deck"
    expect send("gran", "FOLLOWS") == "OK 1\nowls 7"
    for line in ["MUTE owls needs_rest", "UNMUTE owls homers"] { refused("gran", line, "bad") }
    refused("gran", "MUTE owls", "args")
    for team in ["foxes", "cats"] { refused("gran", "MUTE {team} at_bat", "denied") }
    ok("gran", "UNMUTE foxes at_bat")

    // Mia comes up and singles.
    for line in ["PLAYER owls 5 Zoe", "PLAYER owls 8 Lou"] { ok("league", line) }
    _ = join("pop")
    for line in ["APPROVE owls pop", "GAME sun owls foxes sam 85 75"] { ok("league", line) }
    ok("pop", "FOLLOW owls 7")
    expect send("pop", "LISTEN") == "OK 18"
    for play in ["1 AWAY=3,7,5,8 HOME=4,9 AP=3 HP=9 START", "2 GO", "3 1B"] {
      ok("sam", "PLAY sun {play}")
    }

    single = "sun owls batted (top 1) #7 Mia singles"
    expect heard("pop") == [
      "NOTICE sun owls on_deck (top 1) #7 Mia is on deck",
      "NOTICE sun owls at_bat (top 1) #7 Mia is up to bat",
      "NOTICE {single}",
    ]
    expect heard() == ["NOTICE {single}"]

    // It was a double.
    ok("sam", "FIX sun 3 2B")
    correction: List<Text> = ["RETRACT {single}", "AMEND sun owls batted (top 1) #7 Mia doubles"]
    expect heard("pop") == correction
    expect heard() == correction

    // A run is called and taken back while runs are muted.
    run = "sun owls scored (top 1) #7 Mia scores"
    ok("gran", "MUTE owls scored")
    for line in ["PLAY sun 4 HR", "FIX sun 4 1B"] { ok("sam", line) }
    expect heard("pop") == ["NOTICE {run}", "RETRACT {run}"]
    expect heard() == []

    // She scores once they aren't.
    ok("gran", "UNMUTE owls scored")
    expect heard() == []
    ok("sam", "PLAY sun 5 1B")
    expect heard() == ["NOTICE {run}"]
    expect heard("pop")
      == ["NOTICE {run}", "NOTICE sun owls on_deck (top 1, time 2) #7 Mia is on deck"]

    // A mute covers a follow that starts later.
    for line in ["MUTE owls lead", "FOLLOW owls LEAD"] { ok("gran", line) }
    ok("sam", "PLAY sun 6 SIDE HR END")
    expect heard() == ["NOTICE sun owls final (game over) owls tie 1-1"]

    // It all outlasts a restart, but not a revocation.
    had = "{example_feed("Mia")}\n{receive("phone")}"
    power_loss()
    start([])
    log_in("later", tokens.gran)
    expect send("later", "MUTES") == "OK 3\nowls at_bat\nowls lead\nowls on_deck"
    expect send("later", "LISTEN").lines()[1..] == had.lines()

    log_in("office", league_token)
    for verb in ["REVOKE", "APPROVE"] { ok("office", "{verb} owls gran") }
    expect send("later", "MUTES") == "OK 0"
  })
}

test "a mute holds on all of an account's connections, and with a new token" {
  with_game(tokens => {
    expect send("gran", "LISTEN") == "OK 3"
    log_in("phone", tokens.gran)
    ok("phone", "MUTE owls on_deck")
    ok("sam", "PLAY g 2 GO GO")
    expect receive("gran") == mia_at_bat

    log_in("tablet", send("league", "TOKEN gran").trim_prefix("OK "))
    expect send("tablet", "MUTES") == "OK 1\nowls on_deck"
    expect send("tablet", "LISTEN") == "OK 10\n{mia_at_bat}"
  })
}

test "a notice that races with a mute is in the feed for good and is retracted, or is neither" {
  with_game(tokens => {
    log_in("phone", tokens.gran)
    expect send("gran", "LISTEN") == "OK 3"
    replies = simulate(only: [], () => {
      tasks.all(() => send("sam", "PLAY g 2 GO"), () => send("phone", "MUTE owls on_deck"))
    })

    expect replies == ("OK", "OK")
    ok("sam", "FIX g 2 B")
    live = receive("gran")
    expect live == ""
      or live == "{mia_on_deck}\nRETRACT 10 7 g owls on_deck (top 1) #3 Mia is on deck"
    expect send("phone", "LISTEN") == "OK 10\n{live}".trim_end()
  })
}

test "a mute that races with a revocation doesn't outlive it" {
  with_game(_ => {
    _ = simulate(only: [], () => {
      tasks.all(() => send("gran", "MUTE owls out"), () => send("league", "REVOKE owls gran"))
    })

    expect send("gran", "MUTES") == "OK 0"
  })
}

test "whatever fails, a mute that got OK holds, and the feed agrees with MUTES" {
  with_game(tokens => {
    reply = simulate(() => send("gran", "MUTE owls on_deck"))

    wait(10s)  // A slow disk may still be saving it.
    log_in("sam-again", tokens.sam)
    log_in("later", tokens.gran)
    ok("sam-again", "PLAY g 2 GO")
    seen = (send("later", "MUTES"), send("later", "LISTEN"))
    was_saved = seen == ("OK 1\nowls on_deck", "OK 7")
    was_dropped = seen == ("OK 0", "OK 7\n{mia_on_deck}")
    expect was_saved or (was_dropped and reply != "OK")
  })
}
