// Muting one kind of notice.
import tasks
import server/scenarios { close, power_loss, send_sigterm, start, wait }
import /src/main { league_token }
import ./clients { heard, join, log_in, ok, receive, refused, send, sends }
import ./leagues {
  Tokens, example_feed, mia_at_bat, mia_on_deck, with_example, with_full_rosters, with_game,
}

with scenarios

test "MUTES lists each mute once, and a mute ends no follow" {
  with_example(_ => {
    for kind in ["on_deck", "on_deck", "at_bat"] { ok("gran", "MUTE owls {kind}") }
    expect send("gran", "MUTES") == "OK 2\nowls at_bat\nowls on_deck"
    expect send("gran", "FOLLOWS") == "OK 1\nowls 7"
  })
}

test "a MUTE needs a routine kind and an approval, and an UNMUTE needs no approval" {
  with_example(_ => {
    for line in ["MUTE owls needs_rest", "UNMUTE owls homers"] { refused("gran", line, "bad") }
    refused("gran", "MUTE owls", "args")
    for team in ["foxes", "cats"] { refused("gran", "MUTE {team} at_bat", "denied") }
    ok("gran", "UNMUTE foxes at_bat")
  })
}

// Gran and Pop both follow Mia and are listening, and Gran has muted on_deck and at_bat. Mia has
// just come up and singled, and neither has read of it yet.
fn with_single(scenario: fn(Tokens)) {
  with_full_rosters(tokens => {
    for kind in ["on_deck", "at_bat"] { ok("gran", "MUTE owls {kind}") }
    _ = join("pop")
    for line in ["APPROVE owls pop", "GAME sun owls foxes sam 85 75"] { ok("league", line) }
    ok("pop", "FOLLOW owls 7")
    expect send("pop", "LISTEN") == "OK 18"
    for play in ["1 AWAY=3,7,5,8 HOME=4,9 AP=3 HP=9 START", "2 GO", "3 1B"] {
      ok("sam", "PLAY sun {play}")
    }

    scenario(tokens)
  })
}

const single = "sun owls batted (top 1) #7 Mia singles"
const run = "sun owls scored (top 1) #7 Mia scores"

fn skip_what_was_sent() {
  for listener in ["gran", "pop"] { _ = heard(listener) }
}

test "Gran isn't sent the kinds that she has muted, and Pop still is" {
  with_single(_ => {
    expect heard() == ["NOTICE {single}"]
    expect heard("pop") == [
      "NOTICE sun owls on_deck (top 1) #7 Mia is on deck",
      "NOTICE sun owls at_bat (top 1) #7 Mia is up to bat",
      "NOTICE {single}",
    ]
  })
}

test "a mute makes no difference to the correction of another kind" {
  with_single(_ => {
    skip_what_was_sent()
    correction: List<Text> = ["RETRACT {single}", "AMEND sun owls batted (top 1) #7 Mia doubles"]
    sends("sam", "FIX sun 3 2B", correction)
    expect heard("pop") == correction
  })
}

test "a muted notice's retraction is skipped too, and UNMUTE brings only what comes after it" {
  with_single(_ => {
    ok("sam", "FIX sun 3 2B")
    skip_what_was_sent()
    ok("gran", "MUTE owls scored")
    for line in ["PLAY sun 4 HR", "FIX sun 4 1B"] { sends("sam", line, []) }
    expect heard("pop") == ["NOTICE {run}", "RETRACT {run}"]

    sends("gran", "UNMUTE owls scored", [])
    sends("sam", "PLAY sun 5 1B", ["NOTICE {run}"])
    expect heard("pop")
      == ["NOTICE {run}", "NOTICE sun owls on_deck (top 1, time 2) #7 Mia is on deck"]
  })
}

test "a mute covers a follow that starts later" {
  with_single(_ => {
    ok("sam", "PLAY sun 4 1-H")
    skip_what_was_sent()
    for line in ["MUTE owls lead", "FOLLOW owls LEAD"] { ok("gran", line) }
    sends("sam", "PLAY sun 5 SIDE HR END", ["NOTICE sun owls final (game over) owls tie 1-1"])
  })
}

test "mutes, and the feed that they left, outlast a power failure but not a revocation" {
  with_single(tokens => {
    log_in("phone", tokens.gran)
    for (connection, line) in [
      ("sam", "FIX sun 3 2B"),
      ("phone", "MUTE owls scored"),
      ("sam", "PLAY sun 4 HR"),
      ("sam", "FIX sun 4 1B"),
      ("phone", "UNMUTE owls scored"),
      ("sam", "PLAY sun 5 1B"),
      ("phone", "MUTE owls lead"),
      ("phone", "FOLLOW owls LEAD"),
      ("sam", "PLAY sun 6 SIDE HR END"),
    ] {
      ok(connection, line)
    }

    had = "{example_feed("Mia")}\n{receive("gran")}"
    power_loss()
    start([])
    log_in("later", tokens.gran)
    expect send("later", "MUTES") == "OK 3\nowls at_bat\nowls lead\nowls on_deck"
    expect send("later", "LISTEN").lines()[1..] == had.lines()

    log_in("office", league_token)
    for verb in ["REVOKE", "APPROVE"] { ok("office", "{verb} owls gran") }
    expect send("later", "MUTES") == "OK 0"
  })
}

test "follows and mutes that have ended still decide who gets a retraction after a restart" {
  with_full_rosters(tokens => {
    ok("league", "GAME h owls foxes sam 85 75")
    sends("sam", "PLAY h 1 AWAY=7,2,3,4 HOME=1,2,3,4 AP=1 HP=1 START", [
      "NOTICE h owls at_bat (top 1) #7 Mia is up to bat",
    ])
    ok("gran", "MUTE owls batted")
    sends("sam", "PLAY h 2 3B", [])
    ok("gran", "UNMUTE owls batted")
    sends("sam", "PLAY h 3 1B", ["NOTICE h owls scored (top 1) #7 Mia scores"])
    for line in ["UNFOLLOW owls 7", "MUTE owls scored"] { ok("gran", line) }
    feed = send("gran", "LISTEN")

    close("gran")
    send_sigterm()
    start([])
    log_in("gran", tokens.gran)
    log_in("sam-again", tokens.sam)
    expect send("gran", "LISTEN") == feed
    expect send("gran", "MUTES") == "OK 1\nowls scored"
    sends("sam-again", "FIX h 2 GO", ["RETRACT h owls scored (top 1) #7 Mia scores"])
  })
}

test "a mute holds on all of an account's connections, and with a new token" {
  with_game(tokens => {
    expect send("gran", "LISTEN") == "OK 3"
    log_in("phone", tokens.gran)
    ok("phone", "MUTE owls on_deck")
    ok("sam", "PLAY g 2 GO GO")
    expect receive("gran") == mia_at_bat

    log_in("tablet", send("league", "TOKEN gran").trim_prefix("OK "))
    expect send("tablet", "MUTES") == "OK 1\nowls on_deck"
    expect send("tablet", "LISTEN") == "OK 10\n{mia_at_bat}"
  })
}

test "a notice that races with a mute is in the feed for good and is retracted, or is neither" {
  with_game(tokens => {
    log_in("phone", tokens.gran)
    expect send("gran", "LISTEN") == "OK 3"
    replies = simulate(only: [], () => {
      tasks.all(() => send("sam", "PLAY g 2 GO"), () => send("phone", "MUTE owls on_deck"))
    })

    expect replies == ("OK", "OK")
    ok("sam", "FIX g 2 B")
    live = receive("gran")
    expect live == ""
      or live == "{mia_on_deck}\nRETRACT 10 7 g owls on_deck (top 1) #3 Mia is on deck"
    expect send("phone", "LISTEN") == "OK 10\n{live}".trim_end()
  })
}

test "a mute that races with a revocation doesn't outlive it" {
  with_game(_ => {
    _ = simulate(only: [], () => {
      tasks.all(() => send("gran", "MUTE owls out"), () => send("league", "REVOKE owls gran"))
    })

    expect send("gran", "MUTES") == "OK 0"
  })
}

test "whatever fails, a mute that got OK holds, and the feed agrees with MUTES" {
  with_game(tokens => {
    reply = simulate(() => send("gran", "MUTE owls on_deck"))

    wait(10s)  // A slow disk may still be saving it.
    log_in("sam-again", tokens.sam)
    log_in("later", tokens.gran)
    ok("sam-again", "PLAY g 2 GO")
    seen = (send("later", "MUTES"), send("later", "LISTEN"))
    was_saved = seen == ("OK 1\nowls on_deck", "OK 7")
    was_dropped = seen == ("OK 0", "OK 7\n{mia_on_deck}")
    expect was_saved or (was_dropped and reply != "OK")
  })
}
