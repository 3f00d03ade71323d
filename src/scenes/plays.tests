// Plays and their corrections.
import tasks
import server/scenarios { wait }
import ./clients { log_in, ok, receive, send }
import ./leagues { mia_on_deck, with_game }

with scenarios

test "when two devices send the same play number at once, it counts once" {
  with_game(tokens => {
    log_in("tablet", tokens.sam)
    expect send("gran", "LISTEN") == "OK 3"
    other = each("GO", "FO")
    (first, second) = simulate(only: [], () => {
      tasks.all(() => send("sam", "PLAY g 2 GO"), () => send("tablet", "PLAY g 2 {other}"))
    })

    expect [first, second].sorted() == [if other == "GO" { "OK" } else { "ERR taken" }, "OK"]
    expect receive("gran") == mia_on_deck
  })
}

test "whatever fails, a play that's sent again counts once, and its notice comes once" {
  with_game(tokens => {
    reply = simulate(() => send("sam", "PLAY g 2 GO"))

    log_in("sam-again", tokens.sam)
    if reply == "OK" { expect send("sam-again", "PLAYS g").ends_with("\n2 GO") }
    ok("sam-again", "PLAY g 2 GO")
    expect send("sam-again", "PLAYS g").ends_with("START\n2 GO")

    log_in("gran-again", tokens.gran)
    expect send("gran-again", "LISTEN") == "OK 7\n{mia_on_deck}"
  })
}

// This runs many times, each with a different fault inside `simulate`: a crash, a power loss, a
// full disk or a failed sync, at each write and sync in turn.
test "whatever fails, a correction is saved with its retractions or not at all, and OK means saved" {
  with_game(tokens => {
    ok("sam", "PLAY g 2 GO")
    reply = simulate(() => send("sam", "FIX g 2 B"))

    // If the connection was cut, a slow disk may still be saving it. That mustn't end between the
    // two reads below.
    wait(10s)
    log_in("sam-again", tokens.sam)
    log_in("gran-again", tokens.gran)
    plays = send("sam-again", "PLAYS g")
    heard = send("gran-again", "LISTEN")
    retraction = "RETRACT 10 7 g owls on_deck (top 1) #3 Mia is on deck"
    was_saved = plays.ends_with("\n2 B") and heard == "OK 10\n{mia_on_deck}\n{retraction}"
    was_dropped = plays.ends_with("\n2 GO") and heard == "OK 7\n{mia_on_deck}"
    expect was_saved or (was_dropped and reply != "OK")
  })
}

test "a correction that races with an unfollow and a revocation still reaches a listener, once" {
  with_game(tokens => {
    log_in("phone", tokens.gran)
    expect send("gran", "LISTEN") == "OK 3"
    ok("sam", "PLAY g 2 GO")
    expect receive("gran") == mia_on_deck

    replies = simulate(only: [], () => {
      tasks.all(
        () => send("sam", "FIX g 2 B"),
        () => send("phone", "UNFOLLOW owls 3"),
        () => send("league", "REVOKE owls gran"),
      )
    })

    // It has the words only if it went out before the revocation.
    expect replies == ("OK", "OK", "OK")
    expect receive("gran") is "RETRACT 10 7"
      | "RETRACT 10 7 g owls on_deck (top 1) #3 Mia is on deck"
    expect send("phone", "LISTEN") == "OK 10\nWITHHELD 7\nRETRACT 10 7"
  })
}
