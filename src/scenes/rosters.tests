// Who is on a team, and who is approved for it.
import tasks
import server/scenarios
import ./clients { ok, receive, send }
import ./leagues { with_game }

with scenarios

test "when two children are given the same jersey at once, the one who got OK has it" {
  with_game(_ => {
    ok("league", "COACH owls sam")
    replies = simulate(only: [], () => {
      tasks.all(() => send("sam", "PLAYER owls 7 Zoe"), () => send("league", "PLAYER owls 7 Cy"))
    })

    expect replies is ("OK", "ERR exists") | ("ERR exists", "OK")
    expect send("gran", "ROSTER owls")
      .ends_with(if replies.0 == "OK" { "\n7 Zoe" } else { "\n7 Cy" })
  })
}

test "a listener stops hearing when their approval or their token is taken back" {
  with_game(_ => {
    expect send("league", "LISTEN") == "ERR denied"
    expect send("gran", "LISTEN") == "OK 3"
    ok("league", "REVOKE owls gran")
    ok("sam", "PLAY g 2 GO GO")
    expect receive("gran") == ""

    _ = send("league", "TOKEN gran")
    expect receive("gran") == "BYE signed_out"
  })
}

test "a follow that races with a revocation doesn't outlive it" {
  with_game(_ => {
    _ = simulate(only: [], () => {
      tasks.all(() => send("gran", "FOLLOW owls LEAD"), () => send("league", "REVOKE owls gran"))
    })

    expect send("gran", "FOLLOWS") == "OK 0"
  })
}
