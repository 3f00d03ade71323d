// Who is on a team, and who is approved for it.
import tasks
import server/scenarios { power_loss, start }
import ./clients { join, log_in, ok, receive, refused, send, sends }
import ./leagues { Tokens, example_feed, with_example, with_full_rosters, with_game }

with scenarios

// README.md's example, where Kim coaches the Owls.
fn with_coach(scenario: fn(Tokens)) {
  with_example(tokens => {
    _ = join("kim")
    ok("league", "COACH owls kim")
    scenario(tokens)
  })
}

test "a jersey that's in use on a team can't be given to another child" {
  with_coach(_ => {
    for name in ["Zoe", "mia"] { refused("kim", "PLAYER owls 7 {name}", "exists") }
    for line in ["PLAYER owls 7 Mia", "PLAYER owls 17 Zoe"] { ok("kim", line) }
    ok("league", "PLAYER foxes 7 Zoe")
    expect send("kim", "ROSTER owls") == "OK 3\n3 Ana\n7 Mia\n17 Zoe"
  })
}

test "only a team's coach or the league renames a child, and only one who is on its roster" {
  with_coach(_ => {
    refused("kim", "RENAME owls 8 Al", "no_player")
    refused("kim", "RENAME owls 7", "args")
    for player in ["foxes 4", "foxes 5", "cats 4"] {
      refused("kim", "RENAME {player} Al", "denied")
    }

    refused("gran", "RENAME owls 7 Al", "denied")
    refused("league", "RENAME cats 4 Al", "no_team")
  })
}

test "a mended name sends nothing, and replaces the old one in old notices and new" {
  with_coach(_ => {
    sends("kim", "RENAME owls 7 Mia Lopez", [])
    expect send("gran", "LISTEN") == "OK 18\n{example_feed("Mia Lopez")}"
    refused("kim", "PLAYER owls 7 Mia", "exists")
    sends("sam", "PLAY sat 4 2-H", ["NOTICE sat owls scored (top 1) #7 Mia Lopez scores"])
  })
}

test "a new player and a mended name outlast a power failure" {
  with_coach(tokens => {
    for line in ["PLAYER owls 17 Zoe", "RENAME owls 7 Mia Lopez"] { ok("kim", line) }
    power_loss()
    start([])
    log_in("later", tokens.gran)
    expect send("later", "ROSTER owls") == "OK 3\n3 Ana\n7 Mia Lopez\n17 Zoe"
  })
}

test "when two children are given the same jersey at once, the one who got OK has it" {
  with_game(_ => {
    ok("league", "COACH owls sam")
    replies = simulate(only: [], () => {
      tasks.all(() => send("sam", "PLAYER owls 7 Zoe"), () => send("league", "PLAYER owls 7 Cy"))
    })

    expect replies is ("OK", "ERR exists") | ("ERR exists", "OK")
    expect send("gran", "ROSTER owls")
      .ends_with(if replies.0 == "OK" { "\n7 Zoe" } else { "\n7 Cy" })
  })
}

test "a listener stops hearing when their approval or their token is taken back" {
  with_game(_ => {
    expect send("league", "LISTEN") == "ERR denied"
    expect send("gran", "LISTEN") == "OK 3"
    ok("league", "REVOKE owls gran")
    ok("sam", "PLAY g 2 GO GO")
    expect receive("gran") == ""

    _ = send("league", "TOKEN gran")
    expect receive("gran") == "BYE signed_out"
  })
}

test "a coach can approve someone whom the league revoked, whose follows stay ended" {
  with_full_rosters(_ => {
    _ = join("kim")
    for line in ["COACH owls kim", "REVOKE owls gran"] { ok("league", line) }
    ok("kim", "APPROVE owls gran")
    expect send("gran", "ROSTER owls").starts_with("OK 9\n")
    expect send("gran", "FOLLOWS") == "OK 0"
  })
}

test "a follow that races with a revocation doesn't outlive it" {
  with_game(_ => {
    _ = simulate(only: [], () => {
      tasks.all(() => send("gran", "FOLLOW owls LEAD"), () => send("league", "REVOKE owls gran"))
    })

    expect send("gran", "FOLLOWS") == "OK 0"
  })
}
