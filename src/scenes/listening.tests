// How a feed reaches a family.
import server/scenarios { close, power_loss, start, wait }
import ./clients { log_in, ok, receive, send }
import ./leagues { mia_at_bat, mia_on_deck, with_game }

with scenarios

test "a listener is told at once, however long they've waited, and can still send requests" {
  with_game(_ => {
    expect send("gran", "LISTEN") == "OK 3"
    ok("sam", "PLAY g 2 GO")
    expect receive("gran") == mia_on_deck

    wait(1h, jumps: 2)
    ok("sam", "PING")
    wait(90m, jumps: 2)
    ok("sam", "PLAY g 3 GO")
    expect receive("gran") == mia_at_bat
    expect send("gran", "FOLLOWS") == "OK 1\nowls 3"
  })
}

test "a listener hears about a team that they join later" {
  with_game(_ => {
    expect send("gran", "LISTEN") == "OK 3"
    ok("league", "APPROVE foxes gran")
    ok("gran", "FOLLOW foxes 1")
    ok("sam", "PLAY g 2 B")
    expect receive("gran") == "NOTICE 4 g foxes pitching (top 1) #1 Ana is pitching"
  })
}

test "notices wait for someone who is offline, even through a power failure" {
  with_game(tokens => {
    close("gran")
    ok("sam", "PLAY g 2 GO GO")
    power_loss()
    start([])

    log_in("later", tokens.gran)
    expect send("later", "LISTEN 11") == "ERR gap"
    expect send("later", "LISTEN") == "OK 10\n{mia_on_deck}\n{mia_at_bat}"
    expect send("later", "LISTEN 7") == "OK 10\n{mia_at_bat}"
  })
}
