// A league in memory, for tests that send requests without a network or a disk.
import ./accounts { Caller }
import ./commands
import ./protocol
import ./queries
import ./state { State }

pub type League { pub state: State = State {}, callers: Map<Text, Caller> = Map() }

// The Owls and the Foxes each have players 1 to 9. Kim coaches the Owls, Gran is approved for the
// Owls and Uncle for the Foxes, and Sam isn't approved for either.
pub fn League.new() -> League {
  var league = League {}
  league.callers["league"] = :league
  for user in ["kim", "gran", "uncle", "sam"] { league.join(user) }
  for (team, name) in [("owls", "Owl"), ("foxes", "Fox")] {
    league.ok("league", "TEAM {team}")
    for jersey in 1..=9 { league.ok("league", "PLAYER {team} {jersey} {name}{jersey}") }
  }

  for line in ["COACH owls kim", "APPROVE owls gran", "APPROVE foxes uncle"] {
    league.ok("league", line)
  }

  league
}

pub fn League.join(edit self, user: Str) {
  reply = @send("league", "ACCOUNT {user}")
  @callers[user] = @state.accounts.sign_in(reply.trim_prefix("OK ")) else panic("no account")
}

// Handles a request as talk.stet does. A rejected request's draft is discarded.
pub fn League.send(edit self, user: Str, line: Str) -> Text {
  var draft = copy @state
  reply = respond(edit draft, @callers[user], line) catch e { return "ERR {e.name}" }
  @state = draft
  reply
}

pub fn League.ok(edit self, user: Str, line: Str) { expect @send(user, line) == "OK" }

fn respond(edit state: State, caller: Caller, line: Str) -> Text {
  match protocol.parse(line) {
    :query(query) => queries.run(state, caller, query)
    :command(command) => commands.run(edit state, caller, command)
  }
}
