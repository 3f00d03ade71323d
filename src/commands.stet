// The requests that write. Each edits a draft of the State, which is discarded if it's rejected.
import codec
import ./accounts { Caller }
import ./protocol { Command }
import ./rejection { Rejection }
import ./state { State }

// Returns the reply.
pub fn run(edit state: State, caller: Caller, command: Command) -> Text {
  match command {
    :issue_token(user) => {
      if caller is not :league { fail Rejection.denied }
      token = codec.hex(Random.bytes(16))
      state.accounts.set_token(user, token)
      return "OK {token}"
    }
    :add_team(team) => state.teams.add(caller, team)
    :name_player(team, jersey, name) => state.teams.name_player(caller, team, jersey, name)
    :set_role(team, user, role) => {
      state.teams.set_role(caller, team, user, role)
      state.accounts.check_exists(user)  // This comes second, so a stranger can't probe for names.
    }
  }

  "OK"
}
