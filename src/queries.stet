// The requests that only read.
import ./accounts { Caller }
import ./names { UserId }
import ./protocol { Query }
import ./scoreboard
import ./state { State }

// Returns the reply.
pub fn run(state: State, caller: Caller, query: Query) -> Text {
  match query {
    :ping => "OK"
    :roster(team) =>
      listing(state.teams.roster(caller, team).map(((jersey, name)) => "{jersey} {name}"))
    :members(team) =>
      listing(state.teams.members(caller, team).map(((user, role)) => "{user} {role.name}"))
    :follows => listing(follows(state, caller.user()))
    :plays(game) => listing(
      state.games.plays(caller, game).map(play => Text("{play.number} {play.codes}".trim_end()))
    )
    :show(game) => listing(scoreboard.lines(state, caller, game))
  }
}

fn follows(state: State, user: UserId) -> List<Text> {
  state.teams.memberships_of(user).flat_map(((team, membership)) => {
    membership.topics().map(topic => "{team} {protocol.topic_word(topic)}")
  })
}

fn listing(lines: [Text]) -> Text {
  var reply = "OK {lines.size}"
  for line in lines { reply.add("\n{line}") }
  reply
}
