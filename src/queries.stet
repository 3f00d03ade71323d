// The requests that only read.
import ./accounts { Caller }
import ./calendar { Day }
import ./names { TeamId, UserId }
import ./protocol { Query }
import ./scoreboard
import ./state { State }

// Returns the reply.
pub fn run(state: State, caller: Caller, query: Query) -> Text {
  // **Privacy.** An outsider gets the same refusal whatever a team or a game holds, and whether or
  // not it exists.
  claim if caller is :person(user, _) and is_off_limits(state, user, query) { fails :denied }

  match query {
    :ping => "OK"
    :roster(team) =>
      listing(state.teams.roster(caller, team).map(((jersey, name)) => "{jersey} {name}"))
    :arms(team, day) => listing(arms(state, caller, team, day))
    :members(team) =>
      listing(state.teams.members(caller, team).map(((user, role)) => "{user} {role.name}"))
    :follows => listing(follows(state, caller.user()))
    :mutes => listing(mutes(state, caller.user()))
    :plays(game) => listing(
      state.games.plays(caller, game).map(play => Text("{play.number} {play.codes}".trim_end()))
    )
    :show(game) => listing(scoreboard.lines(state, caller, game))
  }
}

spec fn is_off_limits(state: State, user: UserId, query: Query) -> Bool {
  match query {
    :ping | :follows | :mutes => false
    :roster(team) | :arms(team, _) => not state.teams.is_approved(user, team)
    :members(team) => state.teams.membership(user, team).role != :coach
    :plays(game) => state.games.scheduled(game)?.scorekeeper != user
    :show(game) => {
      fixture = state.games.scheduled(game) else return true
      fixture.scorekeeper != user
        and not state.teams.is_approved(user, fixture.away)
        and not state.teams.is_approved(user, fixture.home)
    }
  }
}

fn arms(state: State, caller: Caller, team: TeamId, day: Day) -> List<Text> {
  roster = state.teams.roster(caller, team)
  (totals, resting) = (state.arms.totals(team, day), state.arms.resting(team, day))
  roster.map(((jersey, name)) => {
    rest = if resting.get(jersey) is some(back) {
      "back {calendar.day_text(back)}"
    } else {
      "rested"
    }

    "{jersey} thrown {totals.get(jersey) else 0} {rest} {name}"
  })
}

fn follows(state: State, user: UserId) -> List<Text> {
  state.teams.memberships_of(user).flat_map(((team, membership)) => {
    membership.topics().map(topic => "{team} {protocol.topic_word(topic)}")
  })
}

// A space sorts before all that a team's name can hold, so this is by team and then by kind.
fn mutes(state: State, user: UserId) -> List<Text> {
  state.teams.memberships_of(user)
    .flat_map(((team, membership)) => membership.muted_kinds().map(kind => "{team} {kind.name}"))
    .sorted()
}

fn listing(lines: [Text]) -> Text {
  var reply = "OK {lines.size}"
  for line in lines { reply.add("\n{line}") }
  reply
}
