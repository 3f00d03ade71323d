// The reply to SHOW.
import ./accounts { Caller }
import ./codes { Side }
import ./game { Game }
import ./names { GameId, TeamId, UserId }
import ./rejection { Rejection }
import ./state { State }

// The other team's families see a team's totals, and nothing about its players.
pub fn lines(state: State, caller: Caller, id: GameId) -> List<Text> {
  // **Privacy.** A team's players are listed only for the scorekeeper and those approved for it.
  claim before players(_, side, _) {
    if caller is :person(user, _) { may_see_side(state, user, id, side) }
  }

  fixture = state.games.fixture_for(caller, id)
  visible = Side.all.filter(side => {
    fixture.is_kept_by(caller) or state.teams.may_see(caller, fixture.team(side))
  })

  if visible.is_empty() { fail Rejection.denied }

  game = state.games.replay(id, state.teams)
  var board: List<Text> = [status(game), "plays {state.games.play_count(id)}"]
  for side in Side.all { board.push(totals(game, side, fixture.team(side))) }
  for side in visible { board.append(players(game, side, fixture.team(side))) }
  board.push("limit {fixture.pitch_limit.limit} warn {fixture.pitch_limit.warn_at}")
  if fixture.date is some(date) { board.push("date {date.text()}") }
  board
}

spec fn may_see_side(state: State, user: UserId, id: GameId, side: Side) -> Bool {
  fixture = state.games.scheduled(id) else return false
  team = if side is :away { fixture.away } else { fixture.home }
  fixture.scorekeeper == user or state.teams.is_approved(user, team)
}

fn status(game: Game) -> Text {
  if game.phase is not :playing { return game.phase.name }
  "playing {game.half.text()} outs {game.outs} count {game.balls}-{game.strikes}"
}

fn totals(game: Game, side: Side, team: TeamId) -> Text {
  offense = game.team(side).offense
  "{side.name} {team} turns {offense.turns} out {offense.outs} on_base {offense.runners.size} "
    + "scored {offense.runs} left {offense.left_on_base}"
}

fn players(game: Game, side: Side, id: TeamId) -> List<Text> {
  team = game.team(side)
  var found = List<Text>()
  if game.phase is :playing {
    if side == game.half.batting {
      found.push("batter {id} {team.batting_order().batter()}")
    } else if team.staff.pitcher is some(jersey) {
      found.push("pitcher {id} {jersey}")
    }
  }

  for runner in team.offense.runners {
    found.push("runner {id} {runner.jersey} base {runner.base}")
  }

  for jersey, thrown in team.staff.totals { found.push("pitches {id} {jersey} thrown {thrown}") }
  found
}
