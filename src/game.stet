// A game as its codes leave it: the count, the runners, the batting orders and the pitch totals.
import ./batting_order { BattingOrder }
import ./codes { Code, Move, Outcome, Pitch, Side }
import ./mistake { Mistake }
import ./names { Jersey }
import ./offense { Offense }
import ./pitching { Staff }
import ./running { Batter }

pub type Phase = pregame | playing | final

pub type Balls = Int where 0 <= it <= 3
pub type Strikes = Int where 0 <= it <= 2

pub data Half { inning: Int, batting: Side }

pub fn Half.text(self) -> Text {
  "{if @batting is :away { "top" } else { "bottom" }} {@inning}"
}

fn Half.next(self) -> Half {
  match @batting {
    :away => Half { inning: @inning, batting: :home }
    :home => Half { inning: @inning + 1, batting: :away }
  }
}

pub data Team {
  roster: Set<Jersey>,
  order: BattingOrder? = none,
  offense: Offense = Offense.new(),
  staff: Staff = Staff.new(),
}

pub fn Team.batting_order(self) -> read BattingOrder {
  @order else panic("a game doesn't start without lineups")
}

fn Team.check_on_roster(self, jersey: Jersey) {
  if not @roster.has(jersey) { fail Mistake.not_on_roster }
}

pub type Game {
  pub readonly away: Team,
  pub readonly home: Team,
  pub readonly phase: Phase = :pregame,
  pub readonly half: Half = Half { inning: 1, batting: :away },
  pub readonly outs: Int = 0,
  pub readonly balls: Balls = 0,
  pub readonly strikes: Strikes = 0,
}

pub fn Game.new(away_roster: Set<Jersey>, home_roster: Set<Jersey>) -> Game {
  Game { away: Team { roster: away_roster }, home: Team { roster: home_roster } }
}

pub fn Game.team(self, side: Side) -> read Team {
  if side is :away { @away } else { @home }
}

fn Game.team_to_edit(edit self, side: Side) -> edit Team {
  if side is :away { @away } else { @home }
}

// If this fails, discard the game, since it may have been partly changed.
pub fn Game.apply(edit self, code: Code) {
  // **Turns.** A team's turns go up by one when its batter finishes one, and at no other time.
  claim if succeeds {
    every side: Side {
      @team(side).offense.turns
        == (old self).team(side).offense.turns
          + if side == old @half.batting and finishes_turn(old self, code) { 1 } else { 0 }
    }
  }

  // **Pitches.** A pitch is charged to the fielding team's pitcher, and no other total ever
  // changes.
  claim if succeeds {
    every side: Side {
      every jersey: Jersey {
        @team(side).staff.thrown_by(jersey)
          == (old self).team(side).staff.thrown_by(jersey)
            + if is_pitch_by(old self, code, side, jersey) { 1 } else { 0 }
      }
    }
  }

  @check_phase(code)
  match code {
    :lineup(side, players) => {
      is_playing = @phase is :playing
      edit team = @team_to_edit(side)
      for jersey in players { team.check_on_roster(jersey) }
      team.order = if is_playing {
        team.batting_order().changed_to(players)
      } else {
        BattingOrder(players)
      }
    }
    :pitcher(side, jersey) => {
      edit team = @team_to_edit(side)
      team.check_on_roster(jersey)
      team.staff.bring_in(jersey)
    }
    :pinch_runner(base, jersey) => {
      edit team = @team_to_edit(@half.batting)
      team.check_on_roster(jersey)
      team.offense.replace_runner(base, jersey)
    }
    :start_game => {
      if not is_ready(@away) or not is_ready(@home) { fail Mistake.not_ready }
      @phase = :playing
    }
    :pitch(pitch, moves) => @throw(pitch, moves)
    :running(moves) => @run_bases(none, moves)
    :end_half => @end_half()
    :end_game => {
      @team_to_edit(@half.batting).offense.leave_runners()
      @phase = :final
    }
  }
}

spec fn finishes_turn(game: Game, code: Code) -> Bool {
  code is :pitch(:ends_turn(_), _)
    or (code is :pitch(:ball, _) and game.balls == 3)
    or (code is :pitch(:strike, _) and game.strikes == 2)
}

spec fn is_pitch_by(game: Game, code: Code, side: Side, jersey: Jersey) -> Bool {
  code is :pitch(_, _) and side != game.half.batting and game.team(side).staff.pitcher == jersey
}

fn Game.check_phase(self, code: Code) {
  match @phase {
    :pregame => if code is not :lineup(_, _) | :pitcher(_, _) | :start_game {
      fail Mistake.not_started
    }
    :playing => if code is :start_game { fail Mistake.already_started }
    :final => fail Mistake.game_over
  }
}

fn is_ready(team: Team) -> Bool { team.order is not none and team.staff.pitcher is not none }

fn Game.throw(edit self, pitch: Pitch, moves: [Move]) {
  side = @half.batting
  jersey = @team(side).batting_order().batter()
  if @team(side).offense.is_on_base(jersey) { fail Mistake.already_on_base }

  _ = @team_to_edit(side.other()).staff.charge_pitch()
  outcome = @count_pitch(pitch) else return @run_bases(none, moves)
  @end_turn()
  @run_bases(Batter { jersey, outcome }, moves)
}

// Adds a pitch to the count, and returns how the turn ends, if it does.
fn Game.count_pitch(edit self, pitch: Pitch) -> Outcome? {
  match pitch {
    :ball => if @balls == 3 { return :walk } else { @balls += 1 }
    :strike => if @strikes == 2 { return :strikeout } else { @strikes += 1 }
    :foul => if @strikes < 2 { @strikes += 1 }
    :ends_turn(outcome) => return outcome
  }

  none
}

fn Game.end_turn(edit self) {
  if edit @team_to_edit(@half.batting).order is some(order) { order.next_turn() }
  @balls = 0
  @strikes = 0
}

fn Game.run_bases(edit self, batter: Batter?, moves: [Move]) {
  outs = @outs
  trips = @team_to_edit(@half.batting).offense.advance(batter, moves, outs)
  @outs += trips.count(trip => trip.to is :out)
  if @outs == 3 { @end_half() }
}

// A batter whose turn isn't finished leads off the team's next inning, with a new count.
fn Game.end_half(edit self) {
  @team_to_edit(@half.batting).offense.leave_runners()
  @half = @half.next()
  @outs = 0
  @balls = 0
  @strikes = 0
}
