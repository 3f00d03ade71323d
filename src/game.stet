// A game as its codes leave it: the count, the runners, the batting orders and the pitch totals,
// and the events that it has had so far.
part terms/game

import ./batting_order { BattingOrder }
import ./codes { Code, Move, Outcome, Pitch, Side }
import ./mistake { Mistake }
import ./names { Jersey }
import ./news { Deed, News }
import ./offense { Offense }
import ./pitching { is_put_in, PitchLimit, Staff, Workloads }
import ./running { Batter, Trip, Turn }

pub type Phase = pregame | playing | final

pub type Balls = Int where 0 <= it <= 3
pub type Strikes = Int where 0 <= it <= 2

pub data Half { inning: Int, batting: Side }

pub fn Half.text(self) -> Text {
  "{if @batting is :away { "top" } else { "bottom" }} {@inning}"
}

fn Half.next(self) -> Half {
  match @batting {
    :away => Half { inning: @inning, batting: :home }
    :home => Half { inning: @inning + 1, batting: :away }
  }
}

// News for one side. Only the final score has no half. What a batter or a runner did has a turn, as
// does the news that a child is on deck or at bat.
pub data Event { side: Side, half: Half?, news: News, turn: Turn? = none }

pub data Team {
  roster: Set<Jersey>,
  order: BattingOrder? = none,
  offense: Offense = Offense.new(),
  staff: Staff,
}

pub fn Team.batting_order(self) -> read BattingOrder {
  @order else panic("a game doesn't start without lineups")
}

fn Team.check_on_roster(self, jersey: Jersey) {
  if not @roster.has(jersey) { fail Mistake.not_on_roster }
}

pub type Game {
  pub readonly pitch_limit: PitchLimit,
  pub readonly away: Team,
  pub readonly home: Team,
  pub readonly phase: Phase = :pregame,
  pub readonly half: Half = Half { inning: 1, batting: :away },
  pub readonly outs: Int = 0,
  pub readonly balls: Balls = 0,
  pub readonly strikes: Strikes = 0,
  turns_in_half: Map<Jersey, Int> = Map(),
  history: List<Event> = [],
  confirmed: List<Event> = [],  // The heads-ups in `history` whose turns may still be to come.
  pub readonly latest_play_start: Size = 0,  // Where the latest play's events begin in `history`.
}

pub fn Game.new(
  pitch_limit: PitchLimit,
  away_roster: Set<Jersey>,
  home_roster: Set<Jersey>,
  away_workloads: Workloads = Workloads {},
  home_workloads: Workloads = Workloads {},
) -> Game {
  Game {
    pitch_limit,
    away: Team { roster: away_roster, staff: Staff(away_workloads) },
    home: Team { roster: home_roster, staff: Staff(home_workloads) },
  }
}

pub fn Game.team(self, side: Side) -> read Team {
  if side is :away { @away } else { @home }
}

// What each of a side's pitchers has thrown in this game. It's none until the game starts.
pub fn Game.pitches(self, side: Side) -> Map<Jersey, Int>? {
  if @phase is :pregame { none } else { @team(side).staff.totals }
}

fn Game.team_to_edit(edit self, side: Side) -> edit Team {
  if side is :away { @away } else { @home }
}

// The codes that follow are another line of the scorebook.
pub fn Game.begin_play(edit self) {
  claim identical(self, Game { ..old self, latest_play_start: @latest_play_start })

  @latest_play_start = @history.size
}

// If this fails, discard the game, since it may have been partly changed.
pub fn Game.apply(edit self, code: Code) {
  proved require @is_sound()

  claim if succeeds { @is_sound() }

  // **Ordinary codes are accepted.** A pitch with no moves is refused only if the batter is on
  // base.
  claim if old @phase is :playing and code is :end_half | :end_game { succeeds }
  claim if old @phase is :playing and code is :pitch(_, moves) and moves.is_empty() {
    succeeds == not old @at_bat().is_on_base(old @team(@half.batting).batting_order().batter())
  }

  // **The columns.** The team at bat gains just the outs and the runs that the code stands for.
  claim if succeeds {
    after = @team(old @half.batting).offense
    after.outs == old @at_bat().outs + outs_made(old self, code)
      and after.runs == old @at_bat().runs + runs_scored(old self, code)
  }

  // **Runs.** Each that counts makes one `scored` event, and nothing else makes one.
  claim if succeeds {
    every side: Side {
      runs_told(@history, side) - runs_told(old @history, side)
        == @team(side).offense.runs - (old self).team(side).offense.runs
    }
  }

  // A half ends just at its third out or at SIDE, and only that or END leaves anyone on base.
  claim if succeeds {
    (@half != old @half) == (code is :end_half or old @outs + outs_made(old self, code) == 3)
  }

  claim if succeeds {
    if @half == old @half {
      @outs == old @outs + outs_made(old self, code)
    } else {
      @outs == 0 and @half.batting != old @half.batting
    }
  }

  claim if succeeds { (@phase is :final) == (code is :end_game) }
  claim if succeeds and @half == old @half and @phase is not :final {
    @at_bat().left_on_base == old @at_bat().left_on_base
  }

  // Nothing happens to the totals of the team in the field.
  claim if succeeds {
    fielding = old @half.batting.other()
    @team(fielding).offense == (old self).team(fielding).offense
  }

  // **Turns.** A team's turns go up by one when its batter finishes one, and at no other time.
  claim if succeeds {
    every side: Side {
      @team(side).offense.turns
        == (old self).team(side).offense.turns
          + if side == old @half.batting and ending(old self, code) is not none { 1 } else { 0 }
    }
  }

  // **Pitches.** A pitch is charged to the fielding team's pitcher, and no other total ever
  // changes.
  claim if succeeds {
    every side: Side {
      every jersey: Jersey {
        @team(side).staff.thrown_by(jersey)
          == (old self).team(side).staff.thrown_by(jersey)
            + if is_pitch_by(old self, code, side, jersey) { 1 } else { 0 }
      }
    }
  }

  // **Alerts.** The pitch that takes the day's total to the warning number or the limit makes an
  // event for that pitcher, and no later code takes an event out of the history.
  claim if succeeds { (old @history).is_prefix_of(@history) }
  claim if succeeds and code is :pitch(_, _) { has_told_of_last_pitch(self, old @half) }

  // **Before the first pitch.** No code puts a pitcher in without the alerts that their workload
  // calls for, and none changes a workload.
  claim if succeeds and old @has_workload_alerts(:away) { @has_workload_alerts(:away) }
  claim if succeeds and old @has_workload_alerts(:home) { @has_workload_alerts(:home) }
  claim if succeeds {
    every side: Side {
      identical(@team(side).staff.workloads, (old self).team(side).staff.workloads)
    }
  }

  // **Tired arms.** Whatever the code, and however often it has been said before, a child who takes
  // the mound with the limit already reached gets a new event that says so, in this half.
  claim if succeeds {
    every side: Side {
      if on_the_mound(self, side) is some(jersey)
          and on_the_mound(old self, side) != jersey
          and has_reached_limit(old self, side, jersey) {
        adds_at_limit(old self, self, side, jersey)
      }
    }
  }

  // Naming the pitcher who's already in is no news.
  claim if code is :pitcher(side, jersey) and (old self).team(side).staff.pitcher == jersey {
    @history == old @history
  }

  @check_phase(code)
  match code {
    :lineup(side, players) => {
      is_playing = @phase is :playing
      edit team = @team_to_edit(side)
      for jersey in players { team.check_on_roster(jersey) }
      team.order = if is_playing {
        team.batting_order().changed_to(players)
      } else {
        BattingOrder(players)
      }
    }
    :pitcher(side, jersey) => {
      edit team = @team_to_edit(side)
      team.check_on_roster(jersey)
      if team.staff.pitcher == jersey { return }
      team.staff.name_pitcher(jersey)
      if @phase is :playing { @announce_pitcher(side) }
    }
    :pinch_runner(base, jersey) => {
      edit team = @team_to_edit(@half.batting)
      team.check_on_roster(jersey)
      team.offense.replace_runner(base, jersey)
    }
    :start_game => {
      if not is_ready(@away) or not is_ready(@home) { fail Mistake.not_ready }
      @phase = :playing
      @announce_pitcher(:away)
      @announce_pitcher(:home)
    }
    :pitch(pitch, moves) => {
      @confirm_heads_ups()
      @throw(pitch, moves)
    }
    :running(moves) => {
      @confirm_heads_ups()
      @run_bases(none, moves)
    }
    :end_half => @end_half()
    :end_game => {
      @team_to_edit(@half.batting).offense.leave_runners()
      @phase = :final
      for side in Side.all {
        (ours, theirs) = @score_for(side)
        @history.push(Event { side, half: none, news: :final(ours, theirs) })
      }
    }
  }
}

fn Game.check_phase(self, code: Code) {
  match @phase {
    :pregame => if code is not :lineup(_, _) | :pitcher(_, _) | :start_game {
      fail Mistake.not_started
    }
    :playing => if code is :start_game { fail Mistake.already_started }
    :final => fail Mistake.game_over
  }
}

fn is_ready(team: Team) -> Bool { team.order is not none and team.staff.pitcher is not none }

// Sends the side's named pitcher to the mound, and records the alerts that this calls for.
fn Game.announce_pitcher(edit self, side: Side) {
  claim adds_no_runs(old @history, @history)
  claim is_put_in(@team(side).staff)
  claim identical(@team(side.other()), (old self).team(side.other()))
  claim every either: Side {
    not (old self).has_workload_alerts(either) or @has_workload_alerts(either)
  }

  claim if @team(side).staff.pitcher is some(jersey) and has_reached_limit(old self, side, jersey) {
    adds_at_limit(old self, self, side, jersey)
  }

  pitch_limit = @pitch_limit
  alerts = @team_to_edit(side).staff.take_the_mound(pitch_limit)
  events = alerts.map(news => @event(side, news))
  @history.append(events)
  prove every news in alerts {
    @history.any(event => event.side == side and event.news == news)
  }
}

fn Game.throw(edit self, pitch: Pitch, moves: [Move]) {
  proved require @is_sound() and @phase is :playing

  side = @half.batting
  jersey = @team(side).batting_order().batter()
  if @team(side).offense.is_on_base(jersey) { fail Mistake.already_on_base }

  @charge_pitch(side.other())
  outcome = @count_pitch(pitch) else return @run_bases(none, moves)
  turn = @coming_turn(jersey)
  @end_turn(turn)
  @run_bases(Batter { turn, outcome }, moves)
}

fn Game.charge_pitch(edit self, side: Side) {
  proved require is_put_in(@team(side).staff)

  claim adds_no_runs(old @history, @history)

  jersey = @team_to_edit(side).staff.charge_pitch()
  if @team(side).staff.thrown_by(jersey) == 1 { @record(side, :player(jersey, :pitching)) }
  if @team(side).staff.alert_after_pitch(jersey, @pitch_limit) is some(alert) {
    @record(side, :player(jersey, alert))
  }
}

// Adds a pitch to the count, and returns how the turn ends, if it does.
fn Game.count_pitch(edit self, pitch: Pitch) -> Outcome? {
  match pitch {
    :ball => if @balls == 3 { return :walk } else { @balls += 1 }
    :strike => if @strikes == 2 { return :strikeout } else { @strikes += 1 }
    :foul => if @strikes < 2 { @strikes += 1 }
    :ends_turn(outcome) => return outcome
  }

  none
}

fn Game.coming_turn(self, jersey: Jersey) -> Turn {
  Turn { batter: jersey, number: (@turns_in_half.get(jersey) else 0) + 1 }
}

fn Game.end_turn(edit self, turn: Turn) {
  if edit @team_to_edit(@half.batting).order is some(order) { order.next_turn() }
  @turns_in_half[turn.batter] = turn.number
  @confirmed.retain(event => event.turn != turn)
  @balls = 0
  @strikes = 0
}

fn Game.run_bases(edit self, batter: Batter?, moves: [Move]) {
  proved require @is_sound() and @phase is :playing

  claim if moves.is_empty() { succeeds }
  claim if succeeds {
    @is_sound() and plays_out(old self, self, batter?.outcome, moves)
  }

  claim identical(@away.staff, old @away.staff) and identical(@home.staff, old @home.staff)

  outs = @outs
  leader_before = @leader()
  trips = @team_to_edit(@half.batting).offense.advance(batter, moves, outs)
  @outs += trips.count(trip => trip.to is :out)
  @record_trips(batter, trips)
  if @leader() != leader_before { @record_lead() }
  if @outs == 3 { @end_half() }
}

// A batter whose turn isn't finished leads off the team's next inning, with a new count.
fn Game.end_half(edit self) {
  @team_to_edit(@half.batting).offense.leave_runners()
  @half = @half.next()
  @turns_in_half.clear()
  @confirmed.clear()
  @outs = 0
  @balls = 0
  @strikes = 0
}

// ## Events

// Everything that's true to say of the game so far, in order.
pub fn Game.events(self) -> List<Event> {
  claim @history.is_prefix_of(result)

  @history + @unconfirmed_heads_ups()
}

// Who is about to bat. These go out at once, but join the history only when play goes on. So if a
// pinch hitter or the end of the game comes first, they stop being events, and are withdrawn.
pub fn Game.heads_ups(self) -> List<Event> {
  if @phase is not :playing { return [] }
  (batting, fielding) = (@half.batting, @half.batting.other())
  order = @team(batting).batting_order()
  [
    @event(batting, :player(order.batter(), :at_bat), @coming_turn(order.batter())),
    @event(batting, :player(order.on_deck(), :on_deck), @coming_turn(order.on_deck())),
    @event(fielding, :player(@team(fielding).batting_order().batter(), :due_up)),
  ]
}

fn Game.unconfirmed_heads_ups(self) -> List<Event> {
  @heads_ups().filter(event => not @confirmed.has(event))
}

fn Game.confirm_heads_ups(edit self) {
  claim adds_no_runs(old @history, @history)

  events = @unconfirmed_heads_ups()
  @history.extend(events)
  @confirmed.extend(events)
}

fn Game.event(self, side: Side, news: News, turn: Turn? = none) -> Event {
  Event { side, half: @half, news, turn }
}

fn Game.record(edit self, side: Side, news: News) { @history.push(@event(side, news)) }

// The batter's turn is told first, and then the runs and the outs, from the lead runner back.
fn Game.record_trips(edit self, batter: Batter?, trips: [Trip]) {
  claim adds_runs(old @history, @history, @half.batting, trips.count(trip => trip.to is :home))

  // Each run is told of the child who came home, for the turn that put them on base.
  claim every trip in trips { trip.to is not :home or @history.has(run_event(@half, trip)) }

  if batter is some(Batter { turn, outcome }) {
    trip = trips.last() else panic("the batter's trip comes last")
    @history.push(@event(@half.batting, :player(trip.jersey, :batted(outcome, trip.to)), turn))
  }

  for done, trip in trips {
    invariant adds_runs(
      old @history,
      @history,
      @half.batting,
      trips[..done].count(it => it.to is :home),
    )
    invariant every it in trips[..done] { it.to is not :home or @history.has(run_event(@half, it)) }

    if runner_deed(trip) is some(deed) {
      @history.push(@event(@half.batting, :player(trip.jersey, deed), trip.turn))
    }
  }
}

fn runner_deed(trip: Trip) -> Deed? {
  match trip.to {
    :out if trip.from > 0 => :out_on_bases  // A batter's own out is part of `batted`.
    :home => :scored
    :out | :base(_) => none
  }
}

fn Game.record_lead(edit self) {
  claim adds_no_runs(old @history, @history)

  for side in Side.all {
    (ours, theirs) = @score_for(side)
    @record(side, :lead(ours, theirs))
  }
}

fn Game.score_for(self, side: Side) -> (Int, Int) {
  (@team(side).offense.runs, @team(side.other()).offense.runs)
}

fn Game.leader(self) -> Side? {
  (away, home) = @score_for(:away)
  if away > home { :away } else if home > away { :home } else { none }
}
