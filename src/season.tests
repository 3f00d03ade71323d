// Any season, scored, corrected and moved in any order, beside a slow model of the rules for
// pitching. The model works everything out from the whole season, and shares no code with the
// server.
import ./helpers { League, Reader }

// Games at the same time go in this order, by name.
table Match | away: Str | home: Str | limit: Int | warn_at: Int {
  a         | "owls"    | "foxes"   | 6          | 4
  b         | "foxes"   | "owls"    | 6          | 4
  c         | "bats"    | "owls"    | 4          | 2
  d         | "foxes"   | "bats"    | 9          | 5
}

const teams: List<Text> = ["owls", "foxes", "bats"]
const opening = "AWAY=4,5 HOME=4,5 AP=1 HP=1 START"

const words: List<Text> = [
  "F",
  "F F F",
  "SIDE F F",
  "HP=2",
  "AP=2 F",
  "HP=1 AP=1",
  "HP=2 F F F F",
  "SIDE AP=2 F F F",
  "HP=2 HP=1 AP=2 AP=1",
  "F F F F F F HP=2 HP=1",
]

// Days in May 2027, which are 0, 1, 2, 14 and 15 apart.
const days: List<Int> = [1, 1, 2, 3, 15, 16]
const rest_rules: List<List<(Int, Int)>> = [[], [(1, 1)], [(2, 1), (4, 2), (7, 14)], [(3, 14)]]

// Each is a limit and its warning number.
const limits: List<(Int, Int)> = [(2, 1), (6, 4), (6, 2), (9, 4)]

type TeamIndex = Int where 0 <= it < 3
type Word = Int where 0 <= it < 10
type DayIndex = Int where 0 <= it < 6
type Hour = Int where 10 <= it <= 11
type RuleIndex = Int where 0 <= it < 4
type LimitIndex = Int where 0 <= it < 4
type Back = Int where 0 <= it <= 2

type Step =
  | play(Match, Word)
  | fix(Match, Back, Word)  // This replaces the play that's so far back from the last.
  | erase(Match)            // This erases every play, so that the game hasn't started.
  | date(Match, DayIndex, Hour)
  | rest(TeamIndex, RuleIndex)
  | limit(Match, LimitIndex)

// ## The model

type Book {
  plays: List<List<Text>> = [[], [], [], []],
  dates: Map<Match, (Int, Int)> = Map(),
  rest: Map<Text, List<(Int, Int)>> = Map(),
  limits: Map<Match, (Int, Int)> = Map(),
  // The alerts of a game whose last play has become illegal.
  stuck: Map<Match, List<Text>> = Map(),
}

// A child is put in to pitch, or throws a pitch.
data Act { team: Text, jersey: Int, half: Text, is_pitch: Bool }

fn Book.acts(self, game: Match) -> List<Act> {
  var acts = List<Act>(), pitchers = [0, 0], halves = 0, has_started = false
  for word in @plays[Int(game)].join(" ").words() {
    var sides = List<Int>()
    match word {
      "START" => {
        has_started = true
        sides = [0, 1]
      }
      "SIDE" => halves += 1
      "F" => sides = [1 - halves % 2]
      "AP=1" | "AP=2" | "HP=1" | "HP=2" => {
        side = if word.starts_with("A") { 0 } else { 1 }
        jersey = if word.ends_with("1") { 1 } else { 2 }
        if has_started and pitchers[side] != jersey { sides = [side] }
        pitchers[side] = jersey
      }
      else => {}
    }

    for side in sides {
      acts.push(Act {
        team: if side == 0 { game.away } else { game.home },
        jersey: pitchers[side],
        half: "{["top", "bottom"][halves % 2]} {halves / 2 + 1}",
        is_pitch: word == "F",
      })
    }
  }

  acts
}

// The child's pitches in the dated games that `counts` picks, by their day and hour.
fn Book.thrown(self, team: Str, jersey: Int, counts: fn(Int, Int, Match) -> Bool) -> Int {
  var thrown = 0
  for game, (day, hour) in @dates {
    if counts(day, hour, game) {
      thrown += @acts(game).count(act => act.is_pitch and act.team == team and act.jersey == jersey)
    }
  }

  thrown
}

fn Book.back(self, team: Str, jersey: Int, today: Int) -> Text? {
  var back = today
  for _, (pitched, _) in @dates {
    total = @thrown(team, jersey, (day, _, _) => day == pitched)
    for (pitches, days_off) in @rest.get(team) else [] {
      if pitched < today and total >= pitches { back = max(back, pitched + days_off + 1) }
    }
  }

  if back > today { may(back) } else { none }
}

fn may(day: Int) -> Text { "2027-05-{day.zero_pad(2)}" }

fn Book.alerts(self, game: Match) -> List<Text> {
  if @stuck.get(game) is some(standing) { return standing }

  (limit, warn_at) = @limits.get(game) else (game.limit, game.warn_at)
  var alerts = List<Text>(), totals = Map<(Text, Int), Int>(), times = Map<Text, Int>()
  for Act { team, jersey, half, is_pitch } in @acts(game) {
    (start, child) = ("{game.name} {team}", "({half}) #{jersey} Kid")
    if is_pitch {
      totals[(team, jersey)] += 1
    } else if totals.get((team, jersey)) is some(so_far) {
      if so_far < limit { continue }
    } else if @dates.get(game) is some((today, now)) {
      totals[(team, jersey)] = @thrown(team, jersey, (day, hour, other) => {
        day == today and (hour, other.name) < (now, game.name)
      })

      if @back(team, jersey, today) is some(back) {
        alerts.push("{start} needs_rest {child} needs rest, and can't pitch until {back}")
      }
    } else {
      totals[(team, jersey)] = 0
    }

    total = totals[(team, jersey)]
    if total == limit or (total > limit and not is_pitch) {
      times.increment("{start} {child}")
      time = times["{start} {child}"]
      when = if time == 1 { half } else { "{half}, time {time}" }
      alerts.push(
        "{start} at_limit ({when}) #{jersey} Kid has reached the limit of {limit} pitches"
      )
    } else if total == warn_at or (total > warn_at and not is_pitch) {
      alerts.push("{start} near_limit {child} has thrown {total} of {limit} pitches")
    }
  }

  alerts
}

// ## The server beside it

// Gran follows every team's pitching.
type Season { league: League, book: Book = Book {}, gran: Reader = Reader {} }

fn Season.new() -> Season {
  var league = League.new()
  league.ok("league", "TEAM bats")
  for jersey in [1, 2, 4, 5] { league.ok("league", "PLAYER bats {jersey} Kid") }
  for team in teams {
    for jersey in [1, 2] { league.ok("league", "RENAME {team} {jersey} Kid") }
    league.ok("league", "APPROVE {team} gran")
    league.ok("gran", "FOLLOW {team} PITCHING")
  }

  for game in Match.all {
    league.ok("league", "GAME {game.name} {game.away} {game.home} sam {game.limit} {game.warn_at}")
  }

  Season { league }
}

// Nobody is ever on base in these games, so a steal is illegal.
fn Season.outlaw_last_play(edit self, game: Match) {
  plays = @book.plays[Int(game)]
  @league.saved_as(game.name, plays.size, "{plays[plays.size - 1]} 1-2")
  @book.stuck[game] = @book.alerts(game)
}

fn Season.expect_stuck(edit self, game: Match, user: Str, line: Str) {
  expect @league.send(user, line) == "ERR illegal {@book.plays[Int(game)].size} 1-2 no_runner"
}

fn Season.take_step(edit self, step: Step) {
  match step {
    :play(game, word) if @book.stuck.has(game) => {
      number = @book.plays[Int(game)].size + 1
      @expect_stuck(game, "sam", "PLAY {game.name} {number} {words[word]}")
    }
    :fix(game, back, _) if @book.stuck.has(game) and back > 0 =>
      @expect_stuck(game, "sam", "FIX {game.name} 1 {opening}")
    :date(game, day, hour) if @book.stuck.has(game) =>
      @expect_stuck(game, "league", "DATE {game.name} {may(days[day])} {hour}:00")
    :limit(game, _) if @book.stuck.has(game) =>
      @expect_stuck(game, "league", "LIMIT {game.name} 2 1")
    :play(game, word) => {
      edit plays = @book.plays[Int(game)]
      plays.push(if plays.all(it => it == "") { "{opening} {words[word]}" } else { words[word] })
      @league.ok("sam", "PLAY {game.name} {plays.size} {plays[plays.size - 1]}")
    }
    :fix(game, back, word) => {
      edit plays = @book.plays[Int(game)]
      first = plays.find_where(it => it != "") else return
      at = max(plays.size - 1 - back, first)
      plays[at] = if at == first { "{opening} {words[word]}" } else { words[word] }
      @league.ok("sam", "FIX {game.name} {at + 1} {plays[at]}")
      @book.stuck.swap_remove(game)
    }
    :erase(game) => {
      count = @book.plays[Int(game)].size
      if count == 0 { return }
      @book.plays[Int(game)] = List.filled(count, Text(""))
      @league.ok("sam", "FIX {game.name} {List.filled_by(count, at => "{at + 1}").join(" ; ")}")
      @book.stuck.swap_remove(game)
    }
    :date(game, day, hour) => {
      @book.dates[game] = (days[day], hour)
      @league.ok("league", "DATE {game.name} {may(days[day])} {hour}:00")
    }
    :limit(game, at) => {
      @book.limits[game] = limits[at]
      @league.ok("league", "LIMIT {game.name} {limits[at].0} {limits[at].1}")
    }
    :rest(team, rule) => {
      @book.rest[teams[team]] = rest_rules[rule]
      steps = rest_rules[rule].map(((pitches, days_off)) => "{pitches}:{days_off}").join(" ")
      @league.ok("league", "REST {teams[team]} {if steps == "" { "NONE" } else { steps }}")
    }
  }
}

fn Season.check_notices(edit self, step: Step) {
  for line in @league.news("gran", @gran.after).lines() {
    [heading, about, ..] = line.words().list() else panic("a line has more words")
    is_live = step is :play(game, _) and game.name == about
    if heading != "RETRACT" { expect (heading == "NOTICE") == is_live }
  }

  believed = copy @gran.beliefs
  _ = @gran.catch_up(@league, "gran")
  truth = Match.all[..].flat_map(game => @book.alerts(game))
  expect @gran.beliefs.values().sorted() == truth.sorted()
  for number, belief in believed { expect @gran.beliefs.has(number) == truth.has(belief) }
}

fn Season.check_arms(edit self) {
  for team in teams {
    for today in [1, 2, 3, 4, 15, 16, 17] {
      lines = @league.send("gran", "ARMS {team} {may(today)}").lines()
      for jersey in [1, 2] {
        thrown = @book.thrown(team, jersey, (day, _, _) => day == today)
        rest = @book.back(team, jersey, today).map(back => "back {back}") else "rested"
        expect lines[jersey] == "{jersey} thrown {thrown} {rest} Kid"
      }
    }
  }
}

// A doubleheader and a game the day after, so that most steps that follow change another game.
const warm_up: List<Step> = [
  :rest(0, 2),
  :rest(1, 1),
  :date(:a, 0, 10),
  :date(:b, 0, 11),
  :date(:c, 2, 10),
  :play(:c, 3),
  :play(:b, 1),
  :play(:a, 2),
  :play(:d, 2),
]

test "in any order, what stands is what a season entered right the first time would give" (
  steps: List<Step>,
) {
  var season = Season.new()
  for step in warm_up + steps {
    season.take_step(step)
    season.check_notices(step)
  }

  season.check_arms()
}

test "the same holds around a game with an illegal saved play, whose alerts and pitches stand" (
  stuck: Match,
  steps: List<Step>,
) {
  var season = Season.new()
  for step in warm_up + [Step.play(stuck, 1)] {
    season.take_step(step)
    season.check_notices(step)
  }

  season.outlaw_last_play(stuck)
  for step in steps {
    season.take_step(step)
    season.check_notices(step)
  }

  season.check_arms()
}
