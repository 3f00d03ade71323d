// The schedule, and each game's plays as its scorekeeper wrote them. Nothing else about a game is
// stored, since it's all worked out by replaying them.
part terms/games

import server/store
import ./accounts { Caller }
import ./arms { Arms }
import ./calendar { GameTime, Slot }
import ./codes { Side }
import ./game { Game }
import ./mistake { IllegalPlay }
import ./names { GameId, TeamId, UserId }
import ./pitching { PitchLimit, Workloads }
import ./rejection { Rejection }
import ./teams { Teams }

// This limits a game's plays too. A real game has about 300 codes.
pub const max_codes = 2_000

pub type PlayNumber = Int where 1 <= it <= max_codes

// One line of the scorebook, which holds any number of codes.
pub data Play { number: PlayNumber, codes: Text }

pub data Fixture {
  away: TeamId,
  home: TeamId,
  scorekeeper: UserId,
  pitch_limit: PitchLimit,
  date: GameTime? = none,
} where away != home

pub fn Fixture.team(self, side: Side) -> TeamId {
  if side is :away { @away } else { @home }
}

pub fn Fixture.slot(self, id: GameId) -> Slot? { (try @date).slot(id) }

pub fn Fixture.is_kept_by(self, caller: Caller) -> Bool {
  caller is :person(user, _) and user == @scorekeeper
}

// What a request has written in one game's scorebook. A FIX writes old plays, and so does a PLAY
// that's sent again.
pub type Written = new_play | old_plays | nothing

data Line { codes: Text }

pub type Games {
  fixtures: store.Table<GameId, Fixture> = store.Table(),
  lines: store.Table<(GameId, PlayNumber), Line> = store.Table(),
}

pub Games is store.Tables

pub fn Games.new() -> Games { Games {} }

// ## The schedule

pub fn Games.fixture(self, id: GameId) -> Fixture { @fixtures.get(id) else fail Rejection.no_game }

// Only the league is told that there's no such game. Anyone else gets the answer that they'd get
// for a game that isn't theirs, so they can't probe for its name.
pub fn Games.fixture_for(self, caller: Caller, id: GameId) -> Fixture {
  if caller is :league { @fixture(id) } else { @fixtures.get(id) else fail Rejection.denied }
}

pub fn Games.schedule(edit self, caller: Caller, id: GameId, fixture: Fixture) {
  if caller is not :league { fail Rejection.denied }
  if @fixtures.has(id) { fail Rejection.exists }
  @fixtures.insert(id, fixture)
}

pub fn Games.hand_over(edit self, caller: Caller, id: GameId, scorekeeper: UserId) {
  if caller is not :league { fail Rejection.denied }
  @fixtures.put(id, Fixture { ..@fixture(id), scorekeeper })
}

// Returns the fixture as it was.
pub fn Games.set_date(edit self, caller: Caller, id: GameId, date: GameTime) -> Fixture {
  if caller is not :league { fail Rejection.denied }
  was = @fixture(id)
  @fixtures.put(id, Fixture { ..was, date })
  was
}

pub fn Games.set_limit(edit self, caller: Caller, id: GameId, pitch_limit: PitchLimit) {
  claim every team: TeamId {
    every slot: Slot { @is_playing(team, slot) == (old self).is_playing(team, slot) }
  }

  if caller is not :league { fail Rejection.denied }
  @fixtures.put(id, Fixture { ..@fixture(id), pitch_limit })
}

// ## Plays

pub fn Games.play_count(self, id: GameId) -> Int { @lines.count_under(id) }

pub fn Games.plays(self, caller: Caller, id: GameId) -> List<Play> {
  fixture = @fixture_for(caller, id)
  if not fixture.is_kept_by(caller) and caller is not :league { fail Rejection.denied }
  @all_plays(id)
}

fn Games.all_plays(self, id: GameId) -> List<Play> {
  claim every play: Play { result.has(play) == (@codes(id, play.number) == play.codes) }
  claim every i in 1..result.size { result[i - 1].number < result[i].number }

  @lines.all().under(id).to_list().map(((key, line)) => Play { number: key.1, codes: line.codes })
}

// The scorekeeper numbers each play, so one that's sent again after a lost reply is recognized.
// Follow this with `replay`, which finds out whether the play was legal.
pub fn Games.add_play(edit self, caller: Caller, id: GameId, play: Play) -> Written {
  claim succeeds == (old self).may_add(caller, id, play)
  claim if succeeds { @is_after(old self, id, [play]) }
  claim if (old @lines).has((id, play.number)) { identical(self, old self) }

  if not @fixture_for(caller, id).is_kept_by(caller) { fail Rejection.denied }
  if @lines.get((id, play.number)) is some(line) {
    if line.codes != play.codes { fail Rejection.taken }
    return :old_plays
  }

  if play.number != @play_count(id) + 1 { fail Rejection.gap }
  @lines.insert((id, play.number), Line { codes: play.codes })
  :new_play
}

// Plays keep their numbers, so one with no codes stands for a play that never happened. Follow this
// with `replay` too.
pub fn Games.fix_play(edit self, caller: Caller, id: GameId, play: Play) {
  claim succeeds == (old self).may_fix(caller, id, [play])
  claim if succeeds { @is_after(old self, id, [play]) }

  if not @fixture_for(caller, id).is_kept_by(caller) { fail Rejection.denied }
  if not @lines.has((id, play.number)) { fail Rejection.no_play }
  @lines.put((id, play.number), Line { codes: play.codes })
}

// The workloads make a difference only to the game's alerts about its pitchers.
pub fn Games.replay(
  self,
  id: GameId,
  league: Teams,
  away: Workloads = Workloads {},
  home: Workloads = Workloads {},
) -> Game {
  claim if succeeds { result.is_sound() }
  claim if succeeds {
    result.has_workload_alerts(:away) and result.has_workload_alerts(:home)
  }

  claim if succeeds { @scheduled(id)?.pitch_limit == result.pitch_limit }
  claim if succeeds {
    identical(result.away.staff.workloads, away) and identical(result.home.staff.workloads, home)
  }

  // A game is refused only for a code that's misspelled or can't have happened, or for its length.
  claim if fails IllegalPlay(_) { codes.parse returned none or Game.apply failed _ }
  claim if fails Rejection and @fixtures.has(id) {
    fails :full and Game.apply.calls.size == max_codes
  }

  fixture = @fixture(id)
  var game = Game(
    fixture.pitch_limit,
    league.jerseys(fixture.away),
    league.jerseys(fixture.home),
    away,
    home,
  )
  var code_count = 0
  for Play { number, codes: text } in @all_plays(id) {
    game.begin_play()
    for word in text.words() {
      invariant code_count == Game.apply.calls.size and code_count <= max_codes

      code_count += 1
      if code_count > max_codes { fail Rejection.full }
      code = codes.parse(word) else fail IllegalPlay { number, word, mistake: :misspelled }
      game.apply(code) catch mistake { fail IllegalPlay { number, word, mistake } }
    }
  }

  game
}

// Replays a game with what its pitchers bring to it from other games.
pub fn Games.replay_in_season(self, id: GameId, league: Teams, arms: Arms) -> Game {
  claim if fails and @fixtures.has(id) { Games.replay failed _ }

  // In a dated game, each team brings its own workloads.
  claim if succeeds and @scheduled(id) is some(fixture) and fixture.slot(id) is some(slot) {
    identical(result.away.staff.workloads, arms.workloads(fixture.away, slot))
      and identical(result.home.staff.workloads, arms.workloads(fixture.home, slot))
  }

  fixture = @fixture(id)
  slot = fixture.slot(id) else return @replay(id, league)
  @replay(id, league, arms.workloads(fixture.away, slot), arms.workloads(fixture.home, slot))
}
