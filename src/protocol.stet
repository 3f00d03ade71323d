// Parses a line into a request. README.md lists the commands.
import ./calendar { Day, GameTime }
import ./games { Fixture, Play, PlayNumber }
import ./membership { Role, Topic }
import ./names { GameId, Jersey, PlayerName, TeamId, UserId }
import ./news { NewsKind, RoutineKind }
import ./pitching { PitchLimit }
import ./rejection { Rejection }
import ./rest { DaysOff, Pitches, Step, Steps }

pub type Request = query(Query) | command(Command) | listen(after: Int)

pub type Query =
  | ping
  | roster(team: TeamId)
  | arms(team: TeamId, day: Day)
  | members(team: TeamId)
  | follows
  | mutes
  | plays(game: GameId)
  | show(game: GameId)

pub type Command =
  | add_account(user: UserId)
  | replace_token(user: UserId)
  | add_team(team: TeamId)
  | add_player(team: TeamId, jersey: Jersey, name: PlayerName)
  | rename_player(team: TeamId, jersey: Jersey, name: PlayerName)
  | set_role(team: TeamId, user: UserId, role: Role?)
  | follow(team: TeamId, topic: Topic)
  | unfollow(team: TeamId, topic: Topic)
  | mute(team: TeamId, kind: RoutineKind)
  | unmute(team: TeamId, kind: RoutineKind)
  | schedule(game: GameId, fixture: Fixture)
  | hand_over(game: GameId, scorekeeper: UserId)
  | set_date(game: GameId, date: GameTime)
  | set_limit(game: GameId, pitch_limit: PitchLimit)
  | set_rest(team: TeamId, steps: Steps)
  | add_play(game: GameId, play: Play)
  | fix_plays(game: GameId, plays: Fixes)

// With none, there would be nothing to check the caller's rights on.
pub type Fixes = List<Play> where not it.is_empty()

// Returns the token, if this line is a LOGIN.
pub fn parse_login(line: [u8]) -> Text? {
  ["LOGIN", token] = (try line.utf8()).words().list() else return none
  token
}

// The verbs are in the order of README.md's table. Each checks its number of words before it reads
// any.
pub fn parse(line: [u8]) -> Request {
  text = line.utf8() else fail Rejection.bad
  words = text.words().list()
  verb = words.first() else fail Rejection.unknown
  args = words[1..]
  match verb {
    "ACCOUNT" => {
      [user] = args else fail Rejection.args
      :command(:add_account(parse_user(user)))
    }
    "TOKEN" => {
      [user] = args else fail Rejection.args
      :command(:replace_token(parse_user(user)))
    }
    "TEAM" => {
      [team] = args else fail Rejection.args
      :command(:add_team(parse_team(team)))
    }
    "COACH" => {
      [team, user] = args else fail Rejection.args
      :command(:set_role(parse_team(team), parse_user(user), :coach))
    }
    "GAME" => {
      [game, away, home, scorekeeper, limit, warn_at] = args else fail Rejection.args
      fixture = parse_fixture(away, home, scorekeeper, parse_pitch_limit(limit, warn_at))
      :command(:schedule(parse_game(game), fixture))
    }
    "SCORER" => {
      [game, user] = args else fail Rejection.args
      :command(:hand_over(parse_game(game), parse_user(user)))
    }
    "DATE" => {
      [game, day, minute] = args else fail Rejection.args
      :command(:set_date(parse_game(game), parse_game_time(day, minute)))
    }
    "LIMIT" => {
      [game, limit, warn_at] = args else fail Rejection.args
      :command(:set_limit(parse_game(game), parse_pitch_limit(limit, warn_at)))
    }
    "REST" => {
      [team, _, ..] = args else fail Rejection.args
      :command(:set_rest(parse_team(team), parse_steps(args[1..])))
    }
    "PLAYER" => {
      [team, jersey, _, ..] = args else fail Rejection.args
      :command(:add_player(parse_team(team), parse_jersey(jersey), parse_name(args[2..])))
    }
    "RENAME" => {
      [team, jersey, _, ..] = args else fail Rejection.args
      :command(:rename_player(parse_team(team), parse_jersey(jersey), parse_name(args[2..])))
    }
    "APPROVE" => {
      [team, user] = args else fail Rejection.args
      :command(:set_role(parse_team(team), parse_user(user), :family))
    }
    "REVOKE" => {
      [team, user] = args else fail Rejection.args
      :command(:set_role(parse_team(team), parse_user(user), none))
    }
    "MEMBERS" => {
      [team] = args else fail Rejection.args
      :query(:members(parse_team(team)))
    }
    "FOLLOW" => {
      [team, topic] = args else fail Rejection.args
      :command(:follow(parse_team(team), parse_topic(topic)))
    }
    "UNFOLLOW" => {
      [team, topic] = args else fail Rejection.args
      :command(:unfollow(parse_team(team), parse_topic(topic)))
    }
    "MUTE" => {
      [team, kind] = args else fail Rejection.args
      :command(:mute(parse_team(team), parse_kind(kind)))
    }
    "UNMUTE" => {
      [team, kind] = args else fail Rejection.args
      :command(:unmute(parse_team(team), parse_kind(kind)))
    }
    "ROSTER" => {
      [team] = args else fail Rejection.args
      :query(:roster(parse_team(team)))
    }
    "SHOW" => {
      [game] = args else fail Rejection.args
      :query(:show(parse_game(game)))
    }
    "ARMS" => {
      [team, day] = args else fail Rejection.args
      :query(:arms(parse_team(team), parse_day(day)))
    }
    "PLAY" => {
      [game, number, _, ..] = args else fail Rejection.args
      :command(:add_play(parse_game(game), parse_play(number, args[2..])))
    }
    "FIX" => {
      [game, _, ..] = args else fail Rejection.args
      :command(:fix_plays(parse_game(game), parse_fixes(args[1..])))
    }
    "PLAYS" => {
      [game] = args else fail Rejection.args
      :query(:plays(parse_game(game)))
    }
    "LISTEN" => match args {
      [] => :listen(0)
      [after] => :listen(parse_number(after))
      else => fail Rejection.args
    }
    "FOLLOWS" => if args.is_empty() { :query(:follows) } else { fail Rejection.args }
    "MUTES" => if args.is_empty() { :query(:mutes) } else { fail Rejection.args }
    "PING" => if args.is_empty() { :query(:ping) } else { fail Rejection.args }
    else => fail Rejection.unknown
  }
}

fn parse_user(word: Str) -> UserId { UserId.of(word) else fail Rejection.bad }
fn parse_team(word: Str) -> TeamId { TeamId.of(word) else fail Rejection.bad }
fn parse_game(word: Str) -> GameId { GameId.of(word) else fail Rejection.bad }
fn parse_number(word: Str) -> Int { word.parse_digits(10) else fail Rejection.bad }
fn parse_jersey(word: Str) -> Jersey { names.parse_jersey(word) else fail Rejection.bad }
fn parse_day(word: Str) -> Day { calendar.parse_day(word) else fail Rejection.bad }
fn parse_name(words: [Str]) -> PlayerName { PlayerName.of(words.join(" ")) else fail Rejection.bad }

fn parse_topic(word: Str) -> Topic {
  match word {
    "LEAD" => :lead
    "PITCHING" => :pitching
    else => :player(parse_jersey(word))
  }
}

pub fn topic_word(topic: Topic) -> Text {
  match topic {
    :lead => "LEAD"
    :pitching => "PITCHING"
    :player(jersey) => "{jersey}"
  }
}

fn parse_kind(word: Str) -> RoutineKind {
  kind = NewsKind.from_name(word) else fail Rejection.bad
  RoutineKind.of(kind) else fail Rejection.bad
}

fn parse_pitch_limit(limit_word: Str, warn_at_word: Str) -> PitchLimit {
  (limit, warn_at) = (parse_number(limit_word), parse_number(warn_at_word))
  if not (1 <= warn_at < limit) { fail Rejection.bad }
  PitchLimit { warn_at, limit }
}

fn parse_fixture(away: Str, home: Str, scorekeeper: Str, pitch_limit: PitchLimit) -> Fixture {
  if away == home { fail Rejection.bad }
  Fixture {
    away: parse_team(away),
    home: parse_team(home),
    scorekeeper: parse_user(scorekeeper),
    pitch_limit,
  }
}

fn parse_game_time(day: Str, minute: Str) -> GameTime {
  GameTime { day: parse_day(day), minute: calendar.parse_minute(minute) else fail Rejection.bad }
}

fn parse_steps(words: [Str]) -> Steps {
  if words is ["NONE"] { return [] }
  Steps.of(words.map(word => parse_step(word))) else fail Rejection.bad
}

fn parse_step(word: Str) -> Step {
  (pitches, days) = word.cut(':')
  Step {
    pitches: Pitches.of(parse_number(pitches)) else fail Rejection.bad,
    days: DaysOff.of(parse_number(days else fail Rejection.bad)) else fail Rejection.bad,
  }
}

fn parse_play(number: Str, codes: [Str]) -> Play {
  Play {
    number: PlayNumber.of(parse_number(number)) else fail Rejection.bad,
    codes: codes.join(" "),
  }
}

// Each fix is a play's number and its new codes, and a `;` comes between two fixes.
fn parse_fixes(words: [Str]) -> Fixes {
  var plays = List<Play>()
  for fix in words.join(" ").split(';') {
    parts = fix.words().list()
    play = parse_play(parts.first() else fail Rejection.args, parts[1..])
    if plays.any(other => other.number == play.number) { fail Rejection.bad }
    plays.push(play)
  }

  plays
}
