// What families are left believing after any plays, corrections, follows and mutes, beside games
// that were scored right the first time.
import ./helpers { League, Reader }

// ## Any games, with any corrections

const words: List<Text> = [
  "B", "F F F", "1B", "2B", "HR", "GO", "GO GO", "1-2", "1X", "HP=8", "AWAY=2,1,7,4,5,6", "SIDE",
  "END", "", "R1=7", "1B R1=9", "AP=2", "F F F F F F F F",
]

// In both games, 1 and 9 are the starting pitchers, and 7 and 9 may be pinch runners.
const topics: List<Text> = ["1", "2", "7", "9", "LEAD", "PITCHING"]

const kinds: List<Text> = [
  "due_up", "on_deck", "at_bat", "batted", "scored", "out", "pitching", "lead", "final",
]

// The Owls are away in game g, and at home in game h.
type GameName = g | h
type Club = owls | foxes
type Word = Int where 0 <= it < 18
type TopicIndex = Int where 0 <= it < 6
type KindIndex = Int where 0 <= it < 9

// New codes for the play that's `back` from the last.
data Fix { back: Int, word: Word } where 0 <= back <= 3
type Fixes = List<Fix> where 1 <= it.size <= 3

type Action =
  | play(GameName, Word)
  | fix(GameName, Fixes)
  | follow(Club, TopicIndex)
  | unfollow(Club, TopicIndex)
  | mute(Club, KindIndex)
  | unmute(Club, KindIndex)
  | revoke(Club)
  | approve(Club)

fn league_where_kim_follows_all() -> League {
  var league = League.scheduled()
  league.ok("league", "GAME h foxes owls sam 10 8")
  league.ok("league", "COACH foxes kim")
  league.ok("kim", "APPROVE foxes gran")
  for club in Club.all {
    league.ok("kim", "FOLLOW {club.name} LEAD")
    for jersey in 1..=9 { league.ok("kim", "FOLLOW {club.name} {jersey}") }
  }

  league
}

// What Kim would have heard of a game if these plays had been right the first time, and sent all
// at once. It's none if they're impossible.
fn truth_of(start: League, game: GameName, plays: [Text]) -> List<Text>? {
  var clean = copy start, reader = Reader {}
  if clean.send("sam", "PLAY {game.name} 1 {plays.join(" ")}") != "OK" { return none }
  reader.catch_up(clean, "kim")
}

// The follows that bring this notice, each as a team and a topic.
fn follows_for(notice: Str) -> List<Text> {
  [_, team, kind, ..] = notice.words().list() else panic("a notice has more words")
  jersey = (notice.cut('#').1 else return ["{team} LEAD"]).cut(' ').0
  if kind is "near_limit" | "at_limit" {
    ["{team} {jersey}", "{team} PITCHING"]
  } else {
    ["{team} {jersey}"]
  }
}

// The mute that stops this notice, as a team and a kind.
fn mute_for(notice: Str) -> Text { notice.words().list()[1..3].join(" ") }

// A league that Kim and Gran listen to, beside a plain account of what they should hear.
type Audience {
  start: League,
  league: League,
  plays: [List<Text>; 2] = [[], []],
  truths: [List<Text>; 2] = [[], []],
  approved: Set<Club> = Set.of(Club.all),
  followed: Set<Text> = Set(),
  muted: Set<Text> = Set(),
  kim: Reader = Reader {},
  gran: Reader = Reader {},
}

fn Audience.new() -> Audience {
  start = league_where_kim_follows_all()
  var audience = Audience { league: copy start, start: copy start }
  for game in GameName.all { audience.play(game, helpers.opening) }
  _ = audience.kim.catch_up(audience.league, "kim")
  audience
}

// Sends a line that would leave the game with these plays. It's accepted just if they're possible.
fn Audience.score(edit self, game: GameName, line: Str, plays: [Text]) {
  reply = @league.send("sam", line)
  if truth_of(@start, game, plays) is some(truth) {
    expect reply == "OK"
    @plays[Int(game)] = plays
    @truths[Int(game)] = truth
  } else {
    expect reply.starts_with("ERR illegal ")
  }
}

fn Audience.play(edit self, game: GameName, codes: Text) {
  plays = @plays[Int(game)] + [codes]
  line = "PLAY {game.name} {plays.size} {codes}"
  if codes == "" {
    expect @league.send("sam", line) == "ERR args"
  } else {
    @score(game, line, plays)
  }
}

fn Audience.fix(edit self, game: GameName, fixes: [Fix]) {
  var plays = copy @plays[Int(game)], changes = Map<Int, Text>()
  for fix in fixes {
    number = max(plays.size - fix.back, 1)
    kept = if number == 1 { helpers.opening } else { "" }
    plays[number - 1] = "{kept} {words[fix.word]}".trim()
    changes[number] = "{number} {plays[number - 1]}"
  }

  @score(game, "FIX {game.name} {changes.values().join(" ; ")}", plays)
}

fn Audience.take_action(edit self, action: Action) {
  match action {
    :play(game, word) => @play(game, words[word])
    :fix(game, fixes) => @fix(game, fixes)
    :follow(club, topic) => {
      follow = "{club.name} {topics[topic]}"
      expect (@league.send("gran", "FOLLOW {follow}") == "OK") == @approved.has(club)
      if @approved.has(club) { @followed.add(follow) }
    }
    :unfollow(club, topic) => {
      follow = "{club.name} {topics[topic]}"
      @league.ok("gran", "UNFOLLOW {follow}")
      @followed.swap_remove(follow)
    }
    :mute(club, kind) => {
      mute = "{club.name} {kinds[kind]}"
      expect (@league.send("gran", "MUTE {mute}") == "OK") == @approved.has(club)
      if @approved.has(club) { @muted.add(mute) }
    }
    :unmute(club, kind) => {
      mute = "{club.name} {kinds[kind]}"
      @league.ok("gran", "UNMUTE {mute}")
      @muted.swap_remove(mute)
    }
    :revoke(club) => {
      @league.ok("kim", "REVOKE {club.name} gran")
      @approved.swap_remove(club)
      @followed.retain(follow => not follow.starts_with(club.name))
      @muted.retain(mute => not mute.starts_with(club.name))
    }
    :approve(club) => {
      @league.ok("kim", "APPROVE {club.name} gran")
      @approved.add(club)
    }
  }
}

fn Audience.check(edit self) {
  for game in GameName.all {
    saved = @league.send("sam", "PLAYS {game.name}").lines()
    expect saved[1..].map(line => Text(line.cut(' ').1 else "")) == @plays[Int(game)]
  }

  truth = @truths[0] + @truths[1]
  news = @kim.catch_up(@league, "kim")
  expect @kim.beliefs.values().sorted() == truth.sorted()
  expect @gran.catch_up(@league, "gran") == news.filter(
    it => @followed.has_any(Set.of(follows_for(it))) and not @muted.has(mute_for(it))
  )
  expect @gran.beliefs.values().all(belief => truth.has(belief))
  expect @league.send("gran", "MUTES").lines()[1..].map(line => Text(line))
    == @muted.keys().sorted()

  // A device of Gran's that has been offline all along ends up with the same notices.
  var offline = Reader {}
  _ = offline.catch_up(@league, "gran")
  expect offline.beliefs.keys().sorted() == @gran.beliefs.keys().sorted()
  for club in Club.all {
    if not @approved.has(club) { expect not @league.feed("gran", 0).text.contains(club.name) }
  }
}

// Gran hears of a batter, their pinch runner, a pitcher and the pitching, so any correction that
// comes next may take something back.
const warm_up: List<Action> = [
  :follow(:owls, 0),
  :follow(:owls, 2),
  :follow(:foxes, 3),
  :follow(:owls, 5),
  :play(:g, 2),
  :play(:h, 17),
  :play(:g, 14),
  :play(:g, 4),
]

test "nobody is left believing anything false, and followers miss nothing" (actions: List<Action>) {
  var audience = Audience.new()
  for action in warm_up + actions {
    audience.take_action(action)
    audience.check()
  }
}

// Gran mutes hits and runs after she's been told of some, so any correction that comes next may be
// about a notice that she got, or one that she skipped.
const quiet_spell: List<Action> = [
  :follow(:owls, 1),
  :mute(:owls, 3),
  :mute(:owls, 4),
  :fix(:g, [Fix { back: 0, word: 3 }]),
  :play(:g, 4),
  :unmute(:owls, 4),
]

test "the same holds for someone who has muted what they follow" (actions: List<Action>) {
  var audience = Audience.new()
  for action in warm_up + quiet_spell + actions {
    audience.take_action(action)
    audience.check()
  }
}

test "one FIX can take back a pinch runner's run, and leaves another game's notices alone" {
  var audience = Audience.new()
  for action in warm_up {
    audience.take_action(action)
    audience.check()
  }

  before = audience.league.now()
  audience.fix(:g, [Fix { back: 1, word: 13 }, Fix { back: 0, word: 0 }])
  audience.check()
  expect audience.league.news("gran", before)
    == "RETRACT g owls scored (top 1) #7 Owl7 scores, running for #1"
  expect audience.gran.beliefs.values()
    .has("h owls near_limit (top 1) #9 Owl9 has thrown 8 of 10 pitches")
}

// ## A half in which the order comes round again

// Each is one whole turn, down to what becomes of the runner. 8 and 9 are pinch runners.
const whole_turns: List<Text> = [
  "HR", "1B/B-H", "1B 1-H", "E 1-H", "1B R1=8 1-H", "1B R1=9 1-H", "1B 1X", "1B R1=9 1X",
]

type WholeTurn = Int where 0 <= it < 8
type TurnIndex = Int where 0 <= it < 5

// Two children bat in rotation. Each turn has a fan, who follows during that one alone.
fn watched_half(turns: [WholeTurn]) -> League {
  var league = League.scheduled()
  league.play("AWAY=1,2 HOME=1,2 AP=1 HP=1 START")
  for at, turn in turns {
    fan = "fan{at}"
    league.join(fan)
    league.ok("kim", "APPROVE owls {fan}")
    for jersey in [1, 2, 8, 9] { league.ok(fan, "FOLLOW owls {jersey}") }
    league.play(whole_turns[turn])
    for jersey in [1, 2, 8, 9] { league.ok(fan, "UNFOLLOW owls {jersey}") }
  }

  league
}

// What a turn's fan believes that the children did, in the bare sentences.
fn deeds_believed(league: League, at: Int) -> List<Text> {
  var fan = Reader {}
  _ = fan.catch_up(league, "fan{at}")
  fan.beliefs.values()
    .filter(belief => belief.words().get(2) is some("batted" | "scored" | "out"))
    .map(belief => Text(belief.cut_text(") ").1 else panic("a notice says when")))
}

// This doesn't rely on how notices are told apart, since each fan knows of only one turn.
test "a fan of one turn is left believing just what was true of that turn" (
  turns: [WholeTurn; 5],
  fixed: TurnIndex,
  right_turn: WholeTurn,
) {
  var right_turns = turns
  right_turns[fixed] = right_turn

  // A third out would give the later turns to the other team.
  for half in [turns, right_turns] {
    if half.count(turn => whole_turns[turn].ends_with("X")) >= 3 { return }
  }

  (before, right) = (watched_half(turns), watched_half(right_turns))
  var after = copy before
  after.ok("sam", "FIX g {fixed + 2} {whole_turns[right_turn]}")
  for at in 0..turns.size {
    truth = deeds_believed(right, at)
    expect deeds_believed(after, at) == deeds_believed(before, at).filter(deed => truth.has(deed))
  }
}
