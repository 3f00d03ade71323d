// Corrections, from the scorekeeper's FIX to what each family reads.
import ./helpers { League }

fn League.now(self) -> Int { @state.journal.last_number() }

test "a correction sends only the differences" {
  var league = League.at_first_pitch()
  for topic in ["1", "LEAD"] { league.ok("gran", "FOLLOW owls {topic}") }
  for codes in ["B 2B", "2B", "GO GO GO"] { league.play(codes) }

  before = league.now()
  league.ok("sam", "FIX g 2 S 2B")
  expect league.now() == before

  league.ok("sam", "FIX g 2 S 1B")
  expect league.news("gran", before) == """
    RETRACT g owls batted (top 1) #1 Owl1 doubles
    RETRACT g owls scored (top 1) #1 Owl1 scores
    RETRACT g owls lead (top 1) owls lead 1-0
    AMEND g owls batted (top 1) #1 Owl1 singles
    """
}

test "a correction that brings a player up now is a notice, and not an amendment" {
  var league = League.at_first_pitch()
  league.ok("gran", "FOLLOW owls 3")
  league.play("B")
  league.ok("sam", "FIX g 2 GO GO")
  expect league.news("gran") == """
    AMEND g owls on_deck (top 1) #3 Owl3 is on deck
    NOTICE g owls at_bat (top 1) #3 Owl3 is up to bat
    """
}

test "a retraction goes to whoever got the notice, and not to whoever follows now" {
  var league = League.at_first_pitch()
  league.ok("gran", "FOLLOW owls LEAD")
  league.play("HR")
  league.ok("gran", "UNFOLLOW owls LEAD")
  league.ok("kim", "FOLLOW owls LEAD")

  before = league.now()
  league.ok("sam", "FIX g 2 F")
  expect league.news("gran", before) == "RETRACT g owls lead (top 1) owls lead 1-0"
  expect league.news("kim") == ""
}

test "a missed pitching change moves the pitches, and withdraws the warning" {
  var league = League.at_first_pitch()
  league.ok("uncle", "FOLLOW foxes PITCHING")
  for codes in ["F F F F", "F F F F"] { league.play(codes) }
  league.ok("sam", "FIX g 3 HP=8 F F F F")
  expect league.news("uncle").lines().last()
    == "RETRACT g foxes near_limit (top 1) #9 Fox9 has thrown 8 of 10 pitches"
  expect league.send("sam", "SHOW g").ends_with("foxes 9 thrown 4\npitches foxes 8 thrown 4")
}

test "a correction that breaks a later play is refused, unless it mends that one too" {
  var league = League.at_first_pitch()
  for codes in ["1B", "B", "1-2"] { league.play(codes) }
  before = league.now()
  expect league.send("sam", "FIX g 2 GO") == "ERR illegal 4 1-2 no_runner"
  expect league.now() == before

  league.ok("sam", "FIX g 2 GO ; 4")
  expect league.send("sam", "PLAYS g").ends_with("\n2 GO\n3 B\n4")
}

test "a game that was ended by mistake can go on" {
  var league = League.at_first_pitch()
  league.ok("gran", "FOLLOW owls LEAD")
  league.play("END")
  league.ok("sam", "FIX g 2")
  league.play("B")
  expect league.news("gran").ends_with("RETRACT g owls final (game over) owls tie 0-0")
}

test "a FIX is told why it's rejected" {
  var league = League.at_first_pitch()
  expect league.send(each("kim", "league"), "FIX g 1") == "ERR denied"
  for (line, rejection) in [
    ("FIX g", "args"),
    ("FIX g 1 ;", "args"),
    ("FIX g B", "bad"),
    ("FIX g 1 ; 1", "bad"),
    ("FIX g 2 B", "no_play"),
    ("FIX h 1", "denied"),
  ] {
    expect league.send("sam", line) == "ERR {rejection}"
  }
}

// ## Any game, with any corrections

const words: List<Text> = [
  "B", "F F F", "1B", "2B", "HR", "GO", "GO GO", "1-2", "1X", "HP=8", "AWAY=2,1,7,4,5,6", "SIDE",
  "END", "",
]

const topics: List<Text> = ["1", "2", "LEAD"]

type Word = Int where 0 <= it < 14
type Topic = Int where 0 <= it < 3

type Step =
  | play(Word)
  | fix(back: Topic, word: Word)
  | follow(Topic)
  | unfollow(Topic)
  | revoke
  | approve

// What a family believes, going only by the lines that it was sent.
type Reader { after: Int = 0, beliefs: Map<Text, Text> = Map() }

// Returns the new notices.
fn Reader.catch_up(edit self, league: League, user: Str) -> List<Text> {
  page = league.feed(user, @after)
  @after = page.through
  var fresh = List<Text>()
  for line in page.text.lines() {
    parts = line.words().list()
    match parts[..] {
      ["NOTICE" | "AMEND", number, _, ..] => {
        @beliefs[number] = parts[3..].join(" ")
        fresh.push(@beliefs[number])
      }
      ["RETRACT", _, original, ..] => expect @beliefs.swap_remove(original) is not none
      else => panic("an unexpected line")
    }
  }

  fresh
}

fn league_where_kim_follows_all() -> League {
  var league = League.scheduled()
  for topic in topics { league.ok("kim", "FOLLOW owls {topic}") }
  league
}

// What Kim would have heard if the plays had been right the first time, and sent all at once.
fn truth_of(edit league: League, start: League) -> List<Text> {
  var clean = copy start, reader = Reader {}
  plays = league.send("sam", "PLAYS g").lines()
  clean.play(plays[1..].map(line => line.cut(' ').1 else "").join(" "))
  reader.catch_up(clean, "kim")
}

fn topic_of(notice: Str) -> Text {
  if notice.cut('#').1 is some(rest) { rest.cut(' ').0 } else { "LEAD" }
}

test "nobody is left believing anything false, and followers miss nothing" (steps: List<Step>) {
  start = league_where_kim_follows_all()
  var league = copy start, kim = Reader {}, gran = Reader {}
  var is_approved = true, followed = Set<Text>()
  league.play(helpers.opening)
  _ = kim.catch_up(league, "kim")
  for step in [Step.follow(0), Step.play(2), Step.play(4)] + steps {
    count = league.state.games.play_count("g")
    match step {
      :play(word) => _ = league.send("sam", "PLAY g {count + 1} {words[word]}")
      :fix(back, word) => _ = league.send("sam", "FIX g {max(count - back, 2)} {words[word]}")
      :follow(topic) => {
        expect (league.send("gran", "FOLLOW owls {topics[topic]}") == "OK") == is_approved
        if is_approved { followed.add(topics[topic]) }
      }
      :unfollow(topic) => {
        league.ok("gran", "UNFOLLOW owls {topics[topic]}")
        followed.swap_remove(topics[topic])
      }
      :revoke | :approve => {
        is_approved = step is :approve
        league.ok("kim", if is_approved { "APPROVE owls gran" } else { "REVOKE owls gran" })
        if not is_approved { followed.clear() }
      }
    }

    truth = truth_of(edit league, start)
    if not is_approved { expect not league.feed("gran", 0).text.contains("owls") }
    news = kim.catch_up(league, "kim")
    expect kim.beliefs.values().sorted() == truth.sorted()
    expect gran.catch_up(league, "gran") == news.filter(notice => followed.has(topic_of(notice)))
    expect gran.beliefs.values().all(belief => truth.has(belief))
  }
}
