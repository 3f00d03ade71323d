import ./game { Game }
import ./helpers { League }
import ./state { State }

test "each way that a turn can end has its own words" {
  (codes, sentence) = each(
    ("3B", "triples"),
    ("B B B B", "walks"),
    ("HBP", "is hit by a pitch"),
    ("E", "reaches on an error"),
    ("FC", "reaches on a fielder's choice"),
    ("GO", "grounds out"),
    ("FO", "flies out"),
    ("2B/BX", "doubles, and is out on the bases"),
    ("3B/B-H", "triples, and scores"),
    ("E/B-3", "reaches on an error, and gets to third"),
  )

  var league = League.at_first_pitch()
  league.ok("gran", "FOLLOW owls 1")
  league.play(codes)
  run = if codes == "3B/B-H" { "\nNOTICE g owls scored (top 1) #1 Owl1 scores" } else { "" }
  expect league.news("gran") == "NOTICE g owls batted (top 1) #1 Owl1 {sentence}{run}"
}

test "a home run's batter who is left on base by the third out is told that it doesn't count" {
  var league = League.at_first_pitch()
  league.play("GO GO 1B")
  league.ok("gran", "FOLLOW owls 4")
  league.play("HR/1X")
  expect league.news("gran")
    == "NOTICE g owls batted (top 1) #4 Owl4 hits a home run, but the run doesn't count"
}

test "a notice says which of a half's turns it's about, and whose" {
  var league = League.at_first_pitch()
  league.ok("gran", "FOLLOW owls 9")
  league.play("AWAY=9,2 HR 1B 1-H 3B 3X 2B R2=9 2-H SIDE SIDE GO")
  expect league.news("gran")
      .lines()
      .filter(line => line.words().get(3) is some("batted" | "scored" | "out"))
      .join("\n")
    == """
      NOTICE g owls batted (top 1) #9 Owl9 hits a home run
      NOTICE g owls scored (top 1) #9 Owl9 scores
      NOTICE g owls batted (top 1, time 2) #9 Owl9 triples
      NOTICE g owls out (top 1, time 2) #9 Owl9 is out on the bases
      NOTICE g owls scored (top 1, time 2) #9 Owl9 scores, running for #2
      NOTICE g owls batted (top 2) #9 Owl9 grounds out
      """
}

test "each side hears the lead from its own point of view" {
  var league = League.at_first_pitch()
  league.ok("gran", "FOLLOW owls LEAD")
  league.ok("uncle", "FOLLOW foxes LEAD")
  league.play("HR SIDE HR HR END")
  expect league.news("gran") == """
    NOTICE g owls lead (top 1) owls lead 1-0
    NOTICE g owls lead (bottom 1) owls are tied 1-1
    NOTICE g owls lead (bottom 1) owls trail 1-2
    NOTICE g owls final (game over) owls lose 1-2
    """
  expect league.news("uncle")
    .ends_with("foxes lead 2-1\nNOTICE g foxes final (game over) foxes win 2-1")
}

// ## Every way that a turn can end, read as a family would read it

const endings: List<Text> = [
  "1B", "2B", "3B", "HR", "HBP", "E", "FC", "GO", "FO", "B B B B", "S S S",
]

// The codes that end a turn, with each move or none for each of `starts`, such as "31B".
fn every_play(starts: Str) -> List<Text> {
  var plays = endings
  for start in starts.chars {
    plays = plays.flat_map(play => {
      [play] + ["X", "-1", "-2", "-3", "-H"][..].map(to => "{play}/{start}{to}")
    })
  }

  plays
}

// Returns none if a code is refused.
fn after(before: Game, play: Str) -> Game? {
  var game = copy before
  for word in play.words() {
    game.apply(codes.parse(word) else panic("the test's code is misspelled")) catch _ {
      return none
    }
  }

  game
}

test "a play's sentences tell of just the runs and outs that counted, and of no unwritten base" {
  outs = each(0..3)
  occupied = each("", "1", "2", "3", "21", "31", "32", "321")

  var league = League.at_first_pitch()
  for _ in 0..outs { league.play("GO") }
  for base in occupied.chars { league.play("E/B-{base}") }
  State { games, teams, .. } = league.state
  before = games.replay("g", teams)
  known = Set.of(notices.of_game("g", games.fixture("g"), before))

  for play in every_play("{occupied}B") {
    game = after(before, play) else continue
    told = notices.of_game("g", games.fixture("g"), game)
      .filter(notice => not known.has(notice))
      .map(notice => describe(notice, teams))
    runs_told = told.filter(it => it.starts_with("g owls scored "))
    outs_told = told.count(it => it.ends_with(" out") or it.ends_with(" out on the bases"))
    expect (play, runs_told.size) == (play, game.away.offense.runs)
    expect (play, outs + outs_told) == (play, game.away.offense.outs)

    // The children bat in the order of their numbers, so the lowest is the lead runner. A run is
    // told of nobody who is out or still on base, and of the batter just if their own sentence says
    // so.
    var scorers = List<Text>()
    for jersey in outs + 1..=outs + occupied.size + 1 {
      run = "g owls scored (top 1) #{jersey} Owl{jersey} scores"
      own = told.filter(it => it.contains(" #{jersey} ") and it != run)
      is_out = own.any(it => it.ends_with(" out") or it.ends_with(" out on the bases"))
      is_home = own.any(it => it.ends_with(" scores") or it.ends_with(" hits a home run"))
      is_on_base = game.away.offense.is_on_base(jersey)
      if jersey > outs + occupied.size {
        if is_home { scorers.push(run) }
      } else if not is_out and not is_on_base and scorers.size < game.away.offense.runs {
        scorers.push(run)
      }
    }

    expect (play, runs_told) == (play, scorers)

    for at, base in ["first", "second", "third"] {
      if told.any(it => it.contains(base)) { expect play.contains("/B-{at + 1}") }
    }

    is_stranded = play.starts_with("HR") and outs + outs_told == 3 and not play.contains("/B")
    expect (play, told.any(it => it.contains("doesn't count"))) == (play, is_stranded)
  }
}
