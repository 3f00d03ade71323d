const opening = "AWAY=1,2,3,4,5,6 HOME=7,8,9 AP=1 HP=9 START"

fn replay(words: Str) -> Game {
  roster = Set.of(List.filled_by(20, n => Jersey(n)))
  var game = Game(PitchLimit { warn_at: 4, limit: 6 }, roster, roster)
  for word in words.words() {
    game.apply(codes.parse(word) else panic("a misspelled code"))
  }

  game
}

fn after(words: Str) -> Game { replay("{opening} {words}") }

fn Game.batter(self) -> Jersey { @team(@half.batting).batting_order().batter() }

fn Team.tally(self) -> Text {
  "{@offense.turns} = {@offense.outs} out, {@offense.runners.size} on, {@offense.runs} in, "
    + "{@offense.left_on_base} left"
}

test "four balls are a walk, three strikes are an out, and a foul is never the third" {
  full = after("B B B S F F F")
  expect (full.balls, full.strikes, full.batter()) == (3, 2, 1)
  expect after("B B B S F F F B").away.tally() == "1 = 0 out, 1 on, 0 in, 0 left"

  struck_out = after("B F F S")
  expect (struck_out.balls, struck_out.strikes, struck_out.outs, struck_out.batter())
    == (0, 0, 1, 2)
}

test "three outs end a half, and each order goes on from where it was" {
  game = after("HR 1B GO 2B FO FO")
  expect game.away.tally() == "6 = 3 out, 0 on, 1 in, 2 left"
  expect (game.half.text(), game.outs, game.batter()) == ("bottom 1", 0, 7)

  later = after("1B GO GO GO FO FO FO")
  expect (later.half.text(), later.batter()) == ("top 2", 5)
}

test "a batter whose turn is cut short leads off the next inning, with a new count" {
  game = after("GO GO 1B B S {each("B/1X", "1X", "SIDE")} GO GO GO")
  expect (game.half.text(), game.batter(), game.balls, game.strikes) == ("top 2", 4, 0, 0)
  expect game.away.offense.turns == 3
}

test "runners are left on base when a half or the game is called" {
  expect after("1B 1B {each("SIDE", "END")}").away.tally() == "2 = 0 out, 0 on, 0 in, 2 left"
}

test "each pitch counts against whoever threw it, even after they come back" {
  game = after("B F HP=8 1B 1-2 HP=9 GO GO GO B")
  expect game.home.staff.totals == Map.of_pairs([(Jersey(9), 5), (Jersey(8), 1)])
  expect game.away.staff.totals == Map.of_pairs([(Jersey(1), 1)])
}

test "a lineup can change during the game" {
  expect after("GO GO AWAY=1,2,13,4,5,6").batter() == 13
  expect after("GO GO AWAY=2,3,4,5,6").batter() == 3
  expect after("GO GO AWAY=1,2,4,5,6").batter() == 4
  expect after("GO GO AWAY=1,2").batter() == 1
  expect after("HR HR HR HR HR AWAY=1,2,3,4,5,6,17 HR").batter() == 17
  expect replay("AWAY=6,5,4 {opening}").batter() == 1
}

test "when the batter goes as others come or go, nobody is skipped and nobody bats again" {
  expect after("GO GO AWAY=1,4,5,6").batter() == 4
  expect after("GO GO AWAY=2,13,4,5,6").batter() == 13
  expect after("GO GO AWAY=17,1,2,13,4,5,6").batter() == 13
  expect after("HR HR HR HR AWAY=2,3,4,6").batter() == 6
}

test "a pinch runner takes the runner's place" {
  game = after("2B R2=15 1B")
  expect game.away.offense.runners.map(runner => (runner.jersey, runner.base)) == [(15, 3), (2, 1)]
  expect after("3B R3=15 1B").deeds(:away, 15) == [:scored]
}

test "a code that can't have happened is refused" {
  expect replay(each("B", "SIDE", "END", "R1=2")) fails :not_started
  expect replay(each("AWAY=1,2 HOME=1,2 AP=1 START", "AWAY=1,2 AP=1 HP=1 START")) fails :not_ready
  expect after("START") fails :already_started
  expect after(each("END B", "END HP=8")) fails :game_over
  expect after(each("AWAY=1,20", "HP=20", "1B R1=20")) fails :not_on_roster
  expect after(each("1B 1B R1=1", "1B R1=2 B", "SIDE 1B 1B 1B B")) fails :already_on_base
  expect after(each("R1=9", "B/B-1")) fails :no_runner
}

// ## Events

fn Game.deeds(self, side: Side, jersey: Jersey) -> List<Deed> {
  @events().filter_map(event => match event.news {
    :player(who, deed) if event.side == side and who == jersey => deed
    else => none
  })
}

test "nothing is announced until the game starts" {
  expect replay("AWAY=1,2 HOME=7,8 AP=1 HP=9").events().is_empty()
}

test "a player is announced once on deck and once at bat, and then what they did" {
  expect after("B").deeds(:away, 3) == []
  expect after("GO B S").deeds(:away, 3) == [:on_deck]
  expect after("GO B S 1B B 1-2").deeds(:away, 3) == [:on_deck, :at_bat]
  expect after("GO GO 3B 1B").deeds(:away, 3)
    == [:on_deck, :at_bat, :batted(:triple, :base(3)), :scored]
  expect after("GO GO 3B 3X").deeds(:away, 3).last() == :out_on_bases
}

test "a team's leadoff batter is announced once while it's in the field" {
  expect after("GO 1B GO").deeds(:home, 7) == [:due_up]
  expect after("GO 1B GO GO").deeds(:home, 7) == [:due_up, :at_bat]
}

test "a heads-up stops being an event if the turn never comes" {
  expect after("GO {each("END", "SIDE GO GO END", "AWAY=1,12,3")}").deeds(:away, 2).has(:at_bat)
    == false
  expect after("GO B {each("END", "AWAY=1,12,3")}").deeds(:away, 2) == [:on_deck, :at_bat]
  expect after("GO B AWAY=1,12,3").deeds(:away, 12) == [:at_bat]
}

test "a pitcher is warned once before the limit, and once at it" {
  warning: Deed = :near_limit(4, 6)
  expect after("F F F").deeds(:home, 9) == [:pitching]
  expect after("F F F HP=8 F HP=9 F").deeds(:home, 9) == [:pitching, warning]
  expect after("F F F F F F F F").deeds(:home, 9) == [:pitching, warning, :at_limit(6)]
}

test "the lead is news when it changes, and not at every run" {
  game = after("HR HR SIDE HR HR SIDE SIDE 1B HR END")
  scores = game.events().filter(event => event.side is :home and event.news is not :player(_, _))
  expect scores.map(event => event.news) == [:lead(0, 1), :lead(2, 2), :lead(4, 2), :final(4, 2)]
}

// ## Any game

const random_words: List<Text> = [
  "B", "B", "S", "S", "F", "1B", "2B", "3B", "HR", "HBP", "E", "FC/1X", "GO", "GO/1X", "FO",
  "FO/3-H", "S/B-1", "1B/BX", "1B/2X", "1B/2-H", "1-2", "B/2-3", "3-H", "1X", "R1=15", "SIDE",
  "HP=8", "HP=9", "AWAY=6,5,4,3,2,1,10", "HOME=1,2,3,7,8,9",
]

type WordIndex = Int where 0 <= it < 30

// The expected totals come from the events alone, which is all that a family sees.
test "whatever is scored, the game stays a legal one, and its events add up" (
  picks: List<WordIndex>,
) {
  var game = after(""), pitches = 0
  for pick in picks + picks.reversed() + picks {
    code = codes.parse(random_words[pick]) else panic("a misspelled code")
    var next = copy game
    next.apply(code) catch _ { continue }
    game = next
    if code is :pitch(_, _) { pitches += 1 }

    expect 0 <= game.outs <= 2
    expect game.team(game.half.batting.other()).offense.runners.is_empty()
    runners = game.team(game.half.batting).offense.runners
    expect every at in 1..runners.size { runners[at].base < runners[at - 1].base }
    expect Set.of(runners.map(runner => runner.jersey)).size == runners.size
  }

  expect game.away.staff.totals.values().sum() + game.home.staff.totals.values().sum() == pitches
  for side in Side.all {
    deeds = List.filled_by(20, n => Jersey(n)).flat_map(jersey => game.deeds(side, jersey))
    offense = game.team(side).offense
    expect offense.turns == deeds.count(deed => deed is :batted(_, _))
    expect offense.runs == deeds.count(deed => deed is :scored)
    expect offense.outs == deeds.count(deed => deed is :out_on_bases | :batted(_, :out))
    for jersey, thrown in game.team(side).staff.totals {
      expect game.deeds(side, jersey).count(deed => deed is :near_limit(_, _))
        == if thrown >= 4 { 1 } else { 0 }
    }
  }
}
