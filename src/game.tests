const opening = "AWAY=1,2,3,4,5,6 HOME=7,8,9 AP=1 HP=9 START"

fn replay(words: Str) -> Game {
  roster = Set.of(List.filled_by(20, n => Jersey(n)))
  var game = Game(roster, roster)
  for word in words.words() {
    game.apply(codes.parse(word) else panic("a misspelled code"))
  }

  game
}

fn after(words: Str) -> Game { replay("{opening} {words}") }

fn Game.batter(self) -> Jersey { @team(@half.batting).batting_order().batter() }

fn Team.tally(self) -> Text {
  "{@offense.turns} = {@offense.outs} out, {@offense.runners.size} on, {@offense.runs} in, "
    + "{@offense.left_on_base} left"
}

test "four balls are a walk, three strikes are an out, and a foul is never the third" {
  full = after("B B B S F F F")
  expect (full.balls, full.strikes, full.batter()) == (3, 2, 1)
  expect after("B B B S F F F B").away.tally() == "1 = 0 out, 1 on, 0 in, 0 left"

  struck_out = after("B F F S")
  expect (struck_out.balls, struck_out.strikes, struck_out.outs, struck_out.batter())
    == (0, 0, 1, 2)
}

test "three outs end a half, and each order goes on from where it was" {
  game = after("HR 1B GO 2B FO FO")
  expect game.away.tally() == "6 = 3 out, 0 on, 1 in, 2 left"
  expect (game.half.text(), game.outs, game.batter()) == ("bottom 1", 0, 7)

  later = after("1B GO GO GO FO FO FO")
  expect (later.half.text(), later.batter()) == ("top 2", 5)
}

test "a batter whose turn is cut short leads off the next inning, with a new count" {
  game = after("GO GO 1B B S {each("B/1X", "1X", "SIDE")} GO GO GO")
  expect (game.half.text(), game.batter(), game.balls, game.strikes) == ("top 2", 4, 0, 0)
  expect game.away.offense.turns == 3
}

test "runners are left on base when a half or the game is called" {
  expect after("1B 1B {each("SIDE", "END")}").away.tally() == "2 = 0 out, 0 on, 0 in, 2 left"
}

test "each pitch counts against whoever threw it, even after they come back" {
  game = after("B F HP=8 1B 1-2 HP=9 GO GO GO B")
  expect game.home.staff.totals == Map.of_pairs([(Jersey(9), 5), (Jersey(8), 1)])
  expect game.away.staff.totals == Map.of_pairs([(Jersey(1), 1)])
}

test "a lineup can change during the game" {
  expect after("GO GO AWAY=1,2,13,4,5,6").batter() == 13
  expect after("GO GO AWAY=2,3,4,5,6").batter() == 3
  expect after("GO GO AWAY=1,2,4,5,6").batter() == 4
  expect after("GO GO AWAY=1,2").batter() == 1
  expect after("HR HR HR HR HR AWAY=1,2,3,4,5,6,17 HR").batter() == 17
  expect replay("AWAY=6,5,4 {opening}").batter() == 1
}

test "a pinch runner takes the runner's place" {
  game = after("2B R2=15 1B")
  expect game.away.offense.runners.map(runner => (runner.jersey, runner.base)) == [(15, 3), (2, 1)]
}

test "a code that can't have happened is refused" {
  expect replay(each("B", "SIDE", "END", "R1=2")) fails :not_started
  expect replay(each("AWAY=1,2 HOME=1,2 AP=1 START", "AWAY=1,2 AP=1 HP=1 START")) fails :not_ready
  expect after("START") fails :already_started
  expect after(each("END B", "END HP=8")) fails :game_over
  expect after(each("AWAY=1,20", "HP=20", "1B R1=20")) fails :not_on_roster
  expect after(each("1B 1B R1=1", "1B R1=2 B", "SIDE 1B 1B 1B B")) fails :already_on_base
  expect after(each("R1=9", "B/B-1")) fails :no_runner
}
