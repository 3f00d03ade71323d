// Plays one code with runners on the bases in `occupied`, such as "31". Returns where everyone ends
// up, lead runner first, or else the mistake.
fn after(occupied: Str, outs: Int, word: Str) -> Text {
  runners = occupied.bytes.map(digit => Runner {
    jersey: 1,
    turn: Turn { batter: 1, number: 1 },
    base: Int(digit - '0'),
  })

  (outcome, moves): (Outcome?, List<Move>) = match codes.parse(word) {
    some(:pitch(:ends_turn(ending), written)) => (ending, written)
    some(:pitch(:ball, written)) => (:walk, written)
    some(:pitch(:strike, written)) => (:strikeout, written)
    some(:running(written)) => (none, written)
    else => panic("the test's code isn't a play")
  }

  batter = outcome.map(ending => Batter { turn: Turn { batter: 2, number: 1 }, outcome: ending })
  trips = plan(runners, batter, moves, outs) catch mistake { return mistake.name }
  trips.map(trip => spelled(trip.to)).join("")
}

fn spelled(finish: Finish) -> Text {
  match finish {
    :out => "X"
    :base(base) => "{base}"
    :home => "H"
  }
}

test "on a hit, runners advance as far as the batter" {
  expect after("31", 0, "1B") == "H21"
  expect after("21", 0, "2B") == "H32"
  expect after("1", 0, "3B") == "H3"
  expect after("321", 2, "HR") == "HHHH"
}

test "when the batter reaches first some other way, only forced runners advance" {
  word = each("B", "HBP", "E", "FC")
  expect after("2", 0, word) == "21"
  expect after("32", 0, word) == "321"
  expect after("31", 0, word) == "321"
  expect after("321", 0, word) == "H321"
}

test "on an out, runners hold" { expect after("31", 0, each("S", "GO", "FO")) == "31X" }

test "a written move overrides the usual one" {
  expect after("21", 0, "1B/2-H/1-3/B-2") == "H32"
  expect after("3", 0, "1B/3-3") == "31"
  expect after("3", 1, "FO/3-H") == "HX"
  expect after("1", 0, "GO/1X") == "XX"
  expect after("21", 0, "1-2/2-3") == "32"
  expect after("", 2, "S/B-1") == "1"
  expect after("", 0, "2B/BX") == "X"
}

test "on the third out, only a written run counts" {
  expect after("321", 2, "FC/1X") == "33X1"
  expect after("31", 2, "1B/1X") == "3X1"
  expect after("31", 2, "1B/3-H/1X") == "HX1"
  expect after("3", 2, "1B/3-H/BX") == "HX"
  expect after("31", 1, "FO/3-H/1X") == "HXX"
  expect after("3", 2, each("GO/3-H", "FO/3-H", "S/3-H")) == "run_after_out"
}

test "on the third out, nobody scores past a runner who is left on base" {
  expect after("32", 2, each("1B/2-H/BX", "1B/3-3/2-H/BX")) == "passing"
  expect after("321", 2, "1-H/2X") == "passing"
  expect after("32", 2, "1B/3-H/2-H/BX") == "HHX"
  expect after("32", 1, "FO/2-H/3X") == "XHX"
}

test "a move that can't have happened is refused" {
  expect after("2", 0, each("1-2", "1B/3X", "B-1", "BX")) == "no_runner"
  expect after("2", 0, each("2-1", "2B/B-1")) == "backward"
  expect after("21", 0, each("1-2", "1-3", "1-H", "1B/1-3", "B/1-1")) == "passing"
  expect after("", 0, "GO/B-1") == "batter_is_out"
  expect after("1", 2, "GO/1X") == "too_many_outs"
}
