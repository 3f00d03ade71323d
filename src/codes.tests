expect parse("AWAY=7,0,12") == :lineup(:away, [7, 0, 12])
expect parse("HP=9") == :pitcher(:home, 9)
expect parse("R2=14") == :pinch_runner(2, 14)
expect parse("B") == :pitch(:ball, [])
expect parse("1X") == :running([Move { from: 1, to: :out }])

test "a pitch carries its moves" {
  moves: List<Move> = [Move { from: 2, to: :home }, Move { from: 0, to: :base(2) }]
  expect parse("1B/2-H/B-2") == :pitch(:ends_turn(:single), moves)
}

test "a misspelled code is refused" {
  for word in [
    "", "b", "4B", "/", "B/", "/1-2", "B/S", "1-4", "1-", "é", "1é", "B/1-2/1-3", "START/1-2",
    "AWAY=", "AWAY=1", "AWAY=1,1", "AWAY=1,,2", "AWAY=1,02", "HP=-1", "HP=1000", "R4=1", "=",
  ] {
    expect parse(word) is none
  }
}

test "a lineup has 30 players at most" {
  expect parse("HOME=" + List.filled_by(30, n => "{n}").join(",")) is not none
  expect parse("HOME=" + List.filled_by(31, n => "{n}").join(",")) is none
}

test "no word makes the parser panic" (word: Text) { _ = parse(word) }
