import ./helpers { League, opening }

test "a follower hears about their player, and nobody else's" {
  var league = League.scheduled()
  league.ok("gran", "FOLLOW owls 4")  // Both teams have a number 4.
  league.ok("uncle", "FOLLOW foxes 4")
  league.play("{opening} GO GO 1B 1B/1-3/B-2 2B GO S S S/B-1 1X")
  expect league.news("gran") == """
    NOTICE g owls on_deck (top 1) #4 Owl4 is on deck
    NOTICE g owls at_bat (top 1) #4 Owl4 is up to bat
    NOTICE g owls batted (top 1) #4 Owl4 singles, and gets to second
    NOTICE g owls scored (top 1) #4 Owl4 scores
    """
  expect league.news("uncle") == """
    NOTICE g foxes due_up (top 1) #4 Fox4 is due to lead off after this half
    NOTICE g foxes at_bat (bottom 1) #4 Fox4 is up to bat
    NOTICE g foxes batted (bottom 1) #4 Fox4 strikes out, and gets to first
    NOTICE g foxes out (bottom 1) #4 Fox4 is out on the bases
    """
  expect league.news("kim") == ""
}

test "each way that a turn can end has its own words" {
  (codes, sentence) = each(
    ("3B", "triples"),
    ("B B B B", "walks"),
    ("HBP", "is hit by a pitch"),
    ("E", "reaches on an error"),
    ("FC", "reaches on a fielder's choice"),
    ("GO", "grounds out"),
    ("FO", "flies out"),
    ("2B/BX", "doubles, and is out on the bases"),
    ("3B/B-H", "triples, and scores"),
    ("E/B-3", "reaches on an error, and gets to third"),
  )

  var league = League.at_first_pitch()
  league.ok("gran", "FOLLOW owls 1")
  league.play(codes)
  run = if codes == "3B/B-H" { "\nNOTICE g owls scored (top 1) #1 Owl1 scores" } else { "" }
  expect league.news("gran") == "NOTICE g owls batted (top 1) #1 Owl1 {sentence}{run}"
}

test "a home run's batter who is left on base by the third out is told that it doesn't count" {
  var league = League.at_first_pitch()
  league.play("GO GO 1B")
  league.ok("gran", "FOLLOW owls 4")
  league.play("HR/1X")
  expect league.news("gran")
    == "NOTICE g owls batted (top 1) #4 Owl4 hits a home run, but the run doesn't count"
}

test "a notice says which of a half's turns it's about, and whose" {
  var league = League.at_first_pitch()
  league.ok("gran", "FOLLOW owls 9")
  league.play("AWAY=9,2 HR 1B 1-H 3B 3X 2B R2=9 2-H SIDE SIDE GO")
  expect league.news("gran")
      .lines()
      .filter(line => line.words().get(3) is some("batted" | "scored" | "out"))
      .join("\n")
    == """
      NOTICE g owls batted (top 1) #9 Owl9 hits a home run
      NOTICE g owls scored (top 1) #9 Owl9 scores
      NOTICE g owls batted (top 1, time 2) #9 Owl9 triples
      NOTICE g owls out (top 1, time 2) #9 Owl9 is out on the bases
      NOTICE g owls scored (top 1, time 2) #9 Owl9 scores, running for #2
      NOTICE g owls batted (top 2) #9 Owl9 grounds out
      """
}

test "a late arrival doesn't make a child's first turn their second" {
  var league = League.scheduled()
  league.ok("gran", "FOLLOW owls 7")
  league.play("AWAY=1,7,3,4 HOME=4,5 AP=1 HP=9 START B AWAY=1,9,7,3,4 GO")
  expect league.news("gran") == "NOTICE g owls on_deck (top 1) #7 Owl7 is on deck"
}

test "when a team bats around, its leadoff batter is on deck for their second turn" {
  var league = League.at_first_pitch()
  league.play("HR")
  league.ok("gran", "FOLLOW owls 1")
  league.play("HR HR HR HR")
  expect league.news("gran") == "NOTICE g owls on_deck (top 1, time 2) #1 Owl1 is on deck"
}

test "each side hears the lead from its own point of view" {
  var league = League.at_first_pitch()
  league.ok("gran", "FOLLOW owls LEAD")
  league.ok("uncle", "FOLLOW foxes LEAD")
  league.play("HR SIDE HR HR END")
  expect league.news("gran") == """
    NOTICE g owls lead (top 1) owls lead 1-0
    NOTICE g owls lead (bottom 1) owls are tied 1-1
    NOTICE g owls lead (bottom 1) owls trail 1-2
    NOTICE g owls final (game over) owls lose 1-2
    """
  expect league.news("uncle")
    .ends_with("foxes lead 2-1\nNOTICE g foxes final (game over) foxes win 2-1")
}

test "a pitch alert comes once to someone who follows both the pitcher and the pitching" {
  var league = League.at_first_pitch()
  league.play("F")
  for topic in each<List<Text>>(["PITCHING"], ["9"], ["9", "PITCHING"]) {
    league.ok("uncle", "FOLLOW foxes {topic}")
  }

  league.ok("gran", "FOLLOW owls PITCHING")
  league.play("F ".repeat(12))
  expect league.news("uncle") == """
    NOTICE g foxes near_limit (top 1) #9 Fox9 has thrown 8 of 10 pitches
    NOTICE g foxes at_limit (top 1) #9 Fox9 has reached the limit of 10 pitches
    """
  expect league.news("gran") == ""
}

test "someone whose approval is taken back gets numbers, and no words" {
  var league = League.scheduled()
  league.ok("gran", "FOLLOW owls 1")
  league.play(opening)
  league.ok("kim", "REVOKE owls gran")
  league.play("AWAY=2,1,3,4,5,6 END")
  expect league.feed("gran", 0).text == "WITHHELD 1\nRETRACT 4 1\n"
}

test "a long feed from two teams comes in order, with nothing missed" {
  var league = League.scheduled()
  league.ok("league", "APPROVE foxes gran")
  for team in ["owls", "foxes"] {
    league.ok("gran", "FOLLOW {team} LEAD")
    for jersey in 1..=9 { league.ok("gran", "FOLLOW {team} {jersey}") }
  }

  league.play("{opening} {"HR ".repeat(100)} {"GO ".repeat(100)}")
  numbers = league.feed("gran", 0).text.lines().map(text => text.words().get(1)?.to_int())
  expect numbers.size > 3 * page_size
  expect numbers == List.filled_by(league.state.journal.last_number(), at => some(at + 1))
}
