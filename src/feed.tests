import ./helpers { League, opening }

test "a follower hears about their player, and nobody else's" {
  var league = League.scheduled()
  league.ok("gran", "FOLLOW owls 4")  // Both teams have a number 4.
  league.ok("uncle", "FOLLOW foxes 4")
  league.play("{opening} GO GO 1B 1B/1-3/B-2 2B GO S S S/B-1 1X")
  expect league.news("gran") == """
    NOTICE g owls on_deck (top 1) #4 Owl4 is on deck
    NOTICE g owls at_bat (top 1) #4 Owl4 is up to bat
    NOTICE g owls batted (top 1) #4 Owl4 singles, and gets to second
    NOTICE g owls scored (top 1) #4 Owl4 scores
    """
  expect league.news("uncle") == """
    NOTICE g foxes due_up (top 1) #4 Fox4 is due to lead off after this half
    NOTICE g foxes at_bat (bottom 1) #4 Fox4 is up to bat
    NOTICE g foxes batted (bottom 1) #4 Fox4 strikes out, and gets to first
    NOTICE g foxes out (bottom 1) #4 Fox4 is out on the bases
    """
  expect league.news("kim") == ""
}

test "a pitch alert comes once to someone who follows both the pitcher and the pitching" {
  var league = League.at_first_pitch()
  league.play("F")
  for topic in each<List<Text>>(["PITCHING"], ["9"], ["9", "PITCHING"]) {
    league.ok("uncle", "FOLLOW foxes {topic}")
  }

  league.ok("gran", "FOLLOW owls PITCHING")
  league.play("F ".repeat(12))
  expect league.news("uncle") == """
    NOTICE g foxes near_limit (top 1) #9 Fox9 has thrown 8 of 10 pitches
    NOTICE g foxes at_limit (top 1) #9 Fox9 has reached the limit of 10 pitches
    """
  expect league.news("gran") == ""
}

test "someone whose approval is taken back gets numbers, and no words" {
  var league = League.scheduled()
  league.ok("gran", "FOLLOW owls 1")
  league.play(opening)
  league.ok("kim", "REVOKE owls gran")
  league.play("AWAY=2,1,3,4,5,6 END")
  expect league.feed("gran", 0).text == "WITHHELD 1\nRETRACT 4 1\n"
}

test "a long feed from two teams comes in order, with nothing missed" {
  var league = League.scheduled()
  league.ok("league", "APPROVE foxes gran")
  for team in ["owls", "foxes"] {
    league.ok("gran", "FOLLOW {team} LEAD")
    for jersey in 1..=9 { league.ok("gran", "FOLLOW {team} {jersey}") }
  }

  league.play("{opening} {"HR ".repeat(100)} {"GO ".repeat(100)}")
  numbers = league.feed("gran", 0).text.lines().map(text => text.words().get(1)?.to_int())
  expect numbers.size > 3 * page_size
  expect numbers == List.filled_by(league.state.journal.last_number(), at => some(at + 1))
}
