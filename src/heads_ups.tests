// Heads-ups, and the turns that they announce.
import ./codes
import ./game { Game }
import ./games { Fixture }
import ./helpers { League }
import ./names { Jersey }
import ./news { Deed }
import ./notices { Notice }
import ./pitching { PitchLimit }

test "a late arrival doesn't make a child's first turn their second" {
  var league = League.scheduled()
  league.ok("gran", "FOLLOW owls 7")
  league.play("AWAY=1,7,3,4 HOME=4,5 AP=1 HP=9 START B AWAY=1,9,7,3,4 GO")
  expect league.news("gran") == "NOTICE g owls on_deck (top 1) #7 Owl7 is on deck"
}

test "when a team bats around, its leadoff batter is on deck for their second turn" {
  var league = League.at_first_pitch()
  league.play("HR")
  league.ok("gran", "FOLLOW owls 1")
  league.play("HR HR HR HR")
  expect league.news("gran") == "NOTICE g owls on_deck (top 1, time 2) #1 Owl1 is on deck"
}

// ## Any game, beside a plain account of its turns

const words: List<Text> = [
  "B", "HR", "HR HR", "1B", "1-H", "GO", "R1=9", "SIDE", "SIDE SIDE", "END", "AWAY=1,2,3",
  "AWAY=1,4,2,3", "AWAY=3,2,1", "AWAY=2,1", "AWAY=1,2,3,4", "AWAY=4,5,3", "HOME=2,1", "HOME=1,2",
]

type Word = Int where 0 <= it < 18

const fixture: Fixture = Fixture {
  away: "owls",
  home: "foxes",
  scorekeeper: "sam",
  pitch_limit: PitchLimit { warn_at: 75, limit: 85 },
}

// The notices of who is to bat now.
fn turns_ahead(game: Game) -> List<Notice> {
  if game.phase is not :playing { return [] }
  order = game.team(game.half.batting).batting_order()
  [next_turn(game, order.batter(), :at_bat), next_turn(game, order.on_deck(), :on_deck)]
}

// Its number is one more than the turns that the child has finished in this half.
fn next_turn(game: Game, jersey: Jersey, deed: Deed) -> Notice {
  finished = game.events().count(event => {
    event.half == game.half and event.news is :player(who, :batted(_, _)) and who == jersey
  })

  Notice {
    game: "g",
    team: fixture.team(game.half.batting),
    half: game.half,
    news: :player(jersey, deed),
    occurrence: finished + 1,
  }
}

test "whatever the lineups, each heads-up is given once, with the number of the turn it announces" (
  picks: List<Word>,
) {
  roster = Set.of(List.filled_by(10, n => Jersey(n)))
  var game = Game(fixture.pitch_limit, roster, roster)
  var lasting = Set<Notice>()  // those that a pitch or a move has followed
  script = "AWAY=1,2,3 HOME=1,2 AP=1 HP=1 START {picks.map(pick => words[pick]).join(" ")}"
  for word in script.words() {
    code = codes.parse(word) else panic("a misspelled code")
    var next = copy game
    next.apply(code) catch _ { continue }
    if code is :pitch(_, _) | :running(_) { lasting.extend(turns_ahead(game)) }
    game = next

    told = notices.of_game("g", fixture, game)
    expect Set.of(told).size == told.size
    expect Set.of(told.filter(it => it.news is :player(_, :on_deck | :at_bat)))
      == lasting.union(Set.of(turns_ahead(game)))

    // After a FIX, just the heads-ups of this moment are current, under the notices that they have.
    current = notices.current("g", fixture, game, told, :old_plays)
    expect current.size == game.heads_ups().size
    expect Set.of(told).has_all(current) and current.has_all(Set.of(turns_ahead(game)))
    expect told.all(it => it.news is not :player(_, :due_up) or it.occurrence == 1)

    for at, notice in told {
      :player(jersey, :batted(_, _)) = notice.news else continue
      expect told[..at].has(Notice { ..notice, news: :player(jersey, :at_bat) })
    }
  }
}
