// A notice is one statement about a game. It's true for as long as replaying the game gives it.
import ./game { Event, Game, Half }
import ./games { Fixture, Written }
import ./names { GameId, Jersey, TeamId }
import ./news { News }

// A notice doesn't say which play it came from, so it stays true when a correction only moves it
// to another. News about a turn is tied to that turn, so that it isn't taken for the same news from
// another when a correction changes one of them.
pub data Notice {
  game: GameId,
  team: TeamId,
  half: Half?,
  news: News,
  occurrence: Int,  // The turn's number, or without one, how often the half has had this news.
  running_for: Jersey? = none,  // Whose turn it was, if a pinch runner took it over.
}

pub fn of_game(id: GameId, fixture: Fixture, game: Game) -> List<Notice> {
  claim lines_up(result, id, fixture, game)

  var seen = Map<Event, Int>(), notices = List<Notice>()
  for event in game.events() {
    if event.turn is none { seen.increment(event) }
    notices.push(of_event(id, fixture, event, event.turn?.number else seen[event]))
  }

  notices
}

fn of_event(id: GameId, fixture: Fixture, event: Event, occurrence: Int) -> Notice {
  Notice {
    game: id,
    team: fixture.team(event.side),
    half: event.half,
    news: event.news,
    occurrence,
    running_for: replaced_batter(event),
  }
}

fn replaced_batter(event: Event) -> Jersey? {
  batter = try event.turn?.batter
  if event.news is :player(jersey, _) and jersey != batter { batter } else { none }
}

// Whether there's one notice for each of the game's events, in their order, and for the team that
// it's about.
pub spec fn lines_up(notices: [Notice], id: GameId, fixture: Fixture, game: Game) -> Bool {
  notices.size == game.events().size
    and every at, event in game.events() { notices[at].states(id, fixture, event) }
}

spec fn Notice.states(self, id: GameId, fixture: Fixture, event: Event) -> Bool {
  @game == id
    and @half == event.half
    and @news == event.news
    and @team == if event.side is :away { fixture.away } else { fixture.home }
}

// ## NOTICE or AMEND

// Those of a game's notices that are a NOTICE if they go out now. Any other is an AMEND, so that a
// turn from innings ago doesn't sound as if it were happening, whether it comes to light by a
// correction or because the game was saved under older rules.
pub fn current(
  id: GameId,
  fixture: Fixture,
  game: Game,
  truth: [Notice],
  written: Written,
) -> Set<Notice> {
  // An event's position is its notice's too.
  proved require lines_up(truth, id, fixture, game)

  match written {
    :new_play => Set.of(heads_ups(id, fixture, game) + truth[game.latest_play_start..])
    :old_plays => Set.of(heads_ups(id, fixture, game))
    :nothing => Set()
  }
}

// Who is about to bat is current however long ago it became true. No heads-up is an event twice,
// since `on_deck` and `at_bat` have their turn, and a child is `due_up` once in a half.
fn heads_ups(id: GameId, fixture: Fixture, game: Game) -> List<Notice> {
  game.heads_ups().map(event => of_event(id, fixture, event, event.turn?.number else 1))
}

// ## Differences

// A notice that has gone out, and its number in the journal.
pub data Posted { number: Int, notice: Notice }

pub data Differences { withdrawn: List<Posted>, fresh: List<Notice> }

// Compares what has been said of a game with what's true of it now.
pub fn differences(standing: [Posted], truth: [Notice]) -> Differences {
  // **Corrections.** Every notice that has become false is withdrawn, and no true one is.
  claim every posted: Posted {
    result.withdrawn.has(posted) == (standing.has(posted) and not truth.has(posted.notice))
  }

  // Everything that's true and hasn't been said is sent, and nothing else.
  claim every notice: Notice {
    result.fresh.has(notice)
      == (truth.has(notice) and not standing.any(posted => posted.notice == notice))
  }

  (is_true, was_said) = (Set.of(truth), Set.of(standing.map(posted => posted.notice)))
  Differences {
    withdrawn: standing.filter(posted => not is_true.has(posted.notice)),
    fresh: truth.filter(notice => not was_said.has(notice)),
  }
}
