// A notice is one statement about a game. It's true for as long as replaying the game gives it.
import ./game { Event, Game, Half }
import ./games { Fixture }
import ./names { GameId, Jersey, TeamId }
import ./news { News }

// A notice doesn't say which play it came from, so it stays true when a correction only moves it
// to another. News about a turn is tied to that turn, so that it isn't taken for the same news from
// another when a correction changes one of them.
pub data Notice {
  game: GameId,
  team: TeamId,
  half: Half?,
  news: News,
  occurrence: Int,  // The turn's number, or without one, how often the half has had this news.
  running_for: Jersey? = none,  // Whose turn it was, if a pinch runner took it over.
}

pub fn of_game(id: GameId, fixture: Fixture, game: Game) -> List<Notice> {
  // Each event becomes one notice, for the team that it's about.
  claim result.size == game.events().size
  claim every at, event in game.events() { result[at].states(id, fixture, event) }

  var seen = Map<Event, Int>(), notices = List<Notice>()
  for event in game.events() {
    seen.increment(event)
    notices.push(Notice {
      game: id,
      team: fixture.team(event.side),
      half: event.half,
      news: event.news,
      occurrence: event.turn?.number else seen[event],
      running_for: replaced_batter(event),
    })
  }

  notices
}

fn replaced_batter(event: Event) -> Jersey? {
  batter = try event.turn?.batter
  if event.news is :player(jersey, _) and jersey != batter { batter } else { none }
}

spec fn Notice.states(self, id: GameId, fixture: Fixture, event: Event) -> Bool {
  @game == id
    and @half == event.half
    and @news == event.news
    and @team == if event.side is :away { fixture.away } else { fixture.home }
}

// Those of a game's notices that say who is about to bat now.
pub fn heads_ups(fixture: Fixture, game: Game, all: [Notice]) -> List<Notice> {
  game.heads_ups().map(event => {
    team = fixture.team(event.side)
    all.last_where(
      notice => notice.team == team and notice.half == event.half and notice.news == event.news
    ) else panic("every heads-up is an event")
  })
}

// A notice that has gone out, and its number in the journal.
pub data Posted { number: Int, notice: Notice }

pub data Differences { withdrawn: List<Posted>, fresh: List<Notice> }

// Compares what has been said of a game with what's true of it now.
pub fn differences(standing: [Posted], truth: [Notice]) -> Differences {
  // **Corrections.** Every notice that has become false is withdrawn, and no true one is.
  claim every posted: Posted {
    result.withdrawn.has(posted) == (standing.has(posted) and not truth.has(posted.notice))
  }

  // Everything that's true and hasn't been said is sent, and nothing else.
  claim every notice: Notice {
    result.fresh.has(notice)
      == (truth.has(notice) and not standing.any(posted => posted.notice == notice))
  }

  (is_true, was_said) = (Set.of(truth), Set.of(standing.map(posted => posted.notice)))
  Differences {
    withdrawn: standing.filter(posted => not is_true.has(posted.notice)),
    fresh: truth.filter(notice => not was_said.has(notice)),
  }
}
