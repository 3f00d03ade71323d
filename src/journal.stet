// Every notice and retraction that has gone out, numbered from 1 across the whole league. Each is
// stored once, however many people follow it.
import server/saved_state
import server/store
import ./names { GameId, TeamId }
import ./notices { Notice, Posted }
import ./rejection { Rejection }

// A real game has about 400 entries. This stops one scorekeeper from filling the server.
const max_entries_per_game = 100_000

// An amendment is a notice about an earlier moment, which a correction has brought to light.
pub type Kind = notice | amendment | retraction(of: Int)

pub data Entry { kind: Kind, notice: Notice, time: Moment }

data EntryIndexes { retracted: store.Index<Int>, game: store.Index<GameId> }

EntryIndexes is store.Indexes<(TeamId, Int), Entry> {
  fn add_keys(edit self, _id: (TeamId, Int), entry: Entry) {
    if entry.kind is :retraction(number) { @retracted.add_unique(number) }
    @game.add(entry.notice.game)
  }
}

pub type Journal {
  entries: store.Table<(TeamId, Int), Entry, store.InMemory, EntryIndexes> = store.Table(),
  standing: store.Table<(GameId, Int), Notice> = store.Table(),  // those not yet retracted
}

pub Journal is store.Tables

pub fn Journal.new() -> Journal { Journal {} }

// This runs after every change, and nothing is saved if a rule is broken.
pub fn Journal.guard_rules(self, before: Journal, edit tx: saved_state.Tx) {
  is_fixed = @entries.all_old_rows(before.entries, _ => false)
  tx.guard_rule("an entry in the journal is never changed or removed", is_fixed)

  is_retracted = @standing.all_changes(before.standing, (id, was, _) => {
    was is none or @entries.find(it => it.retracted, id.1) is not none
  })

  tx.guard_rule("a notice stands until it's retracted", is_retracted)
}

pub fn Journal.last_number(self) -> Int { @entries.size() }

pub fn Journal.entries_after(self, team: TeamId, number: Int, limit: Int) -> List<(Int, Entry)> {
  @entries.all()
    .under(team)
    .after((team, number))
    .limit(limit)
    .map(row => (row.key().1, row.value()))
}

fn Journal.standing_in(self, game: GameId) -> List<Posted> {
  @standing.all().under(game).map(row => Posted { number: row.key().1, notice: row.value() })
}

// Brings what has been said of a game into line with `truth`. The retractions go first, so that
// nobody is left holding two notices that contradict each other.
pub fn Journal.publish(
  edit self,
  game: GameId,
  truth: [Notice],
  time: Moment,
  is_late: fn(Notice) -> Bool,
) {
  changes = notices.differences(@standing_in(game), truth)
  for Posted { number, notice } in changes.withdrawn {
    @standing.remove((game, number))
    _ = @append(Entry { kind: :retraction(number), notice, time })
  }

  for notice in changes.fresh {
    kind: Kind = if is_late(notice) { :amendment } else { :notice }
    number = @append(Entry { kind, notice, time })
    @standing.insert((game, number), notice)
  }

  if @entries.count_by(it => it.game, game) > max_entries_per_game { fail Rejection.full }
}

fn Journal.append(edit self, take entry: Entry) -> Int {
  number = @last_number() + 1
  team = entry.notice.team
  @entries.insert((team, number), entry)
  number
}
