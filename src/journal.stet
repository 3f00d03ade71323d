// Every notice and retraction that has gone out, numbered from 1 across the whole league. Each is
// stored once, however many people follow it.
part terms/journal

import server/saved_state
import server/store
import ./names { GameId, TeamId }
import ./notices { Notice, Posted }
import ./rejection { Rejection }

// A real game has about 400 entries. This stops one scorekeeper from filling the server.
const max_entries_per_game = 100_000

// An amendment is a notice about an earlier moment, which a correction has brought to light.
pub type Kind = notice | amendment | retraction(of: Int)

// Whose request made an entry. It counts toward the quota of the game that was being scored, so
// that no scorekeeper can use up another's, or find out that it's used up.
pub type Cause = own_game | other_game(GameId) | league

pub data Entry { kind: Kind, notice: Notice, time: Moment, cause: Cause = :own_game }

data EntryIndexes { retracted: store.Index<Int>, game: store.Index<GameId> }

EntryIndexes is store.Indexes<(TeamId, Int), Entry> {
  fn add_keys(edit self, _id: (TeamId, Int), entry: Entry) {
    if entry.kind is :retraction(number) { @retracted.add_unique(number) }
    match entry.cause {
      :own_game => @game.add(entry.notice.game)
      :other_game(game) => @game.add(game)
      :league => {}
    }
  }
}

pub type Journal {
  entries: store.Table<(TeamId, Int), Entry, store.InMemory, EntryIndexes> = store.Table(),
  standing: store.Table<(GameId, Int), Notice> = store.Table(),  // those not yet retracted
}

pub Journal is store.Tables

pub fn Journal.new() -> Journal { Journal {} }

// This runs after every change, and nothing is saved if a rule is broken.
pub fn Journal.guard_rules(self, before: Journal, edit tx: saved_state.Tx) {
  is_fixed = @entries.all_old_rows(before.entries, _ => false)
  tx.guard_rule("an entry in the journal is never changed or removed", is_fixed)

  is_retracted = @standing.all_changes(before.standing, (id, was, _) => {
    was is none or @entries.find(it => it.retracted, id.1) is not none
  })

  tx.guard_rule("a notice stands until it's retracted", is_retracted)
}

// ## Reading

pub fn Journal.last_number(self) -> Int { @entries.size() }

fn Journal.quota_used(self, game: GameId) -> Int { @entries.count_by(it => it.game, game) }

pub fn Journal.check_quota(self, game: GameId) {
  claim fails == (@entries.count_by(it => it.game, game) > max_entries_per_game)

  if @quota_used(game) > max_entries_per_game { fail Rejection.full }
}

pub fn Journal.entries_after(self, team: TeamId, number: Int, limit: u16) -> List<(Int, Entry)> {
  claim result.size <= limit
  claim every (later, entry) in result { later > number and @entry(team, later) == entry }
  claim every j in 0..result.size {
    every i in 0..j { result[i].0 < result[j].0 }
  }

  // It leaves out only those that come after a full list.
  claim every later: Int {
    if later > number and @entry(team, later) is some(entry) {
      result.has((later, entry)) or (result.size == limit and result.all(found => found.0 < later))
    }
  }

  rows = @entries.all().under(team).after((team, number)).limit(limit).to_list()
  rows.map(((id, entry)) => (id.1, entry))
}

fn Journal.standing_in(self, game: GameId) -> List<Posted> {
  claim every posted: Posted {
    result.has(posted) == (@standing.row((game, posted.number)) == posted.notice)
  }

  @standing.all().under(game).to_list().map(((id, notice)) => Posted { number: id.1, notice })
}

// ## Writing

// Brings what has been said of a game into line with `truth`. The retractions go first, so that
// nobody is left holding two notices that contradict each other.
pub fn Journal.publish(
  edit self,
  game: GameId,
  truth: [Notice],
  time: Moment,
  cause: Cause,
  is_late: fn(Notice) -> Bool,
) {
  proved require every notice in truth { notice.game == game }

  claim if old @is_valid() {
    @is_valid() and @continues(old self) and @settles(old self, game, truth)
  }

  claim if old @is_valid() {
    every other: GameId { other == game or @leaves_alone(old self, other) }
  }

  spec was_valid = @is_valid()
  standing = @standing_in(game)
  changes = notices.differences(standing, truth)
  for done, Posted { number, notice } in changes.withdrawn {
    invariant if was_valid { @is_valid() and @continues(old self) }
    invariant if was_valid { @stands_but_for(old self, changes.withdrawn[..done]) }

    @retract(number, notice, time, cause)
  }

  spec kept = self
  for done, notice in changes.fresh {
    invariant if was_valid { @is_valid() and @continues(old self) }
    invariant if was_valid { @stands_also(kept, changes.fresh[..done]) }

    @post(if is_late(notice) { :amendment } else { :notice }, notice, time, cause)
  }

  prove every notice in truth {
    if was_valid { @is_standing(notice) }
  } by {
    if standing.first_where(posted => posted.notice == notice) is some(posted) {
      prove standing.has(posted) and not changes.withdrawn.has(posted)
      prove kept.stands(posted.number, notice)
    } else {
      prove changes.fresh.has(notice)
    }
  }

  prove every number: Int {
    every notice: Notice {
      if was_valid and notice.game == game and @stands(number, notice) { truth.has(notice) }
    }
  } by {
    prove standing.has(Posted { number, notice }) == (old self).stands(number, notice)
  }
}

fn Journal.retract(edit self, number: Int, notice: Notice, time: Moment, cause: Cause) {
  claim if old @is_valid() and old @has_said(number, notice) {
    @is_valid() and @continues(old self) and @stands_but_for(old self, [Posted { number, notice }])
  }

  @standing.remove((notice.game, number))
  later = @append(Entry { kind: :retraction(number), notice, time, cause })
  prove @retracts(later, number, notice)
}

fn Journal.post(edit self, kind: Kind, notice: Notice, time: Moment, cause: Cause) {
  proved require kind is not :retraction(_)

  claim if old @is_valid() {
    @is_valid() and @continues(old self) and @stands_also(old self, [notice])
  }

  number = @append(Entry { kind, notice, time, cause })
  @standing.insert((notice.game, number), notice)
  prove @stands(number, notice)
}

fn Journal.append(edit self, take entry: Entry) -> Int {
  number = @last_number() + 1
  team = entry.notice.team
  @entries.insert((team, number), entry)
  number
}
