// The stored data. Each part has its own module, and only that module can edit its tables.
import server/saved_state
import server/store
import ./accounts { Accounts }
import ./arms { Arms }
import ./games { Games }
import ./journal { Journal }
import ./teams { Teams }

pub type State {
  pub accounts: Accounts = Accounts.new(),
  pub teams: Teams = Teams.new(),
  pub games: Games = Games.new(),
  pub arms: Arms = Arms.new(),
  pub journal: Journal = Journal.new(),
}

pub State is store.Tables

pub const database = saved_state.Database<State>.new()

// What the claims about the feed and the pitches rely on. A new server starts out so, and every
// change keeps it so.
pub spec fn State.is_valid(self) -> Bool {
  @journal.is_valid() and @teams.is_as_of(@journal.last_number()) and @games.accounts_for(@arms)
}

pub proof fn new_state_is_valid() { claim State {}.is_valid() }

pub State is saved_state.Stored {
  fn rules(before: State, after: State, edit tx: saved_state.Tx) {
    after.journal.guard_rules(before.journal, edit tx)
    if not tx.skips_proof {
      proved require if before.is_valid() {
        after.is_valid() and after.journal.continues(before.journal)
      }
    }
  }
}
