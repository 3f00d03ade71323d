// The stored data. Each part has its own module, and only that module can edit its tables.
import server/saved_state
import server/store
import ./accounts { Accounts }
import ./games { Games }
import ./journal { Journal }
import ./teams { Teams }

pub type State {
  pub accounts: Accounts = Accounts.new(),
  pub teams: Teams = Teams.new(),
  pub games: Games = Games.new(),
  pub journal: Journal = Journal.new(),
}

pub State is store.Tables

pub const database = saved_state.Database<State>.new()

pub State is saved_state.Stored {
  fn rules(before: State, after: State, edit tx: saved_state.Tx) {
    after.journal.guard_rules(before.journal, edit tx)
  }
}
