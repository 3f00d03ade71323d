// People's accounts, and the tokens that they sign in with. Only a token's hash is kept.
import codec
import sha256
import server/store
import ./names { UserId }
import ./rejection { Rejection }

pub type TokenHash = [u8; 32]

// Who a connection signed in as.
pub type Caller = league | person(id: UserId, token_hash: TokenHash)

// The league's own tokens belong to no account, so they can't follow anyone.
pub fn Caller.user(self) -> UserId {
  :person(id, _) = self else fail Rejection.denied
  id
}

data Account { token_hash: TokenHash }
data AccountIndexes { token_hash: store.Index<TokenHash> }

AccountIndexes is store.Indexes<UserId, Account> {
  fn add_keys(edit self, _id: UserId, account: Account) {
    @token_hash.add_unique(account.token_hash)
  }
}

pub type Accounts {
  accounts: store.Table<UserId, Account, store.InMemory, AccountIndexes> = store.Table(),
}

pub Accounts is store.Tables

pub fn Accounts.new() -> Accounts { Accounts {} }

// The hash of the token that signs in as this person, if they have an account.
pub spec fn Accounts.token_hash(self, id: UserId) -> TokenHash? { @accounts.row(id)?.token_hash }

// Returns the account's token.
pub fn Accounts.add(edit self, caller: Caller, id: UserId) -> Text {
  if caller is not :league { fail Rejection.denied }
  if @accounts.has(id) { fail Rejection.exists }
  @issue_token(id)
}

// Returns the new token.
pub fn Accounts.replace_token(edit self, caller: Caller, id: UserId) -> Text {
  if caller is not :league { fail Rejection.denied }
  @check_exists(id)
  @issue_token(id)
}

fn Accounts.issue_token(edit self, id: UserId) -> Text {
  token = codec.hex(Random.bytes(16))
  @accounts.put(id, Account { token_hash: sha256.sha256(token) })
  token
}

pub fn Accounts.check_exists(self, id: UserId) {
  if not @accounts.has(id) { fail Rejection.no_account }
}

pub fn Accounts.sign_in(self, token: Str) -> Caller? {
  token_hash = sha256.sha256(token)
  (id, _) = try @accounts.find(it => it.token_hash, token_hash)
  :person(id, token_hash)
}

// A connection outlives the token that it signed in with, so every request asks this again.
pub fn Accounts.is_signed_in(self, caller: Caller) -> Bool {
  match caller {
    :league => true
    :person(id, token_hash) => @accounts.get(id)?.token_hash == token_hash
  }
}
