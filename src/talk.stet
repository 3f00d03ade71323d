// Handles one connection. A write gets its reply only once it's on disk, and a read sees only
// what's on disk.
import error
import net
import tasks
import server/auth_throttle
import server/config
import server/listener
import server/rules
import ./accounts { Caller }
import ./commands
import ./feed
import ./mistake { IllegalPlay }
import ./names { UserId }
import ./protocol { Command }
import ./queries
import ./rejection { Rejection }
import ./seats { Seat, Seats }
import ./state { database, State }

const max_login_size = 256
const max_line_size = 16_384       // One FIX can rewrite every play of a real game.
const signed_in_idle_timeout = 2h  // A scorekeeper may sit out a rain delay.

pub const options: listener.Options = listener.Options {
  idle_timeout: 30s,
  read_timeout: 30s,
  request_read_timeout: 30s,
  shutdown_timeout: 4s,
  files_per_connection: 0,
  // A listener who has stopped reading holds a page of their feed.
  memory_per_connection: 128 << 10,
}

// The caller's token has been replaced since they signed in.
data SignedOut {}

// How far through the journal a listener has got.
data Cursor { user: UserId, after: Int }
data Session { caller: Caller, cursor: Cursor? = none }

pub fn handle_connection(edit connection: listener.Connection, league_tokens: config.Tokens) {
  caller = sign_in(edit connection, league_tokens) else return
  _seat: Seat? = match caller {
    :league => none
    :person(_, token_hash) =>
      Seats.reserve(token_hash) else return connection.send("BYE too_many\n")
  }

  connection.send("OK\n")
  connection.idle_timeout = signed_in_idle_timeout
  var session = Session { caller }
  serve(edit connection, edit session) catch e {
    match e {
      SignedOut(_) => connection.send("BYE signed_out\n")
      error.Error(failure) => {
        Log.line("the store failed: {failure}")
        connection.send("BYE down\n")
      }
      listener.EndReason(reason) => fail reason
    }
  }
}

// A connection gets one try, so a client of some other protocol can't run any command.
fn sign_in(edit connection: listener.Connection, league_tokens: config.Tokens) -> Caller? {
  connection.mark_idle()
  token = protocol.parse_login(connection.read_line(max_login_size)) else {
    connection.send("BYE login_first\n")
    return none
  }

  if database.state().accounts.sign_in(token) is some(person) { return person }

  match auth_throttle.verify_token_text(connection.socket, token, league_tokens) {
    :valid(_) => return :league
    :invalid => connection.send("BYE bad_token\n")
    :try_later => connection.send("BYE try_later\n")
  }

  none
}

fn serve(edit connection: listener.Connection, edit session: Session) {
  loop {
    line = next_request(edit connection, edit session)
    reply = session.respond(line) catch e {
      match e {
        Rejection(reason) => "ERR {reason.name}"
        IllegalPlay(play) => play.reply()
        else => fail e
      }
    }

    connection.send("{reply}\n")
  }
}

// Waits for a line, and meanwhile sends a listener their feed.
fn next_request(edit connection: listener.Connection, edit session: Session) -> List<u8> {
  caller = session.caller
  if edit session.cursor is some(cursor) {
    connection.idle_timeout = forever  // TCP keepalive drops a listener who has gone.
    loop {
      page = feed.page(state_for(caller), cursor.user, cursor.after)
      cursor.after = page.through
      connection.send(page.text)

      news = database.watch(state => {
        not state.accounts.is_signed_in(caller) or feed.has_more(state, cursor.user, cursor.after)
      })

      connection.mark_idle()
      line = connection.read_line_or(max_line_size, news.key, () => news.is_due()) catch :closed {
        // A client that has sent its last line may still be reading, so it gets what's waiting.
        if not (news.is_due() and tasks.yield_now()) { fail listener.EndReason.closed }
        none
      }

      return line else continue
    }
  }

  connection.mark_idle()  // A shutdown doesn't wait for a connection that is between requests.
  connection.read_line(max_line_size)
}

fn Session.respond(edit self, line: [u8]) -> Text {
  caller = @caller
  match protocol.parse(line) {
    :query(query) => queries.run(state_for(caller), caller, query)
    :command(command) => save(caller, command)
    :listen(after) => {
      last = state_for(caller).journal.last_number()
      user = caller.user()
      if after > last { fail Rejection.gap }
      @cursor = Cursor { user, after }
      "OK {last}"
    }
  }
}

// Every write goes through here.
fn save(caller: Caller, command: Command) -> Text {
  database.change(rules.no_caller(), (state, tx) => {
    if not state.accounts.is_signed_in(caller) { return none }
    some(commands.run(edit state, caller, command, tx.now))
  }) else fail SignedOut {}
}

// The saved State, for a caller who is still signed in.
fn state_for(caller: Caller) -> Frozen<State> {
  state = database.state()
  if not state.accounts.is_signed_in(caller) { fail SignedOut {} }
  state
}

pub fn send_goodbye(socket: net.Conn, reason: listener.EndReason) {
  match reason {
    :full => _ = Net.write(socket, "BYE full\n")
    :too_long => _ = Net.write(socket, "BYE too_long\n")
    :idle => _ = Net.write(socket, "BYE idle\n")
    :draining => _ = Net.write(socket, "BYE shutdown\n")
    :stopped(_) | :closed | :aborted => {}
  }
}
