// Handles one connection. A write gets its reply only once it's on disk, and a read sees only
// what's on disk.
import error
import net
import tasks
import server/auth_throttle
import server/config
import server/listener
import server/rules
import ./accounts { Caller }
import ./commands
import ./mistake { IllegalPlay }
import ./protocol
import ./queries
import ./rejection { Rejection }
import ./state { database, State }

const max_login_size = 256
const max_line_size = 4_096
const signed_in_idle_timeout = 2h  // A scorekeeper may sit out a rain delay.

pub const options: listener.Options = listener.Options {
  idle_timeout: 30s,
  read_timeout: 30s,
  request_read_timeout: 30s,
  shutdown_timeout: 4s,
  files_per_connection: 0,
}

// The caller's token has been replaced since they signed in.
data SignedOut {}

pub fn handle_connection(edit connection: listener.Connection, league_tokens: config.Tokens) {
  caller = sign_in(edit connection, league_tokens) else return
  connection.idle_timeout = signed_in_idle_timeout
  serve(edit connection, caller) catch e {
    match e {
      SignedOut(_) => connection.send("BYE signed_out\n")
      error.Error(failure) => {
        Log.line("the store failed: {failure}")
        connection.send("BYE down\n")
      }
      listener.EndReason(reason) => fail reason
    }
  }
}

// A connection gets one try, so a client of some other protocol can't run any command.
fn sign_in(edit connection: listener.Connection, league_tokens: config.Tokens) -> Caller? {
  connection.mark_idle()
  token = protocol.parse_login(connection.read_line(max_login_size)) else {
    connection.send("BYE login_first\n")
    return none
  }

  if database.state().accounts.sign_in(token) is some(person) {
    connection.send("OK\n")
    return person
  }

  match auth_throttle.verify_token_text(connection.socket, token, league_tokens) {
    :valid(_) => {
      connection.send("OK\n")
      return :league
    }
    :invalid => connection.send("BYE bad_token\n")
    :try_later => connection.send("BYE try_later\n")
  }

  none
}

fn serve(edit connection: listener.Connection, caller: Caller) {
  loop {
    connection.mark_idle()  // A shutdown doesn't wait for a connection that is between requests.
    line = connection.read_line(max_line_size)
    reply = respond(caller, line) catch e {
      match e {
        Rejection(reason) => "ERR {reason.name}"
        IllegalPlay(play) => play.reply()
        else => fail e
      }
    }

    connection.send("{reply}\n")
  }
}

fn respond(caller: Caller, line: [u8]) -> Text {
  match protocol.parse(line) {
    :query(query) => {
      state = database.state()
      check_signed_in(state, caller)
      queries.run(state, caller, query)
    }
    :command(command) => {
      database.change(rules.no_caller(), (state, tx) => {
        if not state.accounts.is_signed_in(caller) { return none }
        some(commands.run(edit state, caller, command, tx.now))
      }) else fail SignedOut {}
    }
  }
}

fn check_signed_in(state: State, caller: Caller) {
  if not state.accounts.is_signed_in(caller) { fail SignedOut {} }
}

pub fn send_goodbye(socket: net.Conn, reason: listener.EndReason) {
  match reason {
    :full => _ = Net.write(socket, "BYE full\n")
    :too_long => _ = Net.write(socket, "BYE too_long\n")
    :idle => _ = Net.write(socket, "BYE idle\n")
    :draining => _ = Net.write(socket, "BYE shutdown\n")
    :stopped(_) | :closed | :aborted => {}
  }
}
