// ballplayer --listen HOST:PORT [--data DIR]
//
// A broker that turns a scorekeeper's play codes into notices for the players' families. README.md
// describes the protocol.
import cli
import net
import system
import tasks
import server/config
import server/listener
import server/saved_state
import ./feed
import ./seats { Seating, Seats }
import ./state { database }
import ./talk
import ./teams

// So the claims on `commands.run` cover every write, and those on `feed.page` every notice.
claim never uses saved_state.Database.change except [talk.save]
claim never uses teams.Teams.player_name except [feed.page]

data Options is cli.Cli {
  listen: net.Address,  // where clients connect
  data: cli.File?,      // the folder that holds the league's data (data by default)
}

fn run_listener(address: net.Address, league_tokens: config.Tokens) {
  has_listened = listener.serve(
    address.host,
    address.port,
    talk.options,
    port => Console.line("listening on {address.line_with_port(port)}"),
    connection => talk.handle_connection(edit connection, league_tokens),
    talk.send_goodbye,
  )
  if not has_listened { tasks.quit(1) }
}

fn main() {
  system.private_file_modes()  // so that this machine's other users can't read what it saves
  options = cli.read<Options>("ballplayer")
  league_tokens = config.tokens_from_env("LEAGUE_TOKENS")
  data: Path = options.data?.path() else "data"
  with saved_state.Store = database.open_in(data, saved_state.Options {}), Seats = Seating.new() {
    database.upkeep().run(() => run_listener(options.listen, league_tokens))
  }
}
