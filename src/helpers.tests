// A league in memory, for tests that send requests without a network or a disk.
import ./accounts { Caller }
import ./commands
import ./feed { Page }
import ./games { Play, PlayNumber }
import ./mistake { IllegalPlay }
import ./names { GameId }
import ./protocol
import ./queries
import ./rejection { Rejection }
import ./state { State }

pub type League { pub state: State = State {}, callers: Map<Text, Caller> = Map() }

// The Owls and the Foxes each have players 1 to 9. Kim coaches the Owls, Gran is approved for the
// Owls and Uncle for the Foxes, and Sam isn't approved for either.
pub fn League.new() -> League {
  var league = League {}
  league.callers["league"] = :league
  for user in ["kim", "gran", "uncle", "sam"] { league.join(user) }
  for (team, name) in [("owls", "Owl"), ("foxes", "Fox")] {
    league.ok("league", "TEAM {team}")
    for jersey in 1..=9 { league.ok("league", "PLAYER {team} {jersey} {name}{jersey}") }
  }

  for line in ["COACH owls kim", "APPROVE owls gran", "APPROVE foxes uncle"] {
    league.ok("league", line)
  }

  league
}

pub const opening = "AWAY=1,2,3,4,5,6 HOME=4,5,6,7,8,9 AP=1 HP=9 START"

// Sam keeps the score of game g, the Owls at the Foxes. A pitcher is warned at 8 pitches of 10.
pub fn League.scheduled() -> League {
  var league = League.new()
  league.ok("league", "GAME g owls foxes sam 10 8")
  league
}

pub fn League.at_first_pitch() -> League {
  var league = League.scheduled()
  league.play(opening)
  league
}

// Sam sends the next play.
pub fn League.play(edit self, codes: Str) {
  @ok("sam", "PLAY g {@state.games.play_count("g") + 1} {codes}")
}

// Schedules a dated game at the Owls, with the same limits as game g. It starts with each team's #1
// pitching, and `codes` are its second play.
pub fn League.host(edit self, game: Str, date: Str, codes: Str) {
  @ok("league", "GAME {game} foxes owls sam 10 8")
  @ok("league", "DATE {game} {date}")
  @ok("sam", "PLAY {game} 1 AWAY=4,5,6,7 HOME=4,5,6,7 AP=1 HP=1 START")
  if codes != "" { @ok("sam", "PLAY {game} 2 {codes}") }
}

// The number of the journal's last entry.
pub fn League.now(self) -> Int { @state.journal.last_number() }

pub fn League.join(edit self, user: Str) {
  reply = @send("league", "ACCOUNT {user}")
  @callers[user] = @state.accounts.sign_in(reply.trim_prefix("OK ")) else panic("no account")
}

// Leaves the game as if an older version had been sent these codes, and had read them as this one
// read the play that they replace. Its notices and its pitch counts stay as they are.
pub fn League.saved_as(edit self, game: GameId, number: PlayNumber, codes: Text) {
  @state.games.fix_play(@callers["sam"], game, Play { number, codes })
}

// Handles a request as talk.stet does. A rejected request's draft is discarded.
pub fn League.send(edit self, user: Str, line: Str) -> Text {
  var draft = copy @state
  reply = respond(edit draft, @callers[user], line) catch e {
    return match e {
      Rejection(reason) => "ERR {reason.name}"
      IllegalPlay(play) => play.reply()
    }
  }

  @state = draft
  reply
}

pub fn League.ok(edit self, user: Str, line: Str) { expect @send(user, line) == "OK" }

// All that a listener would be sent after that entry.
pub fn League.feed(self, user: Str, after: Int) -> Page {
  var all = Page { text: "", through: after }
  while feed.has_more(@state, user, all.through) {
    next = feed.page(@state, user, all.through)
    all = Page { text: all.text + next.text, through: next.through }
  }

  all
}

// The same, without the numbers and times.
pub fn League.news(self, user: Str, after: Int = 0) -> Text {
  @feed(user, after).text
    .lines()
    .map(line => {
      (start, rest) = line.cut_text("Z ")
      "{start.cut(' ').0} {rest else "(no words)"}"
    })
    .join("\n")
}

fn respond(edit state: State, caller: Caller, line: Str) -> Text {
  match protocol.parse(line) {
    :listen(_) => panic("only a connection can listen")
    :query(query) => queries.run(state, caller, query)
    :command(command) => commands.run(edit state, caller, command, Moment.epoch())
  }
}

// What a family believes, going only by the lines that it was sent.
pub type Reader { pub after: Int = 0, pub beliefs: Map<Text, Text> = Map() }

// Returns the new notices.
pub fn Reader.catch_up(edit self, league: League, user: Str) -> List<Text> {
  page = league.feed(user, @after)
  @after = page.through
  var fresh = List<Text>()
  for line in page.text.lines() {
    parts = line.words().list()
    match parts[..] {
      ["NOTICE" | "AMEND", number, _, ..] => {
        @beliefs[number] = parts[3..].join(" ")
        fresh.push(@beliefs[number])
      }
      ["WITHHELD", number] => {
        @beliefs[number] = "withheld"
        fresh.push("withheld")
      }
      ["RETRACT", _, original, ..] => expect @beliefs.swap_remove(original) is not none
      else => panic("an unexpected line")
    }
  }

  fresh
}
