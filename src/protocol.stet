// Parses a line into a request. README.md lists the commands.
import ./membership { Role }
import ./names { Jersey, PlayerName, TeamId, UserId }
import ./rejection { Rejection }

pub type Request = query(Query) | command(Command)

pub type Query = ping | roster(team: TeamId) | members(team: TeamId)

pub type Command =
  | issue_token(user: UserId)
  | add_team(team: TeamId)
  | name_player(team: TeamId, jersey: Jersey, name: PlayerName)
  | set_role(team: TeamId, user: UserId, role: Role?)

// Returns the token, if this line is a LOGIN.
pub fn parse_login(line: [u8]) -> Text? {
  ["LOGIN", token] = (try line.utf8()).words().list() else return none
  token
}

pub fn parse(line: [u8]) -> Request {
  text = line.utf8() else fail Rejection.bad
  words = text.words().list()
  match words[..] {
    ["PING"] => :query(:ping)
    ["ROSTER", team] => :query(:roster(parse_team(team)))
    ["MEMBERS", team] => :query(:members(parse_team(team)))
    ["ACCOUNT", user] => :command(:issue_token(parse_user(user)))
    ["TEAM", team] => :command(:add_team(parse_team(team)))
    ["PLAYER", team, jersey, _, ..] =>
      :command(:name_player(parse_team(team), parse_jersey(jersey), parse_name(words[3..])))
    ["COACH", team, user] => :command(:set_role(parse_team(team), parse_user(user), :coach))
    ["APPROVE", team, user] => :command(:set_role(parse_team(team), parse_user(user), :family))
    ["REVOKE", team, user] => :command(:set_role(parse_team(team), parse_user(user), none))
    [word, ..] if is_command(word) => fail Rejection.args
    else => fail Rejection.unknown
  }
}

fn is_command(word: Str) -> Bool {
  word is "PING" | "ROSTER" | "MEMBERS" | "ACCOUNT" | "TEAM" | "PLAYER" | "COACH" | "APPROVE"
    | "REVOKE"
}

fn parse_user(word: Str) -> UserId { UserId.of(word) else fail Rejection.bad }
fn parse_team(word: Str) -> TeamId { TeamId.of(word) else fail Rejection.bad }
fn parse_jersey(word: Str) -> Jersey { names.parse_jersey(word) else fail Rejection.bad }
fn parse_name(words: [Str]) -> PlayerName { PlayerName.of(words.join(" ")) else fail Rejection.bad }
