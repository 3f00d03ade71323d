// Parses a line into a request. README.md lists the commands.
import ./names { UserId }
import ./rejection { Rejection }

pub type Request = command(Command) | ping

pub type Command = issue_token(user: UserId)

// Returns the token, if this line is a LOGIN.
pub fn parse_login(line: [u8]) -> Text? {
  ["LOGIN", token] = (try line.utf8()).words().list() else return none
  token
}

pub fn parse(line: [u8]) -> Request {
  text = line.utf8() else fail Rejection.bad
  match text.words().list()[..] {
    ["PING"] => :ping
    ["ACCOUNT", user] => :command(:issue_token(parse_user(user)))
    [word, ..] if is_command(word) => fail Rejection.args
    else => fail Rejection.unknown
  }
}

fn is_command(word: Str) -> Bool { word is "PING" | "ACCOUNT" }

fn parse_user(word: Str) -> UserId { UserId.of(word) else fail Rejection.bad }
