// These are the requests of README.md's table but LISTEN, whose number may be left out. Each of the
// first list takes just so many words.
const fixed_requests: List<Text> = [
  "ACCOUNT gran",
  "TOKEN gran",
  "TEAM owls",
  "COACH owls kim",
  "GAME g owls foxes sam 85 75",
  "SCORER g sam",
  "DATE g 2027-04-03 10:00",
  "LIMIT g 85 75",
  "APPROVE owls gran",
  "REVOKE owls gran",
  "MEMBERS owls",
  "FOLLOW owls 7",
  "UNFOLLOW owls 7",
  "MUTE owls out",
  "UNMUTE owls out",
  "ROSTER owls",
  "SHOW g",
  "ARMS owls 2027-04-05",
  "PLAYS g",
  "FOLLOWS",
  "MUTES",
  "PING",
]

// Each of these takes at least so many.
const open_requests: List<Text> = [
  "REST owls 21:1", "PLAYER owls 7 Mia", "RENAME owls 7 Mia", "PLAY g 1 B", "FIX g 1",
]

// The verb of this request, and so many malformed words.
fn with_words(request: Str, count: Int) -> Text { "{request.cut(' ').0}{" ?".repeat(count)}" }

test "a request with too few words gets ERR args, whatever they are" {
  request = each(fixed_requests + open_requests)
  expect parse(request) succeeds
  for count in 0..request.count(" ") { expect parse(with_words(request, count)) fails :args }
}

test "a request with too many words gets ERR args, whatever they are" {
  request = each(fixed_requests + ["LISTEN 5"])
  expect parse(request) succeeds
  for extra in [" 1", " 1 2"] { expect parse("{request}{extra}") fails :args }
  expect parse(with_words(request, request.count(" ") + 1)) fails :args
}

test "a request with the right number of malformed words gets ERR bad" {
  request = each(fixed_requests.filter(it => it.contains(" ")) + open_requests + ["LISTEN 5"])
  expect parse(with_words(request, request.count(" "))) fails :bad
}

test "a verb is known only in capitals, and LOGIN only on a connection's first line" {
  expect parse(each("ping", "Roster owls", "", " ", "LOGIN x", "HELLO")) fails :unknown
}
