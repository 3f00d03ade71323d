import ./helpers { League }

test "a request about an account is told why it's rejected" {
  var league = League.new()
  for (user, line, rejection) in [
    ("league", "TOKEN nobody", "no_account"),
    ("league", "TOKEN", "args"),
    ("league", "TOKEN gran sam", "args"),
    ("league", "TOKEN Gran", "bad"),
    ("sam", "TOKEN sam", "denied"),
    ("kim", "TOKEN gran", "denied"),
    ("sam", "TOKEN nobody", "denied"),
    ("sam", "ACCOUNT gran", "denied"),
    ("sam", "ACCOUNT nobody", "denied"),
  ] {
    expect league.send(user, line) == "ERR {rejection}"
  }
}
