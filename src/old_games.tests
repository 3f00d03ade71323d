// Games that were saved under older rules, and whose plays now mean something else.
import ./helpers { League }

test "a saved play that has become illegal doesn't stop an earlier game from being scored" {
  var league = League.new()
  league.host("am", "2027-04-03 10:00", "")
  league.host("pm", "2027-04-03 14:00", "F")
  league.saved_as("pm", 2, "F 1-2")
  league.ok("sam", "PLAY am 2 F")
}
