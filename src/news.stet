// What a game has to tell one team's followers.
import ./codes { Finish, Outcome }
import ./names { Jersey }

pub type News =
  | player(jersey: Jersey, deed: Deed)
  | lead(ours: Int, theirs: Int)  // The lead has changed hands, or the game is tied again.
  | final(ours: Int, theirs: Int)

pub type Deed =
  | due_up  // The player's team is in the field, and they lead off its next half.
  | on_deck
  | at_bat
  | batted(outcome: Outcome, finish: Finish)
  | scored
  | out_on_bases
  | pitching  // This is the player's first pitch of the game.
  | near_limit(thrown: Int, limit: Int)
  | at_limit(limit: Int)
  | needs_rest(back: Int)  // The player was put in to pitch before this day, counted from 1970.
