// What a game has to tell one team's followers.
import ./codes { Finish, Outcome }
import ./names { Jersey }

pub type News =
  | player(jersey: Jersey, deed: Deed)
  | lead(ours: Int, theirs: Int)  // The lead has changed hands, or the game is tied again.
  | final(ours: Int, theirs: Int)

pub type Deed =
  | due_up  // The player's team is in the field, and they lead off its next half.
  | on_deck
  | at_bat
  | batted(outcome: Outcome, finish: Finish)
  | scored
  | out_on_bases
  | pitching  // This is the player's first pitch of the game.
  | near_limit(thrown: Int, limit: Int)
  | at_limit(limit: Int)
  | needs_rest(back: Int)  // The player was put in to pitch before this day, counted from 1970.

// A case's name is the word that a line of the feed has for it.
pub type NewsKind =
  | due_up
  | on_deck
  | at_bat
  | batted
  | scored
  | out
  | pitching
  | near_limit
  | at_limit
  | needs_rest
  | lead
  | final

// Whether it's one of the alerts about a pitcher's arm.
pub fn NewsKind.is_alert(self) -> Bool { self is :near_limit | :at_limit | :needs_rest }

// The kinds that can be muted.
pub type RoutineKind = NewsKind where not it.is_alert()

pub table News.kind(self) -> NewsKind {
  :player(_, :due_up)           => :due_up
  :player(_, :on_deck)          => :on_deck
  :player(_, :at_bat)           => :at_bat
  :player(_, :batted(_, _))     => :batted
  :player(_, :scored)           => :scored
  :player(_, :out_on_bases)     => :out
  :player(_, :pitching)         => :pitching
  :player(_, :near_limit(_, _)) => :near_limit
  :player(_, :at_limit(_))      => :at_limit
  :player(_, :needs_rest(_))    => :needs_rest
  :lead(_, _)                   => :lead
  :final(_, _)                  => :final
}
