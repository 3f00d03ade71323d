// Why a code can't have happened at that point in the game.
pub type Mistake =
  | misspelled
  | no_runner        // It moves someone who isn't there, or a batter whose turn isn't over.
  | backward         // It moves someone back.
  | passing          // Two runners would share a base, or one would pass another.
  | batter_is_out    // It puts a batter on base after a ground out or a fly out.
  | too_many_outs    // It makes a fourth out.
  | run_after_out    // It scores a run on a play where the batter makes the third out.
  | already_on_base  // The batter or the pinch runner is on base.
  | not_on_roster    // Nobody on that team wears the number.
  | not_ready        // START comes before both teams have a lineup and a pitcher.
  | not_started
  | already_started
  | game_over

// The first code in a game that can't be replayed, and the number of the play that it's in.
pub data IllegalPlay { number: Int, word: Text, mistake: Mistake }

pub fn IllegalPlay.reply(self) -> Text { "ERR illegal {@number} {@word} {@mistake.name}" }
