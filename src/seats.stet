// Limits the connections that one token holds, so that no account can take all of the server's.
import ./accounts { TokenHash }

// There's room for a large family that shares a token, and for connections that died unnoticed.
const max_seats_per_token = 100

pub shared port Seats = Seating { reserve, release }

// One signed-in connection. It's given back however the connection ends.
pub unique type Seat { token_hash: TokenHash } cleanup Seats.release(token_hash)

pub type Seating { held: Map<TokenHash, Int> = Map() }

pub fn Seating.new() -> Seating { Seating {} }

// Returns none if the token has all that it may.
fn Seating.reserve(edit self, token_hash: TokenHash) -> Seat? {
  count = @held.get(token_hash) else 0
  if count >= max_seats_per_token { return none }
  @held[token_hash] = count + 1
  Seat { token_hash }
}

fn Seating.release(edit self, token_hash: TokenHash) {
  count = @held.get(token_hash) else 0
  if count > 1 { @held[token_hash] = count - 1 } else { @held.swap_remove(token_hash) }
}
