// One team's lineup, and whose turn it is.
import ./codes { Lineup }
import ./names { Jersey }

pub type BattingOrder { players: Lineup, due_up: Size = 0 } where due_up < players.size

pub fn BattingOrder.new(players: Lineup) -> BattingOrder { BattingOrder { players } }

pub fn BattingOrder.batter(self) -> Jersey { @players[@due_up] }

pub fn BattingOrder.on_deck(self) -> Jersey { @players[(@due_up + 1) % @players.size] }

pub fn BattingOrder.next_turn(edit self) {
  claim @batter() == old @on_deck()

  @due_up = (@due_up + 1) % @players.size
}

// A lineup that changes during a game, for a substitute, a late arrival or an early leaver. If the
// player who was due up is gone, whoever now has that slot is up.
pub fn BattingOrder.changed_to(self, players: Lineup) -> BattingOrder {
  claim result.players == players

  // Nobody loses their turn because someone else came or went.
  claim if players.has(@batter()) { result.batter() == @batter() }

  same_slot = if @due_up < players.size { @due_up } else { 0 }
  BattingOrder { players, due_up: players.find(@batter()) else same_slot }
}
