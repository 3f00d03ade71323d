// One team's lineup, and whose turn it is.
import ./codes { Lineup }
import ./names { Jersey }

pub type BattingOrder { players: Lineup, due_up: Size = 0 } where due_up < players.size

pub fn BattingOrder.new(players: Lineup) -> BattingOrder { BattingOrder { players } }

pub fn BattingOrder.batter(self) -> Jersey { @players[@due_up] }

pub fn BattingOrder.on_deck(self) -> Jersey { @players[(@due_up + 1) % @players.size] }

pub fn BattingOrder.next_turn(edit self) {
  claim @batter() == old @on_deck()

  @due_up = (@due_up + 1) % @players.size
}

// A lineup that changes during a game, for a substitute, a late arrival or an early leaver.
pub fn BattingOrder.changed_to(self, players: Lineup) -> BattingOrder {
  claim result.players == players

  // The batter doesn't lose their turn because someone else came or went.
  claim if players.has(@batter()) { result.batter() == @batter() }

  BattingOrder { players, due_up: players.find(@batter()) else @successor_slot(players) }
}

// Who is up in a new lineup that the batter has left.
fn BattingOrder.successor_slot(self, players: Lineup) -> Int {
  keeps_order =
    players.filter(jersey => @players.has(jersey)) == @players.filter(jersey => players.has(jersey))
  if keeps_order { return @slots_done(players) % players.size }

  // Once the order changes, a newcomer's place doesn't show whom they replace.
  if players.find_where(jersey => not @players.has(jersey)) is some(newcomer) { return newcomer }

  round = @players[@due_up..] + @players[..@due_up]
  round.filter_map(jersey => players.find(jersey)).first() else panic("those who aren't new stay")
}

// How many slots of a new lineup in the same order have had their turn in this round. The old
// number won't do, since players may have come or gone ahead of the batter.
fn BattingOrder.slots_done(self, players: Lineup) -> Int {
  var done = 0
  for jersey in @players[..@due_up] {
    if players.has(jersey) {
      while not @players.has(players[done]) { done += 1 }  // late arrivals
      done += 1
    } else if players.get(done) is some(next) and not @players.has(next) {
      done += 1  // their substitute
    }
  }

  done
}
