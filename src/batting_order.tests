// What becomes of each of six players when a new lineup is sent.
type Fate = stays | leaves | is_replaced
type Slot = Int where 0 <= it < 6

const starters: Lineup = [0, 1, 2, 3, 4, 5]
const late_arrival: Jersey = 20

// A starter wears their slot's number, and their substitute wears ten more.
fn holder(slot: Int, fates: [Fate]) -> Jersey? {
  match fates[slot] {
    :stays => slot
    :leaves => none
    :is_replaced => slot + 10
  }
}

// Everyone in the order, starting with the batter.
fn one_round(order: BattingOrder) -> List<Jersey> {
  order.players[order.due_up..] + order.players[..order.due_up]
}

test "whoever comes or goes, those who stay bat in the order that they would have" (
  fates: [Fate; 6],
  due_up: Slot,
  arrives_at: Slot?,
) {
  var players = starters.filter_map(slot => holder(slot, fates))
  if arrives_at is some(at) { players.insert(min(at, players.size), late_arrival) }
  before = BattingOrder { players: starters, due_up }
  after = before.changed_to(Lineup.of(players) else return)

  expect one_round(after).filter(jersey => starters.has(jersey))
    == one_round(before).filter(jersey => players.has(jersey))
}

test "a substitute bats when the player that they replaced would have" (
  fates: [Fate; 6],
  due_up: Slot,
) {
  // That makes the same lineup as a substitute followed by a leaver, which is how it's read.
  for slot in 1..6 {
    if (fates[slot - 1], fates[slot]) is (:leaves, :is_replaced) { return }
  }

  players = Lineup.of(starters.filter_map(slot => holder(slot, fates))) else return
  before = BattingOrder { players: starters, due_up }
  expect one_round(before.changed_to(players))
    == one_round(before).filter_map(slot => holder(slot, fates))
}

// Every list that begins so, and goes on with any of these players in any order.
fn arrangements(start: List<Jersey>, players: [Jersey]) -> List<List<Jersey>> {
  [start] + players
    .filter(jersey => not start.has(jersey))
    .flat_map(jersey => arrangements(start + [jersey], players))
}

test "however a lineup is rewritten, no child who stays is skipped for another who was in it" {
  before = BattingOrder { players: [3, 1, 4, 0, 2], due_up: each(0..5) }
  for players in arrangements([], [0, 1, 2, 3, 4, 10, 11]) {
    batter = before.changed_to(Lineup.of(players) else continue).batter()
    if before.players.has(batter) {
      expect (players, some(batter))
        == (players, one_round(before).first_where(jersey => players.has(jersey)))
    }
  }
}

test "when the batter goes and any two who stay change places, the first newcomer is up" {
  before = BattingOrder { players: [0, 1, 2, 3, 4], due_up: each(0..5) }
  for players in arrangements([], [0, 1, 2, 3, 4, 10, 11]) {
    newcomer = players.first_where(jersey => jersey >= 10) else continue
    if players.has(before.batter()) or players.filter(jersey => jersey < 10).is_sorted() {
      continue
    }

    expect (players, before.changed_to(players).batter()) == (players, newcomer)
  }
}
