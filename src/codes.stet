// The scorekeeper's codes, and how each is spelled. README.md lists them.
import ./names { Jersey }

const max_lineup_size = 30

pub type Side = away | home

pub fn Side.other(self) -> Side {
  if self is :away { :home } else { :away }
}

pub type Lineup = List<Jersey> where 2 <= it.size <= max_lineup_size

pub type Base = Int where 1 <= it <= 3
pub type Start = Int where 0 <= it <= 3  // A runner's base, or 0 for the batter.
pub type Finish = out | base(Base) | home

// Where the scorekeeper says that someone ended up.
pub data Move { from: Start, to: Finish }

// How a turn ends, and where that leaves the batter unless a move says otherwise. On a hit, the
// runners advance as far as the batter.
pub table Outcome | finish: Finish | runners_advance: Int {
  single          | :base(1)       | 1
  double          | :base(2)       | 2
  triple          | :base(3)       | 3
  home_run        | :home          | 4
  walk            | :base(1)       | 0
  hit_by_pitch    | :base(1)       | 0
  error           | :base(1)       | 0
  fielders_choice | :base(1)       | 0
  strikeout       | :out           | 0
  ground_out      | :out           | 0
  fly_out         | :out           | 0
}

pub type Pitch = ball | strike | foul | ends_turn(Outcome)

pub type Code =
  | lineup(side: Side, order: Lineup)
  | pitcher(side: Side, jersey: Jersey)
  | pinch_runner(base: Base, jersey: Jersey)
  | start_game
  | pitch(pitch: Pitch, moves: List<Move>)
  | running(moves: List<Move>)  // a steal, a pickoff or the like, with no pitch
  | end_half
  | end_game

pub fn parse(word: Str) -> Code? {
  if word.cut('=') is (target, some(value)) { return parse_assignment(target, value) }
  match word {
    "START" => :start_game
    "SIDE" => :end_half
    "END" => :end_game
    else => parse_action(word.split('/').list())
  }
}

fn parse_assignment(target: Str, value: Str) -> Code? {
  match target {
    "AWAY" => :lineup(:away, try parse_lineup(value))
    "HOME" => :lineup(:home, try parse_lineup(value))
    "AP" => :pitcher(:away, try names.parse_jersey(value))
    "HP" => :pitcher(:home, try names.parse_jersey(value))
    "R1" => :pinch_runner(1, try names.parse_jersey(value))
    "R2" => :pinch_runner(2, try names.parse_jersey(value))
    "R3" => :pinch_runner(3, try names.parse_jersey(value))
    else => none
  }
}

fn parse_lineup(text: Str) -> Lineup? {
  var order = List<Jersey>()
  for word in text.split(',') {
    jersey = try names.parse_jersey(word)
    if order.has(jersey) { return none }
    order.push(jersey)
  }

  Lineup.of(order)
}

fn parse_action(parts: [Str]) -> Code? {
  pitch = parse_pitch(try parts.first()) else return :running(try parse_moves(parts))
  :pitch(pitch, try parse_moves(parts[1..]))
}

table parse_pitch(word: Str) -> Pitch? {
  "B"   => :ball
  "S"   => :strike
  "F"   => :foul
  "1B"  => :ends_turn(:single)
  "2B"  => :ends_turn(:double)
  "3B"  => :ends_turn(:triple)
  "HR"  => :ends_turn(:home_run)
  "HBP" => :ends_turn(:hit_by_pitch)
  "E"   => :ends_turn(:error)
  "FC"  => :ends_turn(:fielders_choice)
  "GO"  => :ends_turn(:ground_out)
  "FO"  => :ends_turn(:fly_out)
  else  => none
}

// Nobody may be moved twice in one code.
fn parse_moves(words: [Str]) -> List<Move>? {
  var moves = List<Move>()
  for word in words {
    from = try parse_start(try word.get(0))
    if moves.any(move => move.from == from) { return none }
    moves.push(Move { from, to: try parse_finish(word[1..]) })
  }

  moves
}

table parse_start(letter: u8) -> Start? {
  'B'  => 0
  '1'  => 1
  '2'  => 2
  '3'  => 3
  else => none
}

table parse_finish(text: Str) -> Finish? {
  "X"  => :out
  "-1" => :base(1)
  "-2" => :base(2)
  "-3" => :base(3)
  "-H" => :home
  else => none
}
