// The two sides of a game, and whose turn it is to log a date.
//
// A game's dates are kept in one list, in the order that things happen. A date's place in that list
// is its slot, which says whose date it is and what it means:
//
//     0  the game starts, and White begins to think     4  Black's letter reaches White
//     1  White posts move 1                             5  White posts move 2
//     2  that letter reaches Black                      6  that letter reaches Black
//     3  Black posts move 1                             and so on

pub type Side = white | black

pub table Side.other(self) -> Side {
  :white => :black
  :black => :white
}

claim every side: Side { side.other() != side }

pub table Side.title(self) -> Str {
  :white => "White"
  :black => "Black"
}

// The start is the director's date, though it's White's clock that it starts.
pub const start_slot = 0

pub fn side_at(slot: Int) -> Side {
  if slot % 4 < 2 { :white } else { :black }
}

pub fn is_postmark(slot: Int) -> Bool { slot % 2 == 1 }

// The number of the move that the slot's player is thinking about, or posting.
pub fn move_at(slot: Int) -> Int { slot / 4 + 1 }

// The slot in which a player's thinking about a move begins. Their postmark is in the next one.
pub fn arrival_slot(side: Side, move: Int) -> Int {
  4 * (move - 1) + if side is :white { 0 } else { 2 }
}
