// Reads a move as players write it: Nf3, Ng1-f3, g1f3, or 7163 in the numeric notation that postal
// players use across languages.
import ./position { Kind, Move, Position, Square, home_rank }

// What a written move says. The short forms leave some of it out.
data Clue { kind: Kind?, from_file: Int?, from_rank: Int?, to: Square, promotion: Kind? }

// Returns the move and the position after it, unless `text` fits no legal move, or more than one.
pub fn read(before: Position, text: Str) -> (Move, Position)? {
  letters = text.bytes.filter(letter => not " x:-=+#!?".has(letter))
  clue = try (castling(before, letters) else numeric(letters) else algebraic(letters))
  var found = List<(Move, Position)>()
  for from, piece in before.pieces {
    move = Move { from, to: clue.to, promotion: clue.promotion }
    if fits(clue, from, piece.kind) and before.play(move) is some(after) {
      found.push((move, after))
    }
  }

  if found.size == 1 { found.pop() } else { none }
}

fn fits(clue: Clue, from: Square, kind: Kind) -> Bool {
  (clue.kind else kind) == kind
    and (clue.from_file else from.file) == from.file
    and (clue.from_rank else from.rank) == from.rank
}

fn castling(before: Position, letters: [u8]) -> Clue? {
  if not (letters.size is 2 | 3 and letters.all(letter => letter is 'O' | 'o' | '0')) {
    return none
  }

  to = Square { file: if letters.size == 2 { 6 } else { 2 }, rank: home_rank(before.turn) }
  Clue { kind: :king, from_file: 4, from_rank: to.rank, to, promotion: none }
}

// Each square is a file and a rank from 1 to 8. A fifth digit is what a pawn becomes.
fn numeric(letters: [u8]) -> Clue? {
  digits = letters.filter_map(rank_of)
  if digits.size != letters.size or digits.size is not (4 | 5) { return none }
  promotions: [Kind] = [:queen, :rook, :bishop, :knight]
  Clue {
    kind: none,
    from_file: digits[0],
    from_rank: digits[1],
    to: Square { file: digits[2], rank: digits[3] },
    promotion: if digits.size == 5 { some(try promotions.get(digits[4])) } else { none },
  }
}

fn algebraic(letters: [u8]) -> Clue? {
  if letters.size < 2 { return none }
  (kind, promotion) = (kind_of(letters[0]), kind_of(letters.upper_ascii()[letters.size - 1]))
  squares = letters[
    (if kind is none { 0 } else { 1 })..letters.size - (if promotion is none { 0 } else { 1 })
  ]
  if squares.size < 2 { return none }

  origin = squares[..squares.size - 2]
  to = Square {
    file: try file_of(squares[origin.size]),
    rank: try rank_of(squares[origin.size + 1]),
  }

  (from_file, from_rank) = (file_of(origin.first() else 0), rank_of(origin.last() else 0))
  if [from_file, from_rank].count(it => it is not none) != origin.size { return none }

  // With no letter and no whole square to start from, it's a pawn's move.
  if kind is none and origin.size < 2 {
    return Clue { kind: :pawn, from_file: from_file else to.file, from_rank, to, promotion }
  }

  Clue { kind, from_file, from_rank, to, promotion }
}

table kind_of(letter: u8) -> Kind? {
  'K'  => some(:king)
  'Q'  => some(:queen)
  'R'  => some(:rook)
  'B'  => some(:bishop)
  'N'  => some(:knight)
  else => none
}

fn file_of(letter: u8) -> Int? {
  if letter is 'a'..='h' { Int(letter - 'a') } else { none }
}

fn rank_of(letter: u8) -> Int? {
  if letter is '1'..='8' { Int(letter - '1') } else { none }
}
