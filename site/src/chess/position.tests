// Reads a board's ranks from the eighth down, with capitals for White and dots for empty squares.
pub fn diagram(ranks: Str) -> Map<Square, Piece> {
  var pieces = Map<Square, Piece>()
  for row, letters in ranks.words().list() {
    for file, letter in letters.bytes {
      at = "kqrbnpKQRBNP".bytes.find(letter) else continue
      pieces[Square { file, rank: 7 - row }] = Piece {
        side: if at < 6 { :black } else { :white },
        kind: Kind.all[at % 6],
      }
    }
  }

  pieces
}

// The number of ways to play `depth` moves.
fn count_lines(position: Position, depth: Int) -> Int {
  if depth == 0 { return 1 }
  var count = 0
  for from, piece in position.pieces {
    if piece.side != position.turn { continue }
    promotions = [none] + if piece.kind is :pawn { Kind.all.map(kind => some(kind)) } else { [] }
    for square in 0..64 {
      for promotion in promotions {
        move = Move { from, to: Square { file: square % 8, rank: square / 8 }, promotion }
        if position.play(move) is some(next) { count += count_lines(next, depth - 1) }
      }
    }
  }

  count
}

// Pieces that are on their first squares haven't moved.
fn set_up(ranks: Str) -> Position {
  (pieces, first) = (diagram(ranks), opening().pieces)
  Position {
    unmoved: pieces.keys().filter(square => pieces.get(square) == first.get(square)),
    pieces,
  }
}

// These are the well-known "perft" counts, for positions that are rich in castling, pins, en
// passant captures and promotions.
test "the number of legal lines is what other chess programs find" {
  set_time_limit(2m)
  expect count_lines(opening(), 3) == 8_902
  expect count_lines(
    set_up("r...k..r p.ppqpb. bn..pnp. ...PN... .p..P... ..N..Q.p PPPBBPPP R...K..R"),
    2,
  ) == 2_039
  expect count_lines(
    set_up("........ ..p..... ...p.... KP.....r .R...p.k ........ ....P.P. ........"),
    3,
  ) == 2_812
  expect count_lines(
    set_up("r...k..r Pppp.ppp .b...nbN nP...... BBP.P... q....N.. Pp.P..PP R..Q.RK."),
    3,
  ) == 9_467
}
