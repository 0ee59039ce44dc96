// Enough of the rules of chess to follow a game's noted moves and draw its board. Nothing that the
// server decides depends on this.
import ../../../share/sides { Side }

pub type Kind = king | queen | rook | bishop | knight | pawn

pub data Piece { side: Side, kind: Kind }

// Files and ranks count from 0, so a1 is (0, 0).
pub data Square { file: Int, rank: Int }

pub data Move { from: Square, to: Square, promotion: Kind? = none }

// `unmoved` has the squares that no move has touched, which says who may still castle. `passed` is
// the square that a pawn has just skipped.
pub data Position {
  pieces: Map<Square, Piece>,
  turn: Side = :white,
  unmoved: List<Square> = [],
  passed: Square? = none,
}

const back_rank: [Kind] = [:rook, :knight, :bishop, :queen, :king, :bishop, :knight, :rook]

pub fn opening() -> Position {
  var pieces = Map<Square, Piece>()
  for side in Side.all {
    for file, kind in back_rank {
      pieces[Square { file, rank: home_rank(side) }] = Piece { side, kind }
      pieces[Square { file, rank: home_rank(side) + forward(side) }] = Piece { side, kind: :pawn }
    }
  }

  Position { unmoved: pieces.keys(), pieces }
}

pub fn home_rank(side: Side) -> Int {
  if side is :white { 0 } else { 7 }
}

fn forward(side: Side) -> Int {
  if side is :white { 1 } else { -1 }
}

// Returns the position after `move`, or none if that isn't legal.
pub fn Position.play(self, move: Move) -> Position? {
  piece = try @pieces.get(move.from)
  if piece.side != @turn or @pieces.get(move.to)?.side == @turn { return none }
  is_promotion = piece.kind is :pawn and move.to.rank == home_rank(@turn.other())
  if is_promotion != (move.promotion is not none) or move.promotion is some(:king | :pawn) {
    return none
  }

  is_possible = match piece.kind {
    :pawn => @can_advance(move)
      or (@attacks(move.from, move.to) and (@pieces.has(move.to) or @passed == move.to))
    :king => @attacks(move.from, move.to) or @can_castle(move)
    else => @attacks(move.from, move.to)
  }

  if not is_possible { return none }
  next = @after(move, piece)
  if next.is_in_check(@turn) { none } else { next }
}

fn Position.after(self, move: Move, piece: Piece) -> Position {
  Move { from, to, promotion } = move
  var pieces = copy @pieces
  _ = pieces.swap_remove(from)
  pieces[to] = Piece { ..piece, kind: promotion else piece.kind }
  if piece.kind is :pawn and @passed == to {
    _ = pieces.swap_remove(Square { ..to, rank: from.rank })
  }

  if piece.kind is :king and (to.file - from.file).abs() == 2 {
    _ = pieces.swap_remove(castling_rook(move))
    pieces[halfway(move)] = Piece { ..piece, kind: :rook }
  }

  Position {
    pieces,
    turn: @turn.other(),
    unmoved: @unmoved.filter(square => square != from and square != to),
    passed: if piece.kind is :pawn and (to.rank - from.rank).abs() == 2 {
      halfway(move)
    } else {
      none
    },
  }
}

fn Position.can_advance(self, move: Move) -> Bool {
  steps = (move.to.rank - move.from.rank) * forward(@turn)
  move.to.file == move.from.file
    and not @pieces.has(move.to)
    and (steps == 1 or (steps == 2 and @unmoved.has(move.from) and @is_clear(move.from, move.to)))
}

fn Position.can_castle(self, move: Move) -> Bool {
  move.to.rank == move.from.rank
    and (move.to.file - move.from.file).abs() == 2
    and @unmoved.has(move.from)
    and @unmoved.has(castling_rook(move))
    and @is_clear(move.from, castling_rook(move))
    and not @is_attacked(move.from, @turn.other())
    and not @is_attacked(halfway(move), @turn.other())
}

fn castling_rook(move: Move) -> Square {
  Square { file: if move.to.file > move.from.file { 7 } else { 0 }, rank: move.from.rank }
}

fn halfway(move: Move) -> Square {
  Square { file: (move.from.file + move.to.file) / 2, rank: (move.from.rank + move.to.rank) / 2 }
}

fn Position.is_in_check(self, side: Side) -> Bool {
  @pieces.any(
    (square, piece) => piece == Piece { side, kind: :king } and @is_attacked(square, side.other())
  )
}

fn Position.is_attacked(self, target: Square, attacker: Side) -> Bool {
  @pieces.any((square, piece) => piece.side == attacker and @attacks(square, target))
}

// Whether the piece on `from` could capture on `to`.
fn Position.attacks(self, from: Square, to: Square) -> Bool {
  piece = @pieces.get(from) else return false
  (across, along) = ((to.file - from.file).abs(), (to.rank - from.rank).abs())
  (is_straight, is_diagonal) = ((across == 0) != (along == 0), across == along and across > 0)
  match piece.kind {
    :pawn => across == 1 and to.rank - from.rank == forward(piece.side)
    :knight => across * along == 2
    :king => max(across, along) == 1
    :rook => is_straight and @is_clear(from, to)
    :bishop => is_diagonal and @is_clear(from, to)
    :queen => (is_straight or is_diagonal) and @is_clear(from, to)
  }
}

// Whether the squares between two that are in line are all empty.
fn Position.is_clear(self, from: Square, to: Square) -> Bool {
  (across, along) = (to.file - from.file, to.rank - from.rank)
  every step in 1..max(across.abs(), along.abs()) {
    not @pieces.has(Square {
      file: from.file + step * across.clamp(-1, 1),
      rank: from.rank + step * along.clamp(-1, 1),
    })
  }
}
