// A diagram of a game, as far as its noted moves can be followed.
import ../../share/sides { Side }
import ../../src/ledger { Turn }
import ./chess/notation
import ./chess/position { Kind, Move, Piece, Position, Square }

// `last` is the move that led to the position. `gap` says why the diagram goes no further.
pub data Diagram { position: Position, last: Move? = none, caption: Text, gap: Text? = none }

// Returns none if the first letter's move wasn't noted, since then there's nothing to show. `typed`
// is the move that the viewer is about to log, or "".
pub fn follow(turns: [Turn], typed: Str) -> Diagram? {
  var diagram = Diagram { position: position.opening(), caption: "Before the first move" }
  for i, turn in turns {
    if turn.postmark.date is none {
      return if typed.is_blank() { diagram } else { advance(diagram, turn, typed) }
    }

    if turn.is_sealed {
      return Diagram { ..diagram, gap: "The next move is sealed until it arrives." }
    }

    if turn.noted is none and i == 0 { return none }
    text = turn.noted else return Diagram { ..diagram, gap: "The next move wasn't noted." }
    diagram = advance(diagram, turn, text)
    if diagram.gap is not none { break }
  }

  diagram
}

fn advance(take diagram: Diagram, turn: Turn, text: Str) -> Diagram {
  move_name = "{turn.move}{if turn.side is :white { "." } else { "…" }} {text.trim()}"
  (last, next) = notation.read(diagram.position, text)
    else return Diagram { ..diagram, gap: "{move_name} isn't a clear, legal move here." }

  Diagram { position: next, last, caption: "After {move_name}" }
}

// `bottom` is the side that the board is seen from.
pub view Board(diagram: Diagram, bottom: Side) {
  <figure class="board">
    <svg viewBox="-4 0 84 84" role="img" aria-label="{diagram.caption}: {spoken(diagram.position)}">
      for number in 0..64 key number {
        square = Square { file: number % 8, rank: number / 8 }
        <BoardSquare square={square} diagram={diagram} bottom={bottom}/>
      }
      for line in 0..8 key line {
        (x, y) = corner(Square { file: line, rank: line }, bottom)
        <text class="edge" x={x + 5} y="83.2">{file_letter(line)}</text>
        <text class="edge" x="-2.2" y={y + 6}>"{line + 1}"</text>
      }
    </svg>
    <figcaption>
      <b>{diagram.caption}</b>
      if diagram.gap is some(gap) { <small class="muted">{gap}</small> }
    </figcaption>
  </figure>
}

view BoardSquare(square: Square, diagram: Diagram, bottom: Side) {
  (x, y) = corner(square, bottom)

  <g data-square={square_name(square)} transform="translate({x} {y})">
    <rect
      width="10"
      height="10"
      class.shaded={(square.file + square.rank) % 2 == 0}
      class.moved={diagram.last?.from == square or diagram.last?.to == square}
    />
    if diagram.position.pieces.get(square) is some(piece) {
      // The selector after the glyph keeps a phone from drawing a pawn as an emoji.
      <text class="piece {piece.side.name}" x="5" y="8.3">"{glyph(piece.kind)}\u{FE0E}"</text>
    }
  </g>
}

fn corner(square: Square, bottom: Side) -> (Int, Int) {
  if bottom is :white {
    (10 * square.file, 70 - 10 * square.rank)
  } else {
    (70 - 10 * square.file, 10 * square.rank)
  }
}

fn file_letter(file: Int) -> Text { "abcdefgh"[file..file + 1] }

fn square_name(square: Square) -> Text { "{file_letter(square.file)}{square.rank + 1}" }

fn spoken(shown: Position) -> Text {
  shown.pieces
    .map((square, piece) => "{piece.side.name} {piece.kind.name} on {square_name(square)}")
    .join(", ")
}

table glyph(kind: Kind) -> Str {
  :king   => "♚"
  :queen  => "♛"
  :rook   => "♜"
  :bishop => "♝"
  :knight => "♞"
  :pawn   => "♟"
}
