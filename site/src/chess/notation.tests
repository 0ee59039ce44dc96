import ./position { diagram, opening }

// Plays these moves from the start, or returns none if one of them can't be read.
fn after(moves: Str) -> Position? {
  var current = opening()
  for text in moves.words() { current = (try read(current, text)).1 }
  current
}

test "the Opera Game ends in its famous mate" {
  end = after("""
    e4 e5 Nf3 d6 d4 Bg4 dxe5 Bxf3 Qxf3 dxe5 Bc4 Nf6 Qb3 Qe7 Nc3 c6 Bg5 b5 Nxb5! cxb5 Bxb5+ Nbd7
    O-O-O Rd8 Rxd7 Rxd7 Rd1 Qe6 Bxd7+ Nxd7 Qb8+ Nxb8 Rd8#
    """)
  expect end?.pieces
    == diagram(".n.Rkb.r p....ppp ....q... ....p.B. ....P... ........ PPP..PPP ..K.....")
}

test "each notation gives the same moves, with en passant, promotion and castling" {
  moves = each(
    "e4 Nf6 e5 d5 exd6 e6 dxc7 Be7 cxb8=N 0-0",
    "e2-e4 Ng8-f6 e4-e5 d7-d5 e5xd6 e7e6 d6c7 f8e7 c7b8n e8g8",
    "5254 7866 5455 4745 5546 5756 4637 6857 37284 5878",
  )
  expect after(moves)?.pieces
    == diagram("rNbq.rk. pp..bppp ....pn.. ........ ........ ........ PPPP.PPP RNBQKBNR")
}

test "a move that's illegal, ambiguous or nonsense isn't guessed at" {
  expect after(
    each("e5", "Ke2", "O-O", "Q", "zz9", "Nzf3", "e4 d5 d5", "Nf3 a6 d3 a5 Nd2", "52549")
  ) is none
  expect after("Nf3 a6 d3 a5 Nfd2") is not none
}

test "no text makes the reader panic" (text: Text) { _ = read(opening(), text) }
