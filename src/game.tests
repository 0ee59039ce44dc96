import ./clock { day }

// White's move 11 begins with the 41st date, and Black's with the 43rd.
test "in a game that was saved as version 1, what the next allowance had ended stays lapsed" {
  (size, expected) = each(
    (40, ""),
    (41, "white 10"),
    (43, "white 10, black 10"),
    (82, "white 10, white 20, black 10"),
  )
  dates = [day(0)] + List.filled(size - 1, day(35))
  saved = GameV1 { tournament_id: "open", white_id: "ann", black_id: "bo", allowance: 30, dates }
  game = Game.upgrade(saved)
  expect game.given_up.map(it => "{it.late.name} {it.move}").join(", ") == expected
  expect (game.claim_refusal(:black, day(35)) is none) == (size == 40)
}
