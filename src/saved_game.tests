import ./helpers/calendar { day }
import ./helpers/rows { booked, new_game }

// White's move 11 begins with the 41st date, and Black's with the 43rd.
test "in a game that was saved as version 1, what the next allowance had ended stays lapsed" {
  (size, expected) = each(
    (40, ""),
    (41, "white 10"),
    (43, "white 10, black 10"),
    (82, "white 10, white 20, black 10"),
  )
  dates = [day(0)] + List.filled(size - 1, day(35))
  saved = GameV1 { tournament_id: "open", white_id: "ann", black_id: "bo", allowance: 30, dates }
  game = Game.upgrade(saved)
  expect game.given_up.map(it => "{it.late.name} {it.move}").join(", ") == expected
  expect (game.claim_refusal(:black, day(35)) is none) == (size == 40)
}

test "a player's leave comes off their own clock, and not their opponent's" {
  game = Game { ..new_game(), dates: [0, 11, 13, 17, 18].map(day), white_leave: booked([(10, 19)]) }
  expect Side.all.map(side => game.reading(side, day(22)).used) == [12, 4]
}

test "an overstep at move 10 is gone once leave covers it" {
  late = Game { ..new_game(), dates: [day(0)] + List.filled(42, day(31)) }
  expect late.claim_refusal(:black, day(31)) is none and late.at_stake(:black, day(31)).size == 1
  excused = Game { ..late, white_leave: booked([(31, 31)]) }
  expect excused.claim_refusal(:black, day(31)) is not none
  expect excused.at_stake(:black, day(31)).is_empty()
}

test "the wait for a missing arrival leaves out its recipient's leave, and not its sender's" {
  posted = Game { ..new_game(), dates: [day(0), day(1)], white_leave: booked([(2, 4)]) }
  expect posted.question_refusal(:white, 2, day(15)) is none
  away = Game { ..posted, black_leave: booked([(5, 14)]) }
  expect away.question_refusal(:white, 2, day(24)) is not none
  expect away.question_refusal(:white, 2, day(25)) is none
}
