import ./helpers/calendar { day }

// The dates of a game that starts on day 0, with these numbers of days between them.
fn dates_with_gaps(gaps: [Int]) -> List<Date> {
  var dates: List<Date> = [day(0)], elapsed = 0
  for gap in gaps {
    elapsed += gap
    dates.push(day(elapsed))
  }

  dates
}

test "each player is charged their own thinking days, and nobody the days in the mail" {
  // White thinks 2 days and then 3. Black thinks 7, and has now had White's second move for 4.
  dates = dates_with_gaps([2, 5, 7, 11, 3, 6])
  expect read_at(dates, Leave {}, 30, :white, 2, day(38))
    == Reading { move: 2, used: 5, allowed: 30 }
  expect read_at(dates, Leave {}, 30, :black, 2, day(38))
    == Reading { move: 2, used: 11, allowed: 30 }
  expect days_used(dates, Leave {}, :black, 1, day(38)) == 7
}

test "nobody is charged before the game starts" {
  expect days_used([day(5)], Leave {}, each(Side.all), 1, day(0)) == 0
}

test "the allowance grows at moves 11 and 21" {
  expect [1, 10, 11, 20, 21].map(move => days_allowed(30, move)) == [30, 30, 60, 60, 90]
}

test "a player is on their tenth move until the reply to it arrives" {
  // White's eleventh move begins in slot 40, and Black's in slot 42.
  moves = [40, 41, 42, 43].map(size => {
    dates = List.filled(size, day(0))
    (current_move(dates, :white), current_move(dates, :black))
  })

  expect moves == [(10, 10), (11, 10), (11, 10), (11, 11)]
}

test "the clocks agree with a calendar that's walked a day at a time" (gaps: List<u8>, since: u8) {
  dates = dates_with_gaps(gaps.map(gap => Int(gap) % 20))
  today = dates[dates.size - 1].plus_days(since) else never
  var white = 0, black = 0, date = day(0)
  while date < today {
    match dates.count(logged => logged <= date) % 4 {
      1 => white += 1
      3 => black += 1
      else => {}
    }

    date = date.plus_days(1) else never
  }

  expect days_used(dates, Leave {}, :white, current_move(dates, :white), today) == white
  expect days_used(dates, Leave {}, :black, current_move(dates, :black), today) == black
}
