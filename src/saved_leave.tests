import ./helpers/calendar { day }
import ./helpers/rows { booked }

// Leave on each day whose place in the list is true, in periods of up to three days.
fn on_days(is_away: [Bool]) -> Leave {
  var spans = List<(Int, Int)>()
  for number in 0..is_away.size {
    if not is_away[number] { continue }
    if number % 3 > 0 and is_away[number - 1] {
      spans[spans.size - 1].1 = number
    } else {
      spans.push((number, number))
    }
  }

  booked(spans)
}

test "the day of an arrival isn't counted, and the day of a postmark is" {
  spans = [(0, 9), (0, 10), (9, 19), (10, 20), (19, 22), (12, 14), (22, 0)]
  expect spans.map(((from, to)) => booked([(10, 19)]).days_outside(day(from), day(to)))
    == [9, 9, 0, 1, 3, 0, 0]
}

test "the days outside leave agree with a calendar that's walked" (is_away: [Bool; 24]) {
  for from in 0..24 {
    for to in from..24 {
      expect on_days(is_away).days_outside(day(from), day(to))
        == is_away[from + 1..=to].count(it => not it)
    }
  }
}

test "the last day within a count is the latest that the count reaches" (is_away: [Bool; 24]) {
  leave = on_days(is_away)
  for from in 0..24 {
    for count in 0..6 {
      last = leave.last_day_within(day(from), count)
      expect leave.days_outside(day(from), last) == count
      expect leave.days_outside(day(from), last.plus_days(1) else never) == count + 1
    }
  }
}

test "leave lasts until the day before its first gap" (is_away: [Bool; 24]) {
  for today in 0..24 {
    days_left = is_away[today..].find(false) else (24 - today)
    expect on_days(is_away).until(day(today))
      == if days_left > 0 { day(today + days_left - 1) } else { none }
  }
}
