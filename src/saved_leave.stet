// A player's leave in one tournament, as it's saved, and what can be read from it.
import time { Date, DayNumber, days_between }

// Both days are included. Special leave is granted by the director, and the rest is booked.
pub data Period { first_day: Date, last_day: Date, is_special: Bool = false }
  where days_between(first_day, last_day) >= 0

pub data Leave { periods: List<Period> = [] } where follow_in_order(periods)

// No two periods overlap, so no day is taken off a clock twice.
pub fn follow_in_order(periods: [Period]) -> Bool {
  every i in 1..periods.size {
    days_between(periods[i - 1].last_day, periods[i].first_day) >= 1
  }
}

// The days after `from`, up to and including `to`, that aren't leave.
pub fn Leave.days_outside(self, from: Date, to: Date) -> Int {
  (after, through) = (from.day_number(), to.day_number())
  if through <= after { return 0 }
  through - after - @periods.sum(period => period.days_within(after, through))
}

fn Period.days_within(self, after: DayNumber, through: DayNumber) -> Int {
  max(0, min(through, @last_day.day_number()) - max(after, @first_day.day_number() - 1))
}

// The latest day that's at most `count` days after `from`, when leave is left out.
pub fn Leave.last_day_within(self, from: Date, count: Size) -> Date {
  after = from.day_number()
  var last = after + count
  for period in @periods {
    if period.first_day.day_number() <= last + 1 {
      last += period.days_within(after, period.last_day.day_number())
    }
  }

  from.plus_days(last - after) else panic("that's within the calendar")
}

// The last day of the leave that `today` is part of, with any that follows without a gap.
pub fn Leave.until(self, today: Date) -> Date? {
  var last: Date? = none
  for period in @periods {
    follows = last is some(day) and days_between(day, period.first_day) == 1
    if follows or period.overlaps(today, today) { last = period.last_day }
  }

  last
}

// ## Booking

pub fn Period.overlaps(self, first_day: Date, last_day: Date) -> Bool {
  days_between(@first_day, last_day) >= 0 and days_between(first_day, @last_day) >= 0
}

// The days that count against this calendar year.
pub fn Period.booked_in(self, year: Int) -> Int {
  if @is_special { 0 } else { @first_day.through(@last_day).count(day => day.year == year) }
}

pub fn Leave.booked_in(self, year: Int) -> Int { @periods.sum(period => period.booked_in(year)) }

// `period` mustn't overlap any that's there.
pub fn Leave.adding(self, period: Period) -> Leave {
  claim every it: Period { result.periods.has(it) == (it == period or @periods.has(it)) }
  claim every year: Int {
    result.booked_in(year) == @booked_in(year) + period.booked_in(year)
  }

  var periods = @periods
  place =
    periods.find_where(it => days_between(period.last_day, it.first_day) > 0) else periods.size
  periods.insert(place, period)
  Leave { periods }
}

// ## Giving days back

pub fn Leave.ending(self, place: Size, last_day: Date) -> Leave {
  require place < @periods.size and days_between(last_day, @periods[place].last_day) >= 0
  claim result.periods == @periods.with_item_at(place, Period { ..@periods[place], last_day })
  claim every year: Int { result.booked_in(year) <= @booked_in(year) }

  var periods = @periods
  periods[place] = Period { ..periods[place], last_day }
  prove every year: Int {
    periods[place].booked_in(year) <= @periods[place].booked_in(year)
  } by {
    shorter_books_less(periods[place], @periods[place], year)
  }

  Leave { periods }
}

// Each of these returns why not, or none if they may. `today` is the date where the player lives.

pub fn Period.cancel_refusal(self, today: Date) -> Text? {
  if days_between(today, @first_day) < 1 { "That leave has already begun." } else { none }
}

pub fn Period.end_refusal(self, today: Date) -> Text? {
  if days_between(today, @first_day) >= 1 { return "That leave hasn't begun. It can be canceled." }
  if days_between(today, @last_day) < 1 { "That leave has no days still to come." } else { none }
}

// ## What's proved

proof fn shorter_books_less(short: Period, long: Period, year: Int) {
  require short.first_day == long.first_day and short.is_special == long.is_special
  require days_between(short.last_day, long.last_day) >= 0
  claim short.booked_in(year) <= long.booked_in(year)

  (few, many) = (short.first_day.through(short.last_day), long.first_day.through(long.last_day))
  prove few == many[..few.size]
  count_join(many[..few.size], many[few.size..], day => day.year == year)
}

// Whether the day with this number is in one of the periods.
spec fn is_among(periods: [Period], day: Int) -> Bool {
  any period in periods {
    period.first_day.day_number() <= day <= period.last_day.day_number()
  }
}

// Day by day, no day of leave is counted, and every other day is, once.
pub proof fn only_leave_is_free(leave: Leave, from: Date, to: Date) {
  claim leave.days_outside(from, to)
    == range_list(from.day_number() + 1, to.day_number() + 1)
      .count(day => not is_among(leave.periods, day))

  if to.day_number() > from.day_number() {
    counts_days(leave.periods, from.day_number(), to.day_number())
  }
}

proof fn counts_days(periods: [Period], after: DayNumber, through: DayNumber) {
  require follow_in_order(periods) and after <= through
  decreases through - after
  claim through - after - periods.sum(period => period.days_within(after, through))
    == range_list(after + 1, through + 1).count(day => not is_among(periods, day))

  if after < through {
    counts_days(periods, after, through - 1)
    counts_last_day(periods, after, through)
  }
}

proof fn counts_last_day(periods: [Period], after: DayNumber, through: DayNumber) {
  require follow_in_order(periods) and after < through
  claim periods.sum(period => period.days_within(after, through))
    == periods.sum(period => period.days_within(after, through - 1))
      + Int(is_among(periods, through))
  claim if is_among(periods, through) { through <= periods[periods.size - 1].last_day.day_number() }

  if periods.size > 0 { counts_last_day(periods[..periods.size - 1], after, through) }
}
