// A player's leave in one tournament, as it's saved, and what can be read from it.
import time { Date, days_between }

// Both days are included. Special leave is granted by the director, and the rest is booked.
pub data Period { first_day: Date, last_day: Date, is_special: Bool = false }
  where days_between(first_day, last_day) >= 0

pub data Leave { periods: List<Period> = [] } where follow_in_order(periods)

// No two periods overlap, so no day is taken off a clock twice.
pub fn follow_in_order(periods: [Period]) -> Bool {
  every i in 1..periods.size {
    days_between(periods[i - 1].last_day, periods[i].first_day) >= 1
  }
}

// The days after `from`, up to and including `to`, that aren't leave.
pub fn Leave.days_outside(self, from: Date, to: Date) -> Int {
  (after, through) = (from.day_number(), to.day_number())
  if through <= after { return 0 }
  through - after - @periods.sum(period => period.days_within(after, through))
}

fn Period.days_within(self, after: Int, through: Int) -> Int {
  max(0, min(through, @last_day.day_number()) - max(after, @first_day.day_number() - 1))
}

// The latest day that's at most `count` days after `from`, when leave is left out.
pub fn Leave.last_day_within(self, from: Date, count: Size) -> Date {
  after = from.day_number()
  var last = after + count
  for period in @periods {
    if period.first_day.day_number() <= last + 1 {
      last += period.days_within(after, period.last_day.day_number())
    }
  }

  from.plus_days(last - after) else panic("that's within the calendar")
}

// The last day of the leave that `today` is part of, with any that follows without a gap.
pub fn Leave.until(self, today: Date) -> Date? {
  var last: Date? = none
  for period in @periods {
    follows = last is some(day) and days_between(day, period.first_day) == 1
    if follows or period.overlaps(today, today) { last = period.last_day }
  }

  last
}

// ## Booking

pub fn Period.overlaps(self, first_day: Date, last_day: Date) -> Bool {
  days_between(@first_day, last_day) >= 0 and days_between(first_day, @last_day) >= 0
}

// The days that count against this calendar year.
pub fn Period.booked_in(self, year: Int) -> Int {
  if @is_special { 0 } else { @first_day.through(@last_day).count(day => day.year == year) }
}

pub fn Leave.booked_in(self, year: Int) -> Int { @periods.sum(period => period.booked_in(year)) }

// `period` mustn't overlap any that's there.
pub fn Leave.adding(self, period: Period) -> Leave {
  var periods = @periods
  place =
    periods.find_where(it => days_between(period.last_day, it.first_day) > 0) else periods.size
  periods.insert(place, period)
  Leave { periods }
}

// ## Giving days back
// Each of these returns why not, or none if they may. `today` is the date where the player lives.

pub fn Period.cancel_refusal(self, today: Date) -> Text? {
  if days_between(today, @first_day) < 1 { "That leave has already begun." } else { none }
}

pub fn Period.end_refusal(self, today: Date) -> Text? {
  if days_between(today, @first_day) >= 1 { return "That leave hasn't begun. It can be canceled." }
  if days_between(today, @last_day) < 1 { "That leave has no days still to come." } else { none }
}
