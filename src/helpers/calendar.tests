// Dates, and waiting for them. A scene starts on Mar 1, 2027, just after 09:00 UTC.
import time { Date, days_between }
import server/scenarios { wait }

// Day 0 is the one on which a scene starts.
pub fn day(number: Int) -> Date {
  Date { year: 2027, month: 3, day: 1 }.plus_days(number) else panic("that's within the calendar")
}

// A day in 2027, unless another year is given.
pub fn on(month: Int, number: Int, year: Int = 2027) -> Date {
  Date.of(year, month, number) else panic("there's no such day")
}

pub fn days_ahead(count: Int) -> Date { time.date(Clock.now() + 24h * count) }

pub fn wait_days(count: Int) { wait(24h * count, jumps: 1) }

pub fn wait_until(date: Date) { wait_days(days_between(time.date(Clock.now()), date)) }
