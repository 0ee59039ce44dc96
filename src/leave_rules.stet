// How a player's saved leave may change. `State.rules` asks these about every change, whichever
// mutation makes it.
import time { Date, days_between }
import ./leave { Leave, Period }
import ./tournament { Tournament }

// One edit to a player's leave in a tournament, and who is making it.
pub data LeaveEdit {
  was: Leave,
  now: Leave,
  tournament: Tournament?,
  claim_days: List<Date>,  // when each claim that's open against the player was made
  is_by_player: Bool,
  is_by_director: Bool,
}

pub fn LeaveEdit.adds_fairly(self, players_today: Date) -> Bool {
  @now.periods.all(period => {
    @was.periods.any(earlier => is_part_of(period, earlier)) or @may_add(period, players_today)
  })
}

// Whether `period` is just what `earlier` was, or has only lost days from its end.
fn is_part_of(period: Period, earlier: Period) -> Bool {
  period.first_day == earlier.first_day
    and period.is_special == earlier.is_special
    and days_between(period.last_day, earlier.last_day) >= 0
}

fn LeaveEdit.may_add(self, period: Period, today: Date) -> Bool {
  start = @tournament?.start else return false
  may_ask = if period.is_special {
    @is_by_director
  } else {
    @is_by_player and days_between(today, period.first_day) >= 1
  }

  may_ask
    and days_between(start, period.first_day) >= 0
    and days_between(today, period.last_day) <= 365
}

// A move west takes days off a running clock, and a late player could otherwise book those.
pub fn LeaveEdit.books_only_after_claims(self) -> Bool {
  @now.periods.all(period => {
    period.is_special
      or @was.periods.any(earlier => is_part_of(period, earlier))
      or @claim_days.all(day => days_between(day, period.first_day) >= 1)
  })
}

pub fn LeaveEdit.gives_back_only_days_to_come(self, players_today: Date) -> Bool {
  @was.periods.all(period => @now.periods.has(period) or @may_give_back(period, players_today))
}

fn LeaveEdit.may_give_back(self, period: Period, today: Date) -> Bool {
  is_ended = @now.periods.any(it => is_part_of(it, period) and it.last_day == today)
  (@is_by_player or (@is_by_director and period.is_special))
    and (days_between(today, period.first_day) >= 1 or is_ended)
}

// No edit takes a year over what the terms give. A player begins with no leave, and terms never
// change, so no year is ever over.
pub fn LeaveEdit.keeps_to_the_terms(self) -> Bool {
  allowed = @tournament?.terms.leave_days else 0
  every i in 0..@now.periods.size {
    period = @now.periods[i]
    @was.periods.has(period) or every year in period.first_day.year..=period.last_day.year {
      @now.booked_in(year) <= max(allowed, @was.booked_in(year))
    }
  }
}
