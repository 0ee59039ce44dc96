// How days are charged. Everything here is worked out from a game's dates, which are laid out as
// share/sides.stet describes, and from a player's leave, so no total is saved that could disagree
// with them.
import time { Date, days_between }
import ../share/reading { Reading }
import ../share/sides { Side, arrival_slot, is_postmark, move_at, side_at }
import ./saved_leave { Leave }
import ./saved_tournament { Allowance }

// The days that a player may take over their first `move` moves.
pub fn days_allowed(allowance: Allowance, move: Int) -> Int {
  claim every period: Int {
    if period >= 1 and 10 * period - 9 <= move <= 10 * period { result == allowance * period }
  }

  allowance * ((move + 9) / 10)
}

// The days from the date in `slot` to the next one, or to today if that's still to come. After an
// arrival those are days of thinking or of leave, and after a postmark they're days in the mail.
pub fn days_after(dates: [Date], slot: Size, today: Date) -> Size {
  require slot < dates.size
  claim if slot + 1 < dates.size and days_between(dates[slot], dates[slot + 1]) >= 0 {
    result == days_between(dates[slot], dates[slot + 1])
  }

  claim if slot + 1 == dates.size { result == max(0, days_between(dates[slot], today)) }

  // The last date is after today if the game has yet to start, or its sender lives further east.
  max(0, days_between(dates[slot], dates.get(slot + 1) else today))
}

// The days that are charged for the move whose arrival is in `slot`.
pub fn days_charged(dates: [Date], leave: Leave, slot: Size, today: Date) -> Int {
  require slot < dates.size

  leave.days_outside(dates[slot], dates.get(slot + 1) else today)
}

// The days that `side` has thought about their moves, up to and including `last_move`. `leave` is
// their own.
pub fn days_used(dates: [Date], leave: Leave, side: Side, last_move: Int, today: Date) -> Int {
  claim result == thinking_days(dates, leave, side, last_move, today)

  var used = 0
  for slot in 0..dates.size {
    if not is_postmark(slot) and side_at(slot) == side and move_at(slot) <= last_move {
      used += days_charged(dates, leave, slot, today)
    }
  }

  used
}

// The move that `side` is thinking about, or else the last one that they made. So posting a tenth
// move late doesn't bring the next allowance. That comes with the opponent's reply.
pub fn current_move(dates: [Date], side: Side) -> Int {
  claim result >= 1 and dates.size <= arrival_slot(side, result + 1)
  claim result == 1 or arrival_slot(side, result) < dates.size

  max(1, (dates.size + if side is :white { 3 } else { 1 }) / 4)
}

pub fn read_at(
  dates: [Date],
  leave: Leave,
  allowance: Allowance,
  side: Side,
  move: Int,
  today: Date,
) -> Reading {
  Reading {
    move,
    used: days_used(dates, leave, side, move, today),
    allowed: days_allowed(allowance, move),
  }
}

// ## What's proved

// The brief's rule, move by move: from the day that a letter arrived to the reply's postmark,
// apart from leave.
spec fn thinking_days(dates: [Date], leave: Leave, side: Side, last_move: Int, today: Date) -> Int {
  range_list(0, dates.size).sum(slot => charge(dates, leave, side, last_move, today, slot))
}

spec fn charge(
  dates: [Date],
  leave: Leave,
  side: Side,
  last_move: Int,
  today: Date,
  slot: Int,
) -> Int {
  is_arrival = 0 <= slot < dates.size and slot % 4 == (if side is :white { 0 } else { 2 })
  if not is_arrival or slot >= 4 * last_move { return 0 }
  leave.days_outside(dates[slot], if slot + 1 < dates.size { dates[slot + 1] } else { today })
}

// However long a letter is in the mail, neither clock moves.
pub proof fn transit_is_free(
  dates: [Date],
  leave: Leave,
  side: Side,
  move: Int,
  today: Date,
  later: Date,
) {
  require dates.size % 2 == 0
  claim days_used(dates, leave, side, move, today) == days_used(dates, leave, side, move, later)
}

// No date that the opponent logs, or has changed, can add a day to a player's clock.
pub proof fn only_own_dates_count(
  dates: [Date],
  changed: [Date],
  leave: Leave,
  side: Side,
  move: Int,
  today: Date,
) {
  require changed.size >= dates.size
  require every slot in 0..changed.size {
    side_at(slot) != side or dates.get(slot) == changed[slot]
  }

  claim days_used(changed, leave, side, move, today) == days_used(dates, leave, side, move, today)

  range_list_join(0, dates.size, changed.size)
  prove every slot in dates.size..changed.size {
    charge(changed, leave, side, move, today, slot) == 0
  }

  prove range_list(dates.size, changed.size)
      .sum(slot => charge(changed, leave, side, move, today, slot))
    == 0
  sum_same(
    range_list(0, dates.size),
    slot => charge(changed, leave, side, move, today, slot),
    slot => charge(dates, leave, side, move, today, slot),
  )
}
