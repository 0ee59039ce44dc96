// A game as it's saved, and what can be read from it.
import time { Date, days_between }
import ../share/sides { Side, side_at, start_slot }
import ./clock { Reading }
import ./tournament { Allowance }

// share/sides.stet says what each of the `dates` means.
pub data Game {
  tournament_id: Text,
  white_id: Text,
  black_id: Text,
  allowance: Allowance,
  dates: List<Date>,
  corrections: List<Correction> = [],
} where white_id != black_id and dates.size >= 1 and is_in_order(dates)

pub data Correction { slot: Size, from: Date, to: Date, made_on: Date }

// No letter arrives before it's sent, and no reply is posted before the letter that it answers.
pub fn is_in_order(dates: [Date]) -> Bool {
  every slot in 1..dates.size { days_between(dates[slot - 1], dates[slot]) >= 0 }
}

pub fn Game.player_id(self, side: Side) -> Str {
  claim result == (if side == :white { @white_id } else { @black_id })

  match side {
    :white => @white_id
    :black => @black_id
  }
}

pub fn Game.side_of(self, user_id: Str) -> Side? {
  claim if result is some(side) { @player_id(side) == user_id }
  claim (result is none) == (user_id != @white_id and user_id != @black_id)

  if user_id == @white_id { return :white }
  if user_id == @black_id { :black } else { none }
}

// The player who has the next date to log. The game's "today" is the date where they live, since
// only their clock can be running.
pub fn Game.awaited_id(self) -> Str { @player_id(side_at(@dates.size)) }

pub fn Game.reading(self, side: Side, today: Date) -> Reading {
  clock.read_at(@dates, @allowance, side, clock.current_move(@dates, side), today)
}

// Without a limit, one player could fill the game's record.
const max_corrections = 3

// Returns why the player whose date this is can't correct it, or none if they can.
pub fn Game.correction_refusal(self, slot: Size) -> Text? {
  if slot == start_slot { return "The start was set by the director." }
  if slot >= @dates.size { return "That date hasn't been logged yet." }
  if @corrections.count(it => it.slot == slot) >= max_corrections {
    return "A date can only be corrected {max_corrections} times."
  }

  none
}
