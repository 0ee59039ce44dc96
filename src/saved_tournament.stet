// A tournament as it's saved. Everyone in it plays everyone else.
import calls
import time { Date }

// A form shows the message that follows each `where`.
pub type TournamentName = Text
  where not it.is_blank() and it.char_count() <= 80, "Enter a name of up to 80 characters."

// The days that a player is given for each ten moves.
pub type Allowance = Int where 1 <= it <= 365, "Allow from 1 to 365 days."

// The days of leave that a player may book in each calendar year.
pub type LeaveDays = Int where 0 <= it <= 90, "Give from 0 to 90 days."

pub type Places = Int where 2 <= it <= 16, "Offer from 2 to 16 places."

// In a double round robin, each pair plays one game with each color.
pub type Format = single | double

// What a player agrees to by entering. A tournament from before there was leave gives none.
pub data Terms {
  name: TournamentName,
  allowance: Allowance,
  places: Places,
  format: Format,
  leave_days: LeaveDays = 0,
}

// `entrants` are user ids, in the order that they entered. `start` is none while entries are open.
pub data Tournament {
  terms: Terms,
  director_id: Text,
  entrants: List<Text> = [],
  start: Date? = none,
} where entrants.size <= terms.places and not entrants.has(director_id)

pub fn Tournament.check_not_started(self) {
  if @start is not none { fail calls.invalid("This tournament has already started.") }
}
