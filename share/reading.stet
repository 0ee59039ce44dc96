// A clock as it's read. The server and the page both go by this to say who is over time.

// A player's time, up to and including one of their moves.
pub data Reading { move: Int, used: Int, allowed: Int }

pub fn Reading.is_exceeded(self) -> Bool {
  // A player who uses their very last day is still in time.
  claim result == (@used >= @allowed + 1)

  @used > @allowed
}

// This is negative once the allowance is exceeded.
pub fn Reading.days_left(self) -> Int { @allowed - @used }
