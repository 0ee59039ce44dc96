// Saved rows, for tests to start from. Ann has White against Bo, and Dora directs.
import server/private_rows { Private }
import ../saved_game { Game }
import ../saved_leave { Leave, Period }
import ../saved_tournament { Terms, Tournament }
import ../state { Address, State }
import ./calendar { day }

pub const spring_open = Terms {
  name: "Spring Open",
  allowance: 30,
  places: 4,
  format: :single,
  leave_days: 30,
}

// Dora's tournament, which these people have entered.
pub fn with_entrants(entrants: List<Text>) -> Tournament {
  Tournament { terms: spring_open, director_id: "dora", entrants }
}

// A state with this tournament, whose entrants have each given an address.
pub fn state_with(open: Tournament) -> State {
  var db = State {}
  db.tournaments.put("open", open)
  for id in open.entrants { db.addresses.put(id, Private<Address>(id, "4 Mill Lane")) }
  db
}

pub fn new_game() -> Game {
  Game { tournament_id: "open", white_id: "ann", black_id: "bo", allowance: 30, dates: [day(0)] }
}

// Leave that was booked from and to each of these days.
pub fn booked(spans: [(Int, Int)]) -> Leave {
  Leave {
    periods: spans.map(((first, last)) => Period { first_day: day(first), last_day: day(last) }),
  }
}
