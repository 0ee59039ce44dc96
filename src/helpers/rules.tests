// For the tests that break each rule in `State.rules` on purpose. The mutations never do, so
// nothing else would notice if a rule were weakened or removed.
import server/private_rows { Private }
import server/saved_state
import ../game { Game }
import ../roles { Role }
import ../state { Address, State }
import ../tournament { Tournament }
import ../tournaments { spring_open }
import ./calendar { day }

// Returns the rule that `user_id` would break by making this edit, or none if it's allowed. Dora is
// the only director, and it is day 40.
pub fn broken_rule(user_id: Str, before: State, make_edit: fn(edit State)) -> Text? {
  role: Role = match user_id {
    "dora" => :director
    "admin" => :admin
    else => :player
  }

  var after = copy before, tx = saved_state.fake_tx(user_id, day(40).start_of_day(), role.rank())
  make_edit(edit after)
  saved_state.run_rules(before, after, edit tx)
  tx.broken_rule.map(rule => "{rule.text()}")
}

// Dora's tournament, which these people have entered.
pub fn with_entrants(entrants: List<Text>) -> Tournament {
  Tournament { terms: spring_open, director_id: "dora", entrants }
}

pub fn new_game() -> Game {
  Game { tournament_id: "open", white_id: "ann", black_id: "bo", allowance: 30, dates: [day(0)] }
}

// A state with this tournament, whose entrants have each given an address.
pub fn state_with(open: Tournament) -> State {
  var db = State {}
  db.tournaments.put("open", open)
  for id in open.entrants { db.addresses.put(id, Private<Address>(id, "4 Mill Lane")) }
  db
}
