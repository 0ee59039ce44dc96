// For the tests that break each rule in `State.rules` on purpose. The mutations never do, so
// nothing else would notice if a rule were weakened or removed.
import server/saved_state
import ../roles { Role }
import ../state { State }
import ./calendar { day }

// Returns the rule that `user_id` would break by making this edit, or none if it's allowed. Dora is
// the only director, and it is day 40.
pub fn broken_rule(user_id: Str, before: State, make_edit: fn(edit State)) -> Text? {
  role: Role = match user_id {
    "dora" => :director
    "admin" => :admin
    else => :player
  }

  var after = copy before, tx = saved_state.fake_tx(user_id, day(40).start_of_day(), role.rank())
  make_edit(edit after)
  saved_state.run_rules(before, after, edit tx)
  tx.broken_rule.map(rule => "{rule.text()}")
}
