// These tests break each rule in `State.rules` on purpose. The mutations never do, so nothing else
// would notice if a rule were weakened or removed.
import ./tournaments { spring_open }

// Returns the rule that `user_id` would break by making this edit, or none if it's allowed. Dora is
// the only director.
fn broken_rule(user_id: Str, before: State, make_edit: fn(edit State)) -> Text? {
  role = if user_id == "dora" { Role.director } else { Role.player }
  var after = copy before, tx = saved_state.fake_tx(user_id, Moment.epoch(), role.rank())
  make_edit(edit after)
  saved_state.run_rules(before, after, edit tx)
  tx.broken_rule.map(rule => "{rule.text()}")
}

test "only a director can set someone else's name" {
  expect broken_rule(each("ann", "dora"), State {}, db => db.names.put("ann", "Ann")) is none
  expect broken_rule("bo", State {}, db => db.names.put("ann", "Ann")) is not none
}

test "only a director opens a tournament" {
  opened = Tournament { terms: spring_open, director_id: "dora" }
  expect broken_rule("dora", State {}, db => db.tournaments.put("open", opened)) is none
  expect broken_rule("ann", State {}, db => db.tournaments.put("open", opened)) is not none
}
