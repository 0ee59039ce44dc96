import ./helpers/calendar { day }
import ./helpers/rows { new_game }
import ./helpers/rules { broken_rule }
import ./state { Alert }

test "an alert is made as its postmark is logged, for the other player" {
  rule = "an alert is made as its postmark is logged, for the other player"
  expect alert_rule("ann", logged: 1, slot: 1, to_id: "bo") is none
  expect alert_rule("bo", logged: 3, slot: 3, to_id: "ann") is none
  expect alert_rule("ann", logged: 1, slot: 1, to_id: each("ann", "cy", "dora")) == rule
  expect alert_rule("bo", logged: 2, slot: 2, to_id: each("ann", "bo")) == rule
  expect alert_rule("bo", logged: 3, slot: each(1, 5), to_id: "bo") == rule

  var waiting = State {}
  waiting.alerts.put(("1", 1), Alert { to_id: "bo" })
  expect broken_rule("", waiting, db => db.alerts.put(("1", 1), Alert { to_id: "cy" })) == rule
}

test "only a player turns their own alerts off or on" {
  is_on = each(true, false)
  expect broken_rule("bo", State {}, db => db.alert_choices.put("bo", is_on)) is none
  expect broken_rule(
    each("ann", "dora", "admin"),
    State {},
    db => db.alert_choices.put("bo", is_on),
  ) == "only a player turns their own alerts off or on"
}

test "no alert is made for a player who has turned them off" {
  expect alert_rule("ann", logged: 1, slot: 1, to_id: "bo", turned_off: ["ann"]) is none
  expect alert_rule("ann", logged: 1, slot: 1, to_id: "bo", turned_off: ["bo"])
    == "no alert is made for a player who has turned them off"
}

// Returns the rule that `user_id` would break by making this alert as they log the date in
// `logged`.
fn alert_rule(user_id: Str, logged: Size, slot: Int, to_id: Str, turned_off: [Str] = []) -> Text? {
  var before = State {}
  for id in turned_off { before.alert_choices.put(id, false) }
  before.games.put("1", Game { ..new_game(), dates: List.filled(logged, day(0)) })
  broken_rule(user_id, before, db => {
    _ = db.games.update("1", game => { game.dates.push(day(0)) })
    db.alerts.put(("1", slot), Alert { to_id })
  })
}
