import server/private_rows { Private }
import ./helpers/calendar { day }
import ./helpers/rows { new_game, state_with, with_entrants }
import ./helpers/rules { broken_rule }
import ./saved_game { Game, Outcome }
import ./state { Address }

test "only a director can set someone else's name" {
  expect broken_rule(each("ann", "dora"), State {}, db => db.names.put("ann", "Ann")) is none
  expect broken_rule("bo", State {}, db => db.names.put("ann", "Ann")) is not none
}

test "only its owner sets an address or a time zone" {
  address = Private<Address>("ann", "4 Mill Lane")
  expect broken_rule("ann", State {}, db => db.addresses.put("ann", address)) is none
  expect broken_rule("dora", State {}, db => db.addresses.put("ann", address)) is not none
  expect broken_rule("dora", State {}, db => db.zones.put("ann", "UTC")) is not none
}

test "a player keeps an address while they have a game in play" {
  var before = state_with(with_entrants(["ann", "bo", "cy"]))
  before.games.put("1", Game {
    ..new_game(),
    black_id: "cy",
    outcome: Outcome { winner: :white, ending: :resignation, ended_on: day(40) },
  })

  before.games.put("2", new_game())
  id = each("ann", "bo")
  expect broken_rule(id, before, db => db.addresses.remove(id))
    == "a player keeps an address while they have a game in play"
  expect broken_rule(id, before, db => db.addresses.put(id, Private<Address>(id, "9 Quay Road")))
    is none
  expect broken_rule("cy", before, db => db.addresses.remove("cy")) is none
}
