import ./helpers/calendar { day }
import ./helpers/rows { new_game }
import ./helpers/rules { broken_rule }

test "a private row belongs to whoever wrote it" {
  rule = "a private row belongs to whoever wrote it"
  address = Private<Address>("bo", "4 Mill Lane")
  expect broken_rule("ann", State {}, db => db.addresses.put("ann", address)) == rule

  var posted = State {}
  posted.games.put("1", Game { ..new_game(), dates: [day(0), day(2)] })
  expect broken_rule("ann", posted, db => db.moves.put(("1", 1), Private<MoveText>("bo", "e4")))
    == rule
}

test "today is the date where a player lives" {
  var db = State {}
  db.zones.put("ann", "Pacific/Auckland")
  db.zones.put("bo", "Pacific/Honolulu")
  (morning, evening) = (day(1).start_of_day() + 9h, day(1).start_of_day() + 20h)
  expect ["ann", "bo", "cy"].map(id => db.today_for(id, morning)) == [day(1), day(0), day(1)]
  expect ["ann", "bo", "cy"].map(id => db.today_for(id, evening)) == [day(2), day(1), day(1)]
}
