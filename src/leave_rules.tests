// It's day 40.
import server/private_rows { Private }
import ../share/reading { Reading }
import ./helpers/calendar { day }
import ./helpers/rows { booked, new_game, with_entrants }
import ./helpers/rules { broken_rule }
import ./saved_case { Case, Remark, Words }
import ./saved_game { Game, Outcome }
import ./saved_leave
import ./state { State }

fn special(first: Int, last: Int) -> Leave {
  Leave { periods: [Period { first_day: day(first), last_day: day(last), is_special: true }] }
}

// Ann has White in a game with these dates, and this leave.
fn playing(leave: Leave, days: [Int] = [0]) -> State {
  var db = State {}
  db.tournaments.put("open", Tournament { ..with_entrants(["ann", "bo"]), start: day(0) })
  db.games.put("1", Game { ..new_game(), dates: days.map(day), white_leave: leave })
  db.leave.put(("open", "ann"), leave)
  db
}

fn set_leave(edit db: State, leave: Leave) {
  db.leave.put(("open", "ann"), leave)
  _ = db.games.update("1", game => { game.white_leave = leave })
}

// Returns the rule that `user_id` would break by changing Ann's leave, or "" if they may. Her first
// move is in the mail unless other `days` are given, so that no clock is in the way.
fn broken(user_id: Str, was: Leave, now: Leave, days: [Int] = [0, 0]) -> Text {
  broken_rule(user_id, playing(was, days), db => set_leave(edit db, now)) else ""
}

const adding = "leave is booked ahead by its player, or granted by their director"

test "a player books their own leave, from tomorrow to 365 days ahead" {
  expect broken("ann", Leave {}, booked([(41, 42), (405, 405)])) == ""
  expect broken("ann", Leave {}, booked([each((40, 41), (405, 406))])) == adding
  expect broken("dora", Leave {}, booked([(41, 42)])) == adding
  expect broken("ann", booked([(38, 42)]), booked([(38, 43)])) == adding
}

test "the director grants special leave, back to the first day" {
  expect broken("dora", Leave {}, special(0, 405)) == ""
  expect broken("dora", Leave {}, each(special(-1, 5), special(0, 406))) == adding
  expect broken("ann", each(Leave {}, booked([(41, 42)])), special(41, 42)) == adding
}

test "nobody books the day of a claim that's open against them, or an earlier one" {
  rule = "nobody books the day of an open claim, or an earlier one"
  var before = playing(booked([(38, 40)]), days: [0, 0])
  _ = before.games.update("1", game => {
    game.cases.push(Case {
      matter: :time(Reading { move: 1, used: 31, allowed: 30 }),
      raised_by: :black,
      raised_on: day(42),
      words: Words { statement: none },
    })
  })

  first = each(41, 42, 43)
  expect broken_rule("ann", before, db => set_leave(edit db, booked([(38, 40), (first, 45)])))
    == if first <= 42 { some(rule) } else { none }
  granted = Leave { periods: booked([(38, 40)]).periods + special(first, 45).periods }
  expect broken_rule("dora", before, db => set_leave(edit db, granted)) is none
}

test "only days that are still to come are given back, and only by those who may" {
  rule = "only days of leave that are still to come are given back"
  expect broken("ann", booked([(38, 45), (50, 51)]), booked([(38, 40)])) == ""
  expect broken(each("ann", "dora"), special(41, 45), Leave {}) == ""
  expect broken("ann", booked([(38, 45)]), each(Leave {}, booked([(38, 39)]))) == rule
  expect broken("dora", special(40, 45), Leave {}) == rule
  expect broken("dora", booked([(41, 45)]), Leave {}) == rule
}

// Day 305 is the last of 2027.
test "nobody books more leave in a year than the terms give" {
  rule = "nobody books more leave in a year than the terms give"
  expect broken("ann", booked([(1, 20)]), booked([(1, 20), (296, 335)])) == ""
  expect broken("ann", booked([(1, 20)]), booked([(1, 20), each((295, 335), (296, 336))])) == rule
}

test "only a grant takes off a day that was charged, and nothing puts one back" {
  rule = "leave only changes a clock when the director grants it"
  expect broken("dora", Leave {}, special(5, 6), days: [0]) == ""

  // Ann logged day 41 before she moved west.
  expect broken("ann", Leave {}, booked([(41, 41)]), days: [0, 41]) == rule
  expect broken(each("ann", "dora"), special(41, 41), Leave {}, days: [0, 41]) == rule
}

test "a player doesn't change their opponent's leave" {
  expect broken("bo", Leave {}, booked([(41, 42)])) == "a player changes only their own leave"
}

test "a game in play has just the leave that its players have" {
  (before, leave) = (playing(Leave {}), booked([(41, 42)]))
  expect broken_rule("ann", before, db => db.leave.put(("open", "ann"), leave))
    == "a player's leave covers all their games in play"
  expect broken_rule("ann", before, db => db.games.put("1", Game {
    ..new_game(),
    white_leave: leave,
  })) == "a game has only the leave that its players have"
}

test "leave never changes a finished game" {
  var before = playing(Leave {})
  outcome = Outcome { winner: :white, ending: :adjudication("She left."), ended_on: day(40) }
  before.games.put("1", Game { ..new_game(), outcome })
  expect broken_rule("dora", before, db => set_leave(edit db, special(5, 6)))
    == "a finished game never changes"
}

test "only the director gives a reason for leave, and it belongs to the player" {
  rule = "the director gives the reason for a player's leave"
  key: (Text, Text, Date) = ("open", "ann", day(5))
  (anns, bos) = (Private<Remark>("ann", "Flu"), Private<Remark>("bo", "Flu"))
  expect broken_rule("dora", playing(Leave {}), db => db.leave_reasons.put(key, anns)) is none
  expect broken_rule("dora", playing(Leave {}), db => db.leave_reasons.put(key, bos)) == rule
  expect broken_rule(each("ann", "admin"), playing(Leave {}), db => db.leave_reasons.put(key, anns))
    == rule
}
