import ./helpers/calendar { day }
import ./helpers/rows { booked, new_game, spring_open, state_with, with_entrants }
import ./helpers/rules { broken_rule }
import ./pairings
import ./saved_case { Case, Question, Words }
import ./saved_game { Correction, Opening, Outcome, Overstep }
import ./saved_tournament { Format, Terms }

test "only a director opens a tournament" {
  opened = Tournament { terms: spring_open, director_id: "dora" }
  expect broken_rule("dora", State {}, db => db.tournaments.put("open", opened)) is none
  expect broken_rule("ann", State {}, db => db.tournaments.put("open", opened)) is not none
}

// Returns the rule that `user_id` would break by changing a tournament in this way.
fn tournament_rule(user_id: Str, was: Tournament, now: Tournament) -> Text? {
  var before = State {}
  before.tournaments.put("open", was)
  broken_rule(user_id, before, db => db.tournaments.put("open", now))
}

test "a player enters and withdraws only themselves" {
  (without_bo, with_bo) = (with_entrants(["ann"]), with_entrants(["ann", "bo"]))
  expect tournament_rule("bo", without_bo, with_bo) is none
  expect tournament_rule(each("ann", "dora"), without_bo, with_bo) is not none
  expect tournament_rule(each("bo", "dora"), with_bo, without_bo) is none
  expect tournament_rule("ann", with_bo, without_bo) is not none
  expect tournament_rule("bo", with_bo, with_entrants(["ann", "bo", "bo"])) is not none
}

test "a tournament's terms are fixed, and so is its field once it starts" {
  open = with_entrants(["ann", "bo"])
  started = Tournament { ..open, start: day(0) }
  expect tournament_rule("dora", open, Tournament {
    ..open,
    terms: Terms { ..spring_open, allowance: 5 },
  }) is not none

  expect tournament_rule("dora", started, Tournament { ..open, start: each(none, some(day(1))) })
    is not none
  expect tournament_rule("bo", started, Tournament { ..started, entrants: ["ann"] }) is not none
}

// Returns the rule that `user_id` would break by starting `open` with these games.
fn start_rule(user_id: Str, open: Tournament, start: Date?, games: [Game]) -> Text? {
  broken_rule(user_id, state_with(open), db => start_with(edit db, start, games))
}

fn start_with(edit db: State, start: Date?, games: [Game]) {
  _ = db.tournaments.update("open", open => { open.start = start })
  for i, game in games { db.games.put("{i}", game) }
}

fn starting_today() -> Game { Game { ..new_game(), dates: [day(40)] } }

test "only its director starts a tournament, with two or more" {
  (rule, open) =
    ("only its director starts a tournament, with two or more", with_entrants(["ann", "bo"]))
  expect start_rule("dora", open, day(40), [starting_today()]) is none
  expect start_rule(each("ann", "cy", "admin"), open, day(40), [starting_today()]) == rule
  expect start_rule("dora", with_entrants(["ann"]), day(40), []) == rule

  var before = State {}
  before.tournaments.put("open", with_entrants(["ann", "bo", "cy"]))
  expect broken_rule("dora", before, db => {
    db.tournaments.put("open", Tournament { ..open, start: day(40) })
    db.games.put("1", starting_today())
  }) == rule

  ready_made = Tournament { ..with_entrants([]), start: day(40) }
  expect broken_rule("dora", State {}, db => db.tournaments.put("open", ready_made)) == rule
}

test "a director who has been made a player can't start a tournament, or turn an entry down" {
  open = Tournament { ..with_entrants(["ann", "bo"]), director_id: "ed" }
  expect start_rule("ed", open, day(40), [starting_today()]) is not none
  expect tournament_rule("ed", open, Tournament { ..open, entrants: ["ann"] }) is not none
}

test "the first day is from today to 90 days ahead" {
  (open, number) = (with_entrants(["ann", "bo"]), each(39, 40, 130, 131))
  broken = start_rule("dora", open, day(number), [Game { ..new_game(), dates: [day(number)] }])
  expect broken
    == if number is 40 | 130 { none } else { some("the first day is from today to 90 days ahead") }
}

test "only its director pairs a tournament's entrants, as it starts" {
  (rule, open) =
    ("a game is made by its director at the start, and never removed", with_entrants(["ann", "bo"]))
  expect start_rule(each("dora", "ann"), open, none, [starting_today()]) == rule
  expect start_rule("dora", Tournament { ..open, start: day(40) }, day(40), [starting_today()])
    == rule
}

test "a game begins on its tournament's first day, with nothing on its record" {
  wrong = each(
    Game { ..starting_today(), white_id: "cy" },
    Game { ..starting_today(), black_id: "cy" },
    Game {
      ..starting_today(),
      cases: [
        Case {
          matter: :date(Question { slot: 0, logged: day(40) }),
          raised_by: :black,
          raised_on: day(40),
          words: Words { statement: "Hm." },
        },
      ],
    },
    Game {
      ..starting_today(),
      outcome: Outcome { winner: :white, ending: :resignation, ended_on: day(40) },
    },
    Game { ..starting_today(), allowance: 5 },
    Game { ..starting_today(), dates: [day(0)] },
    Game { ..starting_today(), dates: [day(41)] },
    Game { ..starting_today(), dates: [day(40), day(40)] },
    Game { ..starting_today(), draw_offer: :white },
    Game { ..starting_today(), white_leave: booked([(41, 42)]) },
    Game { ..starting_today(), black_leave: booked([(41, 42)]) },
    Game { ..starting_today(), openings: [Opening { slot: 2, day: day(40) }] },
    Game { ..starting_today(), given_up: [Overstep { late: :white, move: 10 }] },
    Game {
      ..starting_today(),
      corrections: [Correction { slot: 0, from: day(0), to: day(40), made_on: day(40) }],
    },
  )
  expect start_rule("dora", with_entrants(["ann", "bo"]), day(40), [wrong])
    == "a game is made by its director at the start, and never removed"
}

// At midnight in UTC, it's still day 39 in Honolulu.
test "a game begins with no days on White's clock" {
  var before = state_with(with_entrants(["ann", "bo"]))
  for id in ["dora", "bo"] { before.zones.put(id, "Pacific/Honolulu") }
  game = Game { ..new_game(), dates: [day(39)] }
  expect broken_rule("dora", before, db => start_with(edit db, day(39), [copy game]))
    == "a game begins with no days on White's clock"

  before.zones.put("ann", "Pacific/Honolulu")
  expect broken_rule("dora", before, db => start_with(edit db, day(39), [copy game])) is none
}

test "a game begins with an address for each player" {
  var before = state_with(with_entrants(["ann", "bo"]))
  before.addresses.remove(each("ann", "bo"))
  expect broken_rule("dora", before, db => start_with(edit db, day(40), [starting_today()]))
    == "a game begins with an address for each player"
}

// Each of these is a game's White and Black, by their initials.
fn pairing_rule(format: Format, pairs: [Str]) -> Text? {
  open = Tournament { ..with_entrants(["a", "b", "c"]), terms: Terms { ..spring_open, format } }
  games = pairs.map(pair => Game { ..starting_today(), white_id: pair[..1], black_id: pair[1..] })
  start_rule("dora", open, day(40), games)
}

test "everyone is paired with everyone at the start" {
  rule = "everyone is paired with everyone at the start"
  expect pairing_rule(:single, ["ab", "bc", "ca"]) is none
  expect pairing_rule(:single, []) == rule
  expect pairing_rule(:single, ["ab", "bc", "ba"]) == rule
  expect pairing_rule(:double, ["ab", "bc", "ca", "ba", "cb", "ac"]) is none
  expect pairing_rule(:double, ["ab", "bc", "ca", "ba", "cb", "ca"]) == rule
}

test "nobody is paired more often than the format says" {
  rule = "nobody is paired more often than the format says"
  expect pairing_rule(:single, ["ab", "bc", "ca", each("ab", "ba")]) == rule
  expect pairing_rule(:double, ["ab", "bc", "ca", "ba", "cb", "ac", "ab"]) == rule
}

test "the rules accept the pairings for a field of any size" {
  (entrants, format) = (List.filled_by(each(2..=16), i => "player {i}"), each(Format.all))
  open = Tournament {
    terms: Terms { ..spring_open, places: 16, format },
    director_id: "dora",
    entrants,
  }

  games = pairings.pair(entrants, format)
    .map(((white_id, black_id)) => Game { ..starting_today(), white_id, black_id })
  expect start_rule("dora", open, day(40), games) is none
}

test "only an admin who isn't playing changes a director" {
  (was, with_admin) = (with_entrants(["ann"]), with_entrants(["admin"]))
  expect tournament_rule("admin", was, Tournament { ..was, director_id: "ed" }) is none
  expect tournament_rule(each("dora", "ed"), was, Tournament { ..was, director_id: "ed" })
    is not none
  expect tournament_rule("admin", with_admin, Tournament { ..with_admin, director_id: "ed" })
    is not none
}
