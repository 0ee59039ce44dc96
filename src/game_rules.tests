import server/private_rows { Private }
import ../share/reading { Reading }
import ./helpers/calendar { day }
import ./helpers/rows { new_game, with_entrants }
import ./helpers/rules { broken_rule }
import ./saved_case { Question, Status, Verdict }
import ./saved_game { Correction, Ending, Opening, Outcome, Overstep }
import ./state { MoveText, State }

// Returns the rule that `user_id` would break by changing a game in this way, or "" if they may.
// Ann has White, Bo has Black and Dora directs.
fn broken(user_id: Str, was: Game, make_edit: fn(edit Game)) -> Text {
  var before = State {}, now = copy was
  before.tournaments.put("open", with_entrants(["ann", "bo"]))
  before.games.put("1", was)
  make_edit(edit now)
  broken_rule(user_id, before, db => db.games.put("1", now)) else ""
}

fn with_dates(days: [Int]) -> Game { Game { ..new_game(), dates: days.map(day) } }

fn move_date(edit game: Game, slot: Size, to: Date) {
  game.corrections.push(Correction { slot, from: game.dates[slot], to, made_on: day(40) })
  game.dates[slot] = to
}

test "only its players and its director change a game" {
  (rule, user) = ("only its players and its director change a game", each("cy", "admin"))
  offered = Game { ..with_dates([0, 2]), draw_offer: :white }
  invented = Correction { slot: 1, from: day(1), to: day(2), made_on: day(40) }
  expect broken(user, offered, game => game.dates.push(day(5))) == rule
  expect broken(user, offered, game => game.corrections.push(invented)) == rule
  expect broken(user, offered, game => game.draw_offer = none) == rule
}

test "a game keeps its players, its start and its allowance" {
  rule = "a game keeps its players, its start and its allowance"
  expect broken("dora", new_game(), game => game.allowance = 5) == rule
  expect broken("dora", new_game(), game => game.black_id = "cy") == rule
  expect broken("ann", new_game(), game => move_date(edit game, 0, day(1))) == rule

  var before = State {}
  before.games.put("1", new_game())
  expect broken_rule("dora", before, db => db.games.remove("1"))
    == "a game is made by its director at the start, and never removed"
}

test "players enter only their own dates" {
  (rule, posted) = ("players enter only their own dates", with_dates([0, 2]))
  expect broken("bo", posted, game => game.dates.push(day(5))) == ""
  expect broken(each("ann", "dora"), posted, game => game.dates.push(day(5))) == rule
  expect broken("ann", posted, game => move_date(edit game, 1, day(1))) == ""
  expect broken(each("bo", "dora"), posted, game => move_date(edit game, 1, day(1))) == rule
}

test "nobody logs a day that hasn't come" {
  expect broken("ann", new_game(), game => game.dates.push(day(40))) == ""
  expect broken("ann", new_game(), game => game.dates.push(day(41)))
    == "nobody logs a day that hasn't come"
}

test "no date is erased, and every change is on record" {
  (rule, posted) = ("no date is erased, and every change is on record", with_dates([0, 2]))
  expect broken("ann", posted, game => game.dates.truncate(1)) == rule
  expect broken("ann", posted, game => game.dates[1] = day(1)) == rule

  var corrected = posted
  move_date(edit corrected, 1, day(1))
  expect broken("ann", corrected, game => game.corrections.clear()) == rule
}

test "only a change that was made is on record" {
  (rule, posted) = ("only a change that was made is on record", with_dates([0, 2]))
  made = Correction { slot: 1, from: day(2), to: day(1), made_on: day(40) }
  invented = each(made, Correction { ..made, to: day(2) }, Correction { ..made, slot: 7 })
  expect broken(each("ann", "bo", "dora"), posted, game => game.corrections.push(invented)) == rule
}

test "a date that's logged for the first time isn't a correction" {
  expect broken("ann", new_game(), game => {
    game.dates.push(day(1))
    game.corrections.push(Correction { slot: 1, from: day(2), to: day(1), made_on: day(40) })
  }) == "only a change that was made is on record"
}

test "a change goes on record once, under the day that it was made" {
  made = Correction { slot: 1, from: day(2), to: day(1), made_on: day(40) }
  record: List<Correction> = each([made, made], [Correction { ..made, made_on: day(39) }])
  expect broken("ann", with_dates([0, 2]), game => {
    game.dates[1] = day(1)
    game.corrections = record
  }) == "only a change that was made is on record"
}

// Bo's question about Ann's first postmark.
fn question_of(status: Status) -> Case {
  matter = Question { slot: 1, logged: day(2) }
  Case {
    matter: :date(matter),
    raised_by: :black,
    raised_on: day(40),
    words: Words { statement: "Hm." },
    status,
  }
}

fn ruling(verdict: Verdict, date: Date?) -> Ruling {
  Ruling { verdict, date, director_id: "dora", made_on: day(40) }
}

// Dora has let Ann's first postmark stand.
fn ruled() -> Status { :ruled(ruling(:dismissed, day(2))) }

// Changes a date, and upholds the game's first case.
fn rule_for(edit game: Game, slot: Size, to: Date) {
  move_date(edit game, slot, to)
  game.cases[0].status = :ruled(ruling(:upheld, game.dates[1]))
}

fn with_case(status: Status) -> Game {
  Game { ..with_dates([0, 2, 8]), cases: [question_of(status)] }
}

test "only a ruling changes a date that's in dispute, and nothing one that's settled" {
  rule = "players enter only their own dates"
  expect broken("dora", with_case(:open), game => rule_for(edit game, 1, day(5))) == ""
  expect broken("dora", with_case(:open), game => rule_for(edit game, 2, day(5))) == rule
  expect broken(each("ann", "bo"), with_case(:open), game => rule_for(edit game, 1, day(5))) == rule
  expect broken("dora", with_case(ruled()), game => rule_for(edit game, 1, day(5))) == rule
}

test "a date that's in dispute or settled isn't changed without a ruling" {
  rule = "players enter only their own dates"
  expect broken(
    each("ann", "bo", "dora"),
    with_case(:open),
    game => move_date(edit game, 1, day(5)),
  ) == rule
  expect broken(each("ann", "dora"), with_case(ruled()), game => move_date(edit game, 1, day(5)))
    == rule
}

test "a player raises a case, their opponent answers, and the director rules" {
  (rule, user) = (
    "a player raises a case, their opponent answers, and the director rules",
    each("ann", "bo", "dora"),
  )
  unless = Map.of(["ann", "bo", "dora"], id => (id, if id == user { "" } else { rule }))
  expect broken(user, with_dates([0, 2]), game => game.cases.push(question_of(:open)))
    == unless["bo"]
  expect broken(user, with_case(:open), game => game.cases[0].status = :withdrawn) == unless["bo"]
  expect broken(user, with_case(:open), game => game.cases[0].words.answer = "No.") == unless["ann"]
  expect broken(user, with_case(:open), game => game.cases[0].status = ruled()) == unless["dora"]

  expect broken(user, with_dates([0, 2]), game => game.cases.push(question_of(ruled()))) == rule
  expect broken(user, with_case(:open), game => game.cases[0].words.statement = "Oh.") == rule
  expect broken(user, with_case(ruled()), game => game.cases[0].status = :open) == rule
  expect broken(user, with_case(:open), game => game.cases.clear()) == rule

  dateless = ruling(:dismissed, none)
  expect broken(user, with_case(:open), game => game.cases[0].status = :ruled(dateless)) == rule
}

// Returns the rule that this side would break by questioning the date that's in `slot`.
fn broken_by_asking(side: Side, game: Game, slot: Size) -> Text {
  broken(
    game.player_id(side),
    game,
    now => now.cases.push(asking(side, slot, game.dates.get(slot))),
  )
}

fn asking(raised_by: Side, slot: Size, logged: Date?) -> Case {
  Case { ..question_of(:open), raised_by, matter: :date(Question { slot, logged }) }
}

const open_to_doubt = "a question is about an opponent's date that's open to doubt"

test "a player questions their opponent's dates, and neither their own nor the start" {
  (game, slot) = (with_dates([0, 2, 8, 9, 12, 13]), each(0..=9))
  expect broken_by_asking(:white, game, slot) == if slot is 2 | 3 | 6 { "" } else { open_to_doubt }
  expect broken_by_asking(:black, game, slot) == if slot is 1 | 4 | 5 { "" } else { open_to_doubt }
}

test "a question can't be about a missing postmark, or a date that's in dispute or settled" {
  expect broken_by_asking(:white, with_dates([0, 2, 8]), 3) == open_to_doubt
  expect broken_by_asking(:black, with_case(each(:open, ruled())), 1) == open_to_doubt
}

test "a question says what was logged, and the day that it's raised" {
  misquoted = asking(:black, 1, each(none, some(day(3))))
  expect broken("bo", with_dates([0, 2]), game => game.cases.push(misquoted)) == open_to_doubt
  misdated = Case { ..question_of(:open), raised_on: day(each(39, 41)) }
  expect broken("bo", with_dates([0, 2]), game => game.cases.push(misdated))
    == "a case is dated the day that it's raised"
}

test "a second case can't be slipped in with the first" {
  both = [question_of(:open), asking(:black, 0, day(0))]
  expect broken("bo", with_dates([0, 2]), game => game.cases.extend(both))
    == "a player raises a case, their opponent answers, and the director rules"
}

test "nothing is questioned over and over" {
  rule = "nothing is questioned over and over"
  var withdrawn = with_case(:withdrawn)
  expect broken_by_asking(:black, withdrawn, 1) == rule
  move_date(edit withdrawn, 2, day(7))
  expect broken_by_asking(:black, withdrawn, 1) == rule
  move_date(edit withdrawn, 1, day(1))
  expect broken_by_asking(:black, withdrawn, 1) == ""

  overdue = Case { ..asking(:white, 2, none), status: :withdrawn }
  expect broken_by_asking(:white, Game { ..with_dates([0, 2, 8]), cases: [overdue] }, 2) == ""

  expect broken_by_asking(:white, with_dates([0, 26]), 2) == ""
  expect broken_by_asking(:white, with_dates([0, 27]), 2) == rule
  for (asked_on, expected) in [(26, ""), (27, rule)] {
    earlier = Case { ..asking(:white, 2, none), raised_on: day(asked_on), status: :withdrawn }
    expect broken_by_asking(:white, Game { ..with_dates([0, 2]), cases: [earlier] }, 2) == expected
  }
}

// Ann's claim that Bo is late with this move.
fn claim_at(move: Int) -> Case {
  clock = Reading { move, used: 31, allowed: 30 }
  Case {
    matter: :time(clock),
    raised_by: :white,
    raised_on: day(40),
    words: Words { statement: none },
  }
}

test "a claim on time needs an overstep, and no date in dispute" {
  rule = "a claim on time needs an overstep, and no date in dispute"
  expect broken("ann", with_dates([0, 2, 9]), game => game.cases.push(claim_at(1))) == ""
  expect broken("ann", with_dates([0, 2, 10]), game => game.cases.push(claim_at(1))) == rule
  expect broken("ann", with_dates([0, 2]), game => game.cases.push(claim_at(1))) == rule
  expect broken("ann", with_case(:open), game => game.cases.push(claim_at(1))) == rule
}

test "a claim quotes the clock as it stands" {
  misquoted = each(
    Reading { move: 1, used: 32, allowed: 30 },
    Reading { move: 1, used: 31, allowed: 29 },
    Reading { move: 2, used: 31, allowed: 30 },
  )
  claimed = Case { ..claim_at(1), matter: :time(misquoted) }
  expect broken("ann", with_dates([0, 2, 9]), game => game.cases.push(claimed))
    == "a claim on time needs an overstep, and no date in dispute"
}

// A game with this many dates, in which Bo took 31 days over move 10, and the rest took none.
fn late_at_move_10(size: Int) -> Game {
  with_dates(List.filled(39, 0) + List.filled(size - 39, 31))
}

const bos_overstep = Overstep { late: :black, move: 10 }

test "a claim is about the latest overstep that hasn't lapsed" {
  (rule, size) = ("a claim on time needs an overstep, and no date in dispute", each(42, 43, 90))
  var game = late_at_move_10(size)
  expect broken("ann", game, now => now.cases.push(claim_at(10))) == ""
  game.given_up = [bos_overstep]
  expect broken("ann", game, now => now.cases.push(claim_at(10)))
    == if size == 42 { "" } else { rule }

  late_at_move_1 = with_dates([0, 0, 0] + List.filled(size - 3, 31))
  expect broken("ann", late_at_move_1, now => now.cases.push(claim_at(9))) == rule
}

test "a claim can't pass over a later overstep" {
  game = Game { ..late_at_move_10(each(43, 83)), allowance: 15 }
  claimed = Case { ..claim_at(10), matter: :time(Reading { move: 10, used: 31, allowed: 15 }) }
  expect broken("ann", game, now => now.cases.push(claimed))
    == "a claim on time needs an overstep, and no date in dispute"
}

// Returns the rule that would be broken by logging the next date, and giving up this overstep.
fn broken_by_playing_on(game: Game, overstep: Overstep) -> Text {
  broken(if game.dates.size % 4 < 2 { "ann" } else { "bo" }, game, now => {
    now.dates.push(day(31))
    now.given_up.push(overstep)
  })
}

test "an overstep is only given up by playing on instead of claiming" {
  (rule, size) = ("an overstep is only given up by playing on instead of claiming", each(39..=45))
  game = late_at_move_10(size)
  expect broken_by_playing_on(game, bos_overstep) == if size is 41 | 45 { "" } else { rule }
  expect broken(each("ann", "bo", "dora"), game, now => now.given_up.push(bos_overstep)) == rule

  expect broken_by_playing_on(Game { ..game, cases: [question_of(:open)] }, bos_overstep) == rule
  expect broken_by_playing_on(Game { ..game, allowance: 31 }, bos_overstep) == rule
  expect broken_by_playing_on(game, Overstep { late: :white, move: 10 }) == rule
  expect broken_by_playing_on(Game { ..game, allowance: 1 }, Overstep { late: :black, move: 20 })
    == rule
}

test "playing on gives an overstep up for good" {
  (rule, game) = ("playing on gives an overstep up for good", late_at_move_10(each(41, 45)))
  expect broken("ann", game, now => now.dates.push(day(31))) == rule
  given_up = Game { ..game, given_up: [bos_overstep] }
  expect broken(each("ann", "bo", "dora"), given_up, now => now.given_up.clear()) == rule
}

test "a player has one claim open, and makes one a day" {
  rule = "a player has one claim open, and makes one a day"
  yesterdays = Case { ..claim_at(1), raised_on: day(39), status: :withdrawn }
  (earlier, expected) = each(
    (copy yesterdays, ""),
    (Case { ..claim_at(1), raised_by: :black }, ""),
    (Case { ..yesterdays, status: :open }, rule),
    (Case { ..yesterdays, raised_on: day(40) }, rule),
    (Case { ..yesterdays, raised_on: day(41) }, rule),
  )
  claimed = Game { ..with_dates([0, 2, 9]), cases: [earlier] }
  expect broken("ann", claimed, game => game.cases.push(claim_at(1))) == expected
}

test "a player corrects a date three times, and not during a claim" {
  rule = "a player corrects a date three times, and not during a claim"
  var corrected = with_dates([0, 2, 9])
  for number in 3..=5 {
    expect broken("ann", corrected, game => move_date(edit game, 1, day(number))) == ""
    move_date(edit corrected, 1, day(number))
  }

  expect broken("ann", corrected, game => move_date(edit game, 1, day(6))) == rule
  expect broken("bo", corrected, game => move_date(edit game, 2, day(10))) == ""
  corrected.cases = [question_of(:open), claim_at(1)]
  expect broken("bo", corrected, game => move_date(edit game, 2, day(10))) == rule
  expect broken("dora", corrected, game => rule_for(edit game, 1, day(6))) == ""
}

test "the day that a noted move is opened stays on record" {
  rule = "the day that a noted move is opened stays on record"
  (is_noted, opening) = (each(true, false), Opening { slot: 2, day: day(40) })
  var before = State {}
  before.games.put("1", with_dates([0, 2]))
  if is_noted { before.moves.put(("1", 1), Private<MoveText>("ann", "e4")) }
  openings: List<Opening> =
    each([], [opening], [Opening { ..opening, day: day(5) }], [Opening { ..opening, slot: 4 }])
  is_true = if is_noted { openings == [opening] } else { openings.is_empty() }
  arrived = Game { ..with_dates([0, 2, 5]), openings }
  expect (broken_rule("bo", before, db => db.games.put("1", arrived)) else "")
    == if is_true { "" } else { rule }

  opened = Game { ..with_dates([0, 2, 5]), openings: [opening] }
  expect broken(each("ann", "bo", "dora"), opened, game => game.openings.clear()) == rule
}

test "a player can't put an arrival after the day that it opened a move" {
  var opened = Game { ..with_dates([0, 2, 5]), openings: [Opening { slot: 2, day: day(7) }] }
  expect broken("bo", opened, game => move_date(edit game, 2, day(each(2, 7)))) == ""
  expect broken("bo", opened, game => move_date(edit game, 2, day(8)))
    == "a player can't put an arrival after the day that it opened a move"

  opened.cases = [asking(:white, 2, day(5))]
  expect broken("dora", opened, game => {
    move_date(edit game, 2, day(8))
    game.cases[0].status = :ruled(ruling(:upheld, day(8)))
  }) == ""
}

fn end(edit game: Game, winner: Side?, ending: Ending) {
  game.outcome = Outcome { winner, ending, ended_on: day(40) }
}

// Ends the game on time, and upholds its first case if it has one.
fn uphold(edit game: Game, winner: Side?) {
  end(edit game, winner, :time)
  if not game.cases.is_empty() { game.cases[0].status = :ruled(ruling(:upheld, none)) }
}

test "a ruling says who made it, and when" {
  dismissal = ruling(:dismissed, day(2))
  untrue = each(Ruling { ..dismissal, director_id: "ed" }, Ruling { ..dismissal, made_on: day(39) })
  expect broken("dora", with_case(:open), game => game.cases[0].status = :ruled(untrue))
    == "a ruling says who made it, and when"
}

test "a ruling on a claim names no date" {
  (claimed, dated) =
    (Game { ..with_dates([0, 2, 9]), cases: [claim_at(1)] }, ruling(:dismissed, day(9)))
  expect broken("dora", claimed, game => game.cases[0].status = :ruled(dated))
    == "a player raises a case, their opponent answers, and the director rules"
}

test "a case is upheld just when it's granted" {
  (rule, idle) = ("a case is upheld just when it's granted", ruling(:upheld, day(2)))
  expect broken("dora", with_case(:open), game => game.cases[0].status = :ruled(idle)) == rule

  claimed = Game { ..with_dates([0, 2, 9]), cases: [claim_at(1)] }
  expect broken("dora", claimed, game => game.cases[0].status = :ruled(ruling(:dismissed, none)))
    == ""
  expect broken("dora", claimed, game => game.cases[0].status = :ruled(ruling(:upheld, none)))
    == rule
  expect broken("dora", claimed, game => uphold(edit game, each(none, some(Side.black)))) == rule
}

test "a loss on time needs the director to uphold a claim, an overstep, and no date in dispute" {
  rule = "a game only ends in a way that the rules allow"
  claimed = Game { ..with_dates([0, 2, 9]), cases: [claim_at(1)] }
  expect broken("dora", claimed, game => uphold(edit game, :white)) == ""
  expect broken(each("ann", "dora"), claimed, game => end(edit game, :white, :time)) == rule
  expect broken("dora", claimed, game => end(edit game, each(none, some(Side.black)), :time))
    == rule

  unfair = each(
    Game { ..claimed, cases: [] },
    Game { ..claimed, dates: [day(0), day(2), day(10)] },
    Game { ..claimed, cases: [claim_at(1), question_of(:open)] },
  )
  expect broken("dora", unfair, game => uphold(edit game, :white)) == rule
}

test "a game ends on the day that its result is saved" {
  misdated = Outcome { winner: :white, ending: :resignation, ended_on: day(each(0, 39, 41)) }
  expect broken("bo", new_game(), game => game.outcome = misdated)
    == "a game ends on the day that its result is saved"
}

// It's the first moment of day 40 in UTC, and so still day 39 in Honolulu.
test "a game ends by the calendar of the player who has its next date to log" {
  (was, last_day) = each((with_dates([0]), day(40)), (with_dates([0, 2]), day(39)))
  var before = State {}
  before.zones.put("bo", "Pacific/Honolulu")
  before.games.put("1", was)
  for ended_on in [day(39), day(40)] {
    resigned = Game { ..was, outcome: Outcome { winner: :black, ending: :resignation, ended_on } }
    expect (broken_rule("ann", before, db => db.games.put("1", resigned)) is none)
      == (ended_on == last_day)
  }
}

test "a finished game never changes" {
  var finished = new_game()
  end(edit finished, :white, :time)
  expect broken("dora", finished, game => game.outcome = none) == "a finished game never changes"
}

test "nobody loses or draws unless they agree, or the director rules so" {
  (rule, offered) =
    ("a game only ends in a way that the rules allow", Game { ..new_game(), draw_offer: :white })
  expect broken("bo", new_game(), game => end(edit game, :white, :resignation)) == ""
  expect broken(each("ann", "dora"), new_game(), game => end(edit game, :white, :resignation))
    == rule
  expect broken("bo", offered, game => end(edit game, none, :agreement)) == ""
  expect broken("ann", offered, game => end(edit game, none, :agreement)) == rule
  expect broken("bo", offered, game => end(edit game, :black, :agreement)) == rule
  expect broken("bo", new_game(), game => end(edit game, none, :agreement)) == rule
  expect broken("dora", new_game(), game => end(edit game, :white, :adjudication("So."))) == ""
  expect broken("ann", new_game(), game => end(edit game, :white, :adjudication("So."))) == rule
}

test "nobody offers a draw for someone else" {
  expect broken("ann", new_game(), game => game.draw_offer = :white) == ""
  expect broken("bo", new_game(), game => game.draw_offer = :white)
    == "nobody offers a draw for someone else"
}

test "a draw offer stands until a player drops it or it lapses" {
  rule = "a draw offer stands until a player drops it or it lapses"
  offered = Game { ..with_dates([0, 2, 9]), draw_offer: :white }
  expect broken(each("ann", "bo"), offered, game => game.draw_offer = none) == ""
  expect broken("dora", offered, game => game.draw_offer = none) == rule

  expect broken("bo", offered, game => game.dates.push(day(10))) == rule
  expect broken("ann", offered, game => game.cases.push(claim_at(1))) == rule
  by_bo = Game { ..offered, draw_offer: :black }
  expect broken("bo", by_bo, game => game.dates.push(day(10))) == ""
  expect broken("ann", by_bo, game => game.cases.push(claim_at(1))) == ""
}

test "only a letter's sender notes its move" {
  var before = State {}
  before.games.put("1", with_dates([0, 2]))
  move = Private<MoveText>("ann", "e4")
  expect broken_rule("ann", before, db => db.moves.put(("1", 1), move)) is none
  expect broken_rule("bo", before, db => db.moves.put(("1", 1), move)) is not none
  expect broken_rule("ann", before, db => db.moves.put(("1", each(0, 3, 5)), move)) is not none
}
