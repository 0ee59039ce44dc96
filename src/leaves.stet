// Taking leave, and showing it.
import calls { Seen }
import time { Date, days_between }
import server/backend { Now, Tx, User }
import server/private_rows { Private }
import ./access
import ./account { Player }
import ./news
import ./saved_case { Remark }
import ./saved_game { Game }
import ./saved_leave { Leave, Period }
import ./saved_tournament { Tournament }
import ./state { State }
import ./wording { spelled }

// One period of one player's leave, as one person sees it. Only special leave has a `reason`, and
// only for that player and their director.
pub data Absence {
  player: Player,
  period: Period,
  reason: Remark?,
  may_cancel: Bool,
  may_end: Bool,
}

pub data Balance { key year: Int, days_left: Int }

// A tournament's leave, earliest first. Only its players have `balances`, for this year and next.
pub data Roster {
  absences: List<Absence>,
  balances: List<Balance>,
  may_book: Bool,
  may_grant_to: List<Player>,
}

export query of_tournament(user: User, db: State, now: Now, id: Text) -> Roster {
  saved = access.tournament(db, id)
  absences = saved.entrants.flat_map(player_id => absences_of(db, user, now, id, player_id))
  (own, this_year) = (db.leave_of(id, user.id), db.today_for(user.id, now).year)
  years: List<Int> = if saved.entrants.has(user.id) { [this_year, this_year + 1] } else { [] }
  grantees: List<Text> = if access.directs(user, saved) {
    saved.entrants.filter(it => db.is_playing_in(id, it))
  } else {
    []
  }

  Roster {
    absences: absences.sorted_by(it => it.period.first_day),
    balances: years.map(year => Balance { year, days_left: days_left(saved, own, year) }),
    may_book: saved.terms.leave_days > 0 and db.is_playing_in(id, user.id),
    may_grant_to: grantees.map(it => account.player(db, it)),
  }
}

fn absences_of(db: State, user: User, now: Moment, id: Str, player_id: Str) -> List<Absence> {
  (saved, today) = (access.tournament(db, id), db.today_for(player_id, now))
  db.leave_of(id, player_id).periods.map(period => {
    may_change = access.may_change_leave(user, saved, player_id, period)
    Absence {
      player: account.player(db, player_id),
      period,
      reason: access.leave_reason(db, user, id, player_id, period.first_day),
      may_cancel: may_change and period.cancel_refusal(today) is none,
      may_end: may_change and period.end_refusal(today) is none,
    }
  })
}

fn days_left(saved: Tournament, leave: Leave, year: Int) -> Int {
  saved.terms.leave_days - leave.booked_in(year)
}

export mutation book(
  user: User,
  edit db: State,
  edit tx: Tx,
  id: Text,
  first_day: Date,
  last_day: Date,
) {
  saved = access.tournament_to_book_in(db, user, id)
  (leave, today) = (db.leave_of(id, user.id), db.today_for(user.id, tx.now))
  if days_between(today, first_day) < 1 {
    fail calls.invalid(
      "Leave begins tomorrow at the earliest. Today is {spelled(today)}.",
      field: "first_day",
    )
  }

  check_claims(db.claim_days(id, user.id), first_day)
  check_days(saved, leave, first_day, last_day, today)
  period = Period { first_day, last_day }
  check_years(saved, leave, period)
  save(edit db, tx.now, id, user.id, leave.adding(period))
  news.tell_of_leave(db, edit tx, id, user.id, "has booked leave {span(period)}")
}

export mutation grant(
  user: User,
  edit db: State,
  edit tx: Tx,
  id: Text,
  player_id: Text,
  first_day: Date,
  last_day: Date,
  reason: Remark,
) {
  saved = access.tournament_to_direct(db, user, id)
  if not db.is_playing_in(id, player_id) {
    fail calls.invalid("That player has no game in play here.", field: "player_id")
  }

  leave = db.leave_of(id, player_id)
  check_days(saved, leave, first_day, last_day, db.today_for(player_id, tx.now))
  period = Period { first_day, last_day, is_special: true }
  save(edit db, tx.now, id, player_id, leave.adding(period), is_grant: true)
  db.leave_reasons.put((id, player_id, first_day), Private(player_id, reason))
  deed = "has granted {account.name_of(db, player_id)} special leave {span(period)}"
  news.tell_of_leave(db, edit tx, id, player_id, deed)
}

export mutation cancel(
  user: User,
  edit db: State,
  edit tx: Tx,
  id: Text,
  player_id: Text,
  seen: Seen<Period>,
) {
  place = access.period_to_change(db, user, id, player_id, seen)
  var periods = db.leave_of(id, player_id).periods
  period = periods.remove(place)
  if period.cancel_refusal(db.today_for(player_id, tx.now)) is some(reason) {
    fail calls.invalid(reason)
  }

  save(edit db, tx.now, id, player_id, Leave { periods })
  db.leave_reasons.remove((id, player_id, period.first_day))
  news.tell_of_leave(
    db,
    edit tx,
    id,
    player_id,
    "has canceled {title(db, user, player_id, period)}",
  )
}

// Makes today its last day.
export mutation end(
  user: User,
  edit db: State,
  edit tx: Tx,
  id: Text,
  player_id: Text,
  seen: Seen<Period>,
) {
  place = access.period_to_change(db, user, id, player_id, seen)
  (leave, today) = (db.leave_of(id, player_id), db.today_for(player_id, tx.now))
  period = leave.periods[place]
  if period.end_refusal(today) is some(reason) { fail calls.invalid(reason) }

  save(edit db, tx.now, id, player_id, leave.ending(place, today))
  deed = "has ended {title(db, user, player_id, period)} early, on {spelled(today)}"
  news.tell_of_leave(db, edit tx, id, player_id, deed)
}

// After a move west, a player's tomorrow can be a day that a claim has counted.
fn check_claims(claim_days: [Date], first_day: Date) {
  claim succeeds == every day in claim_days { days_between(day, first_day) >= 1 }

  latest = claim_days.max_by(day => day.day_number()) else return
  if days_between(latest, first_day) < 1 {
    fail calls.invalid(
      "A claim on time was made against you on {spelled(latest)}. While it's open, you can't book that day or an earlier one.",
      field: "first_day",
    )
  }
}

// `today` is the date where the player lives.
fn check_days(saved: Tournament, leave: Leave, first_day: Date, last_day: Date, today: Date) {
  start = saved.start else panic("a tournament that has a game has started")
  if days_between(start, first_day) < 0 {
    fail calls.invalid(
      "The tournament's first day is {spelled(start)}, so leave can't begin before that.",
      field: "first_day",
    )
  }

  if days_between(first_day, last_day) < 0 {
    fail calls.invalid("The last day can't be before the first.", field: "last_day")
  }

  if days_between(today, last_day) > 365 {
    fail calls.invalid("Leave ends at most 365 days from today.", field: "last_day")
  }

  if leave.periods.first_where(it => it.overlaps(first_day, last_day)) is some(other) {
    fail calls.invalid("That overlaps the leave {span(other)}.")
  }
}

fn check_years(saved: Tournament, leave: Leave, period: Period) {
  claim succeeds == every year in period.first_day.year..=period.last_day.year {
    leave.booked_in(year) + period.booked_in(year) <= saved.terms.leave_days
  }

  for year in period.first_day.year..=period.last_day.year {
    (wanted, left) = (period.booked_in(year), days_left(saved, leave, year))
    if wanted > left {
      fail calls.invalid(
        "That takes {wanted.with_noun("day", "days")} in {year}, and you have {left} left."
      )
    }
  }
}

// Saves a player's leave, and copies it to their games that are in play.
fn save(
  edit db: State,
  now: Moment,
  id: Str,
  player_id: Str,
  leave: Leave,
  is_grant: Bool = false,
) {
  check_clocks(db, now, id, player_id, leave, is_grant)
  copy_to_games(edit db, id, player_id, leave)
  db.leave.put((id, player_id), leave)
}

fn copy_to_games(edit db: State, id: Str, player_id: Str, leave: Leave) {
  spec was = old db.games
  claim every key: Text {
    db.games.row(key) == match was.row(key) {
      some(game) if game.is_played_by(id, player_id) => some(game.with_leave(player_id, leave))
      other => other
    }
  }

  keys = db.games_in_play(id, player_id)
  for done, key in keys {
    invariant every other: Text {
      db.games.row(other) == match was.row(other) {
        some(game) if keys[..done].has(other) => some(game.with_leave(player_id, leave))
        kept => kept
      }
    }

    game = db.games.get(key) else panic("it has just been found")
    db.games.put(key, game.with_leave(player_id, leave))
  }
}

// Only a grant may change a clock as it stands, and only by taking days off.
fn check_clocks(db: State, now: Moment, id: Str, player_id: Str, leave: Leave, is_grant: Bool) {
  claim if succeeds {
    every key: Text {
      if db.games.row(key) is some(game) and game.is_played_by(id, player_id) {
        keeps_clock(game, player_id, leave, db.today_in(game, now), is_grant)
      }
    }
  }

  for key in db.games_in_play(id, player_id) {
    game = db.games.get(key) else panic("it has just been found")
    if not keeps_clock(game, player_id, leave, db.today_in(game, now), is_grant) {
      fail calls.invalid(
        "That would change the days already on a clock, as can happen after a change of time zone."
      )
    }
  }
}

fn keeps_clock(game: Game, player_id: Str, leave: Leave, today: Date, is_grant: Bool) -> Bool {
  side = game.side_of(player_id) else return true
  (used, now_used) =
    (game.reading(side, today).used, game.with_leave(player_id, leave).reading(side, today).used)
  now_used == used or (is_grant and now_used < used)
}

// As in "their leave from Mar 11, 2027 to Mar 20, 2027".
fn title(db: State, user: User, player_id: Str, period: Period) -> Text {
  whose = if user.id == player_id { "their" } else { "{account.name_of(db, player_id)}'s" }
  "{whose} {if period.is_special { "special leave" } else { "leave" }} {span(period)}"
}

fn span(period: Period) -> Text {
  "from {spelled(period.first_day)} to {spelled(period.last_day)}"
}
