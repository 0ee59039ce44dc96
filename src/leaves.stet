// Taking leave, and showing it.
import calls
import time { Date, days_between }
import server/backend { Now, Tx, User }
import ./access
import ./account { Player }
import ./dates { spelled }
import ./leave { Leave, Period }
import ./news
import ./state { State }
import ./tournament { Tournament }

// One period of one player's leave, as one person sees it.
pub data Absence { player: Player, period: Period }

pub data Balance { key year: Int, days_left: Int }

// A tournament's leave, earliest first. Only its players have `balances`, for this year and next.
pub data Roster { absences: List<Absence>, balances: List<Balance>, may_book: Bool }

export query of_tournament(user: User, db: State, now: Now, id: Text) -> Roster {
  saved = access.tournament(db, id)
  absences = saved.entrants.flat_map(player_id => {
    player = account.player(db, player_id)
    db.leave_of(id, player_id).periods.map(period => Absence { player, period })
  })

  (own, this_year) = (db.leave_of(id, user.id), db.today_for(user.id, now).year)
  years: List<Int> = if saved.entrants.has(user.id) { [this_year, this_year + 1] } else { [] }
  Roster {
    absences: absences.sorted_by(it => it.period.first_day),
    balances: years.map(year => Balance { year, days_left: days_left(saved, own, year) }),
    may_book: saved.terms.leave_days > 0 and db.is_playing_in(id, user.id),
  }
}

fn days_left(saved: Tournament, leave: Leave, year: Int) -> Int {
  saved.terms.leave_days - leave.booked_in(year)
}

export mutation book(
  user: User,
  edit db: State,
  edit tx: Tx,
  id: Text,
  first_day: Date,
  last_day: Date,
) {
  saved = access.tournament_to_book_in(db, user, id)
  (leave, today) = (db.leave_of(id, user.id), db.today_for(user.id, tx.now))
  if days_between(today, first_day) < 1 {
    fail calls.invalid(
      "Leave begins tomorrow at the earliest. Today is {spelled(today)}.",
      field: "first_day",
    )
  }

  check_days(saved, leave, first_day, last_day, today)
  period = Period { first_day, last_day }
  check_years(saved, leave, period)
  save(edit db, tx.now, id, user.id, leave.adding(period))
  news.tell_of_leave(db, edit tx, id, user.id, "has booked leave {span(period)}")
}

// `today` is the date where the player lives.
fn check_days(saved: Tournament, leave: Leave, first_day: Date, last_day: Date, today: Date) {
  start = saved.start else panic("a tournament that has a game has started")
  if days_between(start, first_day) < 0 {
    fail calls.invalid(
      "The tournament's first day is {spelled(start)}, so leave can't begin before that.",
      field: "first_day",
    )
  }

  if days_between(first_day, last_day) < 0 {
    fail calls.invalid("The last day can't be before the first.", field: "last_day")
  }

  if days_between(today, last_day) > 365 {
    fail calls.invalid("Leave ends at most 365 days from today.", field: "last_day")
  }

  if leave.periods.first_where(it => it.overlaps(first_day, last_day)) is some(other) {
    fail calls.invalid("That overlaps the leave {span(other)}.")
  }
}

fn check_years(saved: Tournament, leave: Leave, period: Period) {
  for year in period.first_day.year..=period.last_day.year {
    (wanted, left) = (period.booked_in(year), days_left(saved, leave, year))
    if wanted > left {
      fail calls.invalid(
        "That takes {wanted.with_noun("day", "days")} in {year}, and you have {left} left."
      )
    }
  }
}

// Saves a player's leave, and copies it to their games that are in play.
fn save(edit db: State, now: Moment, id: Str, player_id: Str, leave: Leave) {
  for game_id in db.games_in_play(id, player_id) {
    was = db.games.get(game_id) else panic("it has just been found")
    side = was.side_of(player_id) else panic("it's one of their games")
    (game, today) = (was.with_leave(side, leave), db.today_in(was, now))
    if game.reading(side, today).used != was.reading(side, today).used {
      fail calls.invalid(
        "That would change the days already on a clock, as can happen after a change of time zone."
      )
    }

    db.games.put(game_id, game)
  }

  db.leave.put((id, player_id), leave)
}

fn span(period: Period) -> Text {
  "from {spelled(period.first_day)} to {spelled(period.last_day)}"
}
