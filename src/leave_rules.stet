// How a player's saved leave may change, and their games' copies of it. `State.rules` enforces
// these on every change, and says how they're written.
import time { Date, days_between }
import server/saved_state { Tx }
import ./game_rules
import ./saved_leave { Leave, Period }
import ./saved_tournament { Tournament }
import ./state { State }
import ./tournament_rules { is_directing }

pub fn enforce(before: State, after: State, edit tx: Tx) {
  only_own_leave = tx.keeps_rule(
    "a player changes only their own leave",
    game_rules.all_edits(before, after, tx, it => it.has_only_own_leave()),
  )
  proved require only_own_leave

  booked_ahead_or_granted = tx.keeps_rule(
    "leave is booked ahead by its player, or granted by their director",
    all_edits(before, after, tx, (id, it) => it.adds_fairly(before.today_for(id, tx.now))),
  )
  proved require booked_ahead_or_granted

  booked_only_after_claims = tx.keeps_rule(
    "nobody books the day of an open claim, or an earlier one",
    all_edits(before, after, tx, (_, it) => it.books_only_after_claims()),
  )
  proved require booked_only_after_claims

  past_days_stay = tx.keeps_rule(
    "only days of leave that are still to come are given back",
    all_edits(before, after, tx, (id, it) => {
      it.gives_back_only_days_to_come(before.today_for(id, tx.now))
    }),
  )
  proved require past_days_stay

  within_yearly_days = tx.keeps_rule(
    "nobody books more leave in a year than the terms give",
    all_edits(before, after, tx, (_, it) => it.keeps_to_the_terms()),
  )
  proved require within_yearly_days

  only_grant_changes_clock = tx.keeps_rule(
    "leave only changes a clock when the director grants it",
    game_rules.all_edits(before, after, tx, it => {
      today = before.today_in(it.was, tx.now)
      it.keeps_charged_days(:white, today) and it.keeps_charged_days(:black, today)
    }),
  )
  proved require only_grant_changes_clock

  covers_every_game = tx.keeps_rule(
    "a player's leave covers all their games in play",
    after.leave.all_changes(before.leave, ((id, player_id), _, _) => {
      covers_games(after, id, player_id)
    }),
  )
  proved require covers_every_game

  games_have_no_other_leave = tx.keeps_rule(
    "a game has only the leave that its players have",
    game_rules.all_edits(before, after, tx, it => {
      it.copies_leave(:white, after.leave_of(it.was.tournament_id, it.was.white_id))
        and it.copies_leave(:black, after.leave_of(it.was.tournament_id, it.was.black_id))
    }),
  )
  proved require games_have_no_other_leave

  director_gives_reason = tx.keeps_rule(
    "the director gives the reason for a player's leave",
    after.leave_reasons.all_changes(before.leave_reasons, ((id, player_id, _), _, now) => {
      now is not some(row) or (row.owner == player_id and is_directing(before, tx, id))
    }),
  )
  proved require director_gives_reason
}

// One edit to a player's leave in a tournament, and who is making it.
data LeaveEdit {
  was: Leave,
  now: Leave,
  tournament: Tournament?,
  claim_days: List<Date>,  // when each claim that's open against the player was made
  is_by_player: Bool,
  is_by_director: Bool,
}

// Whether `rule` allows all that this change does to leave. It's given the player's id too.
fn all_edits(before: State, after: State, tx: Tx, rule: fn(Str, LeaveEdit) -> Bool) -> Bool {
  after.leave.all_changes(before.leave, ((id, player_id), was, now) => {
    rule(player_id, LeaveEdit {
      was: was else Leave {},
      now: now else Leave {},
      tournament: before.tournaments.get(id),
      claim_days: before.claim_days(id, player_id),
      is_by_player: player_id == tx.user_id,
      is_by_director: is_directing(before, tx, id),
    })
  })
}

fn LeaveEdit.adds_fairly(self, players_today: Date) -> Bool {
  @now.periods.all(period => {
    @was.periods.any(earlier => is_part_of(period, earlier)) or @may_add(period, players_today)
  })
}

// Whether `period` is just what `earlier` was, or has only lost days from its end.
fn is_part_of(period: Period, earlier: Period) -> Bool {
  period.first_day == earlier.first_day
    and period.is_special == earlier.is_special
    and days_between(period.last_day, earlier.last_day) >= 0
}

fn LeaveEdit.may_add(self, period: Period, today: Date) -> Bool {
  start = @tournament?.start else return false
  may_ask = if period.is_special {
    @is_by_director
  } else {
    @is_by_player and days_between(today, period.first_day) >= 1
  }

  may_ask
    and days_between(start, period.first_day) >= 0
    and days_between(today, period.last_day) <= 365
}

// A move west takes days off a running clock, and a late player could otherwise book those.
fn LeaveEdit.books_only_after_claims(self) -> Bool {
  @now.periods.all(period => {
    period.is_special
      or @was.periods.any(earlier => is_part_of(period, earlier))
      or @claim_days.all(day => days_between(day, period.first_day) >= 1)
  })
}

fn LeaveEdit.gives_back_only_days_to_come(self, players_today: Date) -> Bool {
  @was.periods.all(period => @now.periods.has(period) or @may_give_back(period, players_today))
}

fn LeaveEdit.may_give_back(self, period: Period, today: Date) -> Bool {
  is_ended = @now.periods.any(it => is_part_of(it, period) and it.last_day == today)
  (@is_by_player or (@is_by_director and period.is_special))
    and (days_between(today, period.first_day) >= 1 or is_ended)
}

// No edit takes a year over what the terms give. A player begins with no leave, and terms never
// change, so no year is ever over.
fn LeaveEdit.keeps_to_the_terms(self) -> Bool {
  allowed = @tournament?.terms.leave_days else 0
  every i in 0..@now.periods.size {
    period = @now.periods[i]
    @was.periods.has(period) or every year in period.first_day.year..=period.last_day.year {
      @now.booked_in(year) <= max(allowed, @was.booked_in(year))
    }
  }
}

// Whether each game that a player has in play in this tournament has their leave as it's saved.
fn covers_games(db: State, tournament_id: Str, player_id: Str) -> Bool {
  claim result == every id: Text {
    if db.games.row(id) is some(game) and game.is_played_by(tournament_id, player_id) {
      (if game.white_id == player_id { game.white_leave } else { game.black_leave })
        == db.leave_of(tournament_id, player_id)
    }
  }

  saved = db.leave_of(tournament_id, player_id)
  db.games.all_with_key(it => it.playing, (tournament_id, player_id)).values().all(game => {
    if game.white_id == player_id { game.white_leave == saved } else { game.black_leave == saved }
  })
}
