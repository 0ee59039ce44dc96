// How a saved tournament may change. `State.rules` enforces these on every change, and says how
// they're written. Each section begins with its rules, and their conditions follow.
import time { Date, days_between }
import server/saved_state { Tx }
import ./roles { Role }
import ./saved_game { Game }
import ./saved_tournament { Tournament }
import ./state { State }

// ## Entries, terms and the director

pub fn enforce(before: State, after: State, edit tx: Tx) {
  only_own_entry = tx.keeps_rule(
    "a player enters and withdraws only themselves",
    all_edits(before, after, tx, it => it.has_only_own_entry()),
  )
  proved require only_own_entry

  terms_and_field_fixed = tx.keeps_rule(
    "terms are fixed, and so is a field once it starts",
    all_edits(before, after, tx, it => it.keeps_terms_and_field()),
  )
  proved require terms_and_field_fixed

  only_admin_hands_over = tx.keeps_rule(
    "only an admin who isn't playing changes a director",
    all_edits(before, after, tx, it => it.has_right_director()),
  )
  proved require only_admin_hands_over

  enforce_start(before, after, edit tx)
}

// One edit to a tournament, and who is making it. `was` is none for one that's being opened, and
// `now` for one that's being canceled.
data TournamentEdit { was: Tournament?, now: Tournament?, user_id: Text, rank: Int }

// Whether `rule` allows all that this change does to tournaments.
fn all_edits(before: State, after: State, tx: Tx, rule: fn(TournamentEdit) -> Bool) -> Bool {
  after.tournaments.all_changes(before.tournaments, (_, was, now) => {
    rule(TournamentEdit { was, now, user_id: tx.user_id, rank: tx.role })
  })
}

fn TournamentEdit.has_only_own_entry(self) -> Bool {
  @enters_only_self() and @withdraws_only_self()
}

// Someone who was entered twice would take two places, and play everyone twice.
fn TournamentEdit.enters_only_self(self) -> Bool {
  now = @now else return true
  now.entrants.all(id => {
    earlier = if @was is some(was) { was.entrants.count(it => it == id) } else { 0 }
    now.entrants.count(it => it == id) <= max(earlier, if id == @user_id { 1 } else { 0 })
  })
}

// The director can turn an entry down, or cancel them all.
fn TournamentEdit.withdraws_only_self(self) -> Bool {
  was = @was else return true
  if @is_by_director() { return true }
  @now is some(now) and was.entrants.all(id => id == @user_id or now.entrants.has(id))
}

fn TournamentEdit.keeps_terms_and_field(self) -> Bool {
  was = @was else return true
  now = @now else return was.start is none
  now.terms == was.terms
    and (was.start is none or (now.start == was.start and now.entrants == was.entrants))
}

fn TournamentEdit.has_right_director(self) -> Bool {
  now = @now else return true
  was = @was else return now.director_id == @user_id and @rank >= Role.director.rank()
  now.director_id == was.director_id
    or (@rank >= Role.admin.rank() and not was.entrants.has(@user_id))
}

// ## The start

fn enforce_start(before: State, after: State, edit tx: Tx) {
  only_director_starts = tx.keeps_rule(
    "only its director starts a tournament, with two or more",
    all_edits(before, after, tx, it => it.starts_fairly()),
  )
  proved require only_director_starts

  first_day_in_range = tx.keeps_rule(
    "the first day is from today to 90 days ahead",
    all_edits(before, after, tx, it => it.gives_notice(before.today_for(tx.user_id, tx.now))),
  )
  proved require first_day_in_range

  games_made_at_start = tx.keeps_rule(
    "a game is made by its director at the start, and never removed",
    after.games.all_changes(before.games, (_, was, now) => {
      game = now else return false
      was is not none
        or TournamentEdit {
          was: before.tournaments.get(game.tournament_id),
          now: after.tournaments.get(game.tournament_id),
          user_id: tx.user_id,
          rank: tx.role,
        }.may_pair(game)
    }),
  )
  proved require games_made_at_start

  everyone_paired = tx.keeps_rule(
    "everyone is paired with everyone at the start",
    all_starts(before, after, (id, started) => has_every_game(started, after.pairs_in(id))),
  )
  proved require everyone_paired

  tx.guard_rule(
    "nobody is paired more often than the format says",
    all_starts(before, after, (id, started) => {
      after.games.count_by(it => it.tournament, id) == games_needed(started)
    }),
  )

  // A start can't be corrected, and White's days may be ahead of the director's.
  clock_begins_at_zero = tx.keeps_rule(
    "a game begins with no days on White's clock",
    all_new_games(before, after, game => {
      days_between(before.today_for(game.white_id, tx.now), game.dates[0]) >= 0
    }),
  )
  proved require clock_begins_at_zero

  // A player's clock runs even if they have nowhere to send their move.
  players_have_addresses = tx.keeps_rule(
    "a game begins with an address for each player",
    all_new_games(before, after, game => {
      after.addresses.has(game.white_id) and after.addresses.has(game.black_id)
    }),
  )
  proved require players_have_addresses
}

// Whether `rule` is true of each tournament that this change starts.
fn all_starts(before: State, after: State, rule: fn(Str, Tournament) -> Bool) -> Bool {
  after.tournaments.all_changes(before.tournaments, (id, was, now) => {
    started = now else return true
    started.start is none or was?.start is not none or rule(id, started)
  })
}

// Whether `rule` is true of each game that this change adds.
fn all_new_games(before: State, after: State, rule: fn(Game) -> Bool) -> Bool {
  after.games.all_changes(before.games, (_, was, now) => {
    was is not none or now is not some(game) or rule(game)
  })
}

// The tournament as this edit leaves it, if this is the edit that starts it.
fn TournamentEdit.started(self) -> Tournament? {
  now = try @now
  if now.start is not none and @was?.start is none { copy now } else { none }
}

fn TournamentEdit.starts_fairly(self) -> Bool {
  now = @started() else return true
  @is_by_director() and @was?.entrants == now.entrants and now.entrants.size >= 2
}

// White's clocks run from the first day, so one that has passed would cost them time.
fn TournamentEdit.gives_notice(self, users_today: Date) -> Bool {
  first_day = @started()?.start else return true
  0 <= days_between(users_today, first_day) <= 90
}

// Whether this edit to a tournament may bring `game` with it.
fn TournamentEdit.may_pair(self, game: Game) -> Bool {
  now = @started() else return false
  @is_by_director()
    and now.entrants.has(game.white_id)
    and now.entrants.has(game.black_id)
    and game.allowance == now.terms.allowance
    and game.dates.size == 1
    and game.dates[0] == now.start
    and game.corrections.is_empty()
    and game.openings.is_empty()
    and game.cases.is_empty()
    and game.given_up.is_empty()
    and game.white_leave.periods.is_empty()
    and game.black_leave.periods.is_empty()
    and game.draw_offer is none
    and game.outcome is none
}

// `pairs` has the White and the Black of each of the tournament's games.
fn has_every_game(started: Tournament, pairs: [(Text, Text)]) -> Bool {
  started.entrants.all(one => {
    started.entrants.all(other => {
      one == other
        or pairs.has((one, other))
        or (started.terms.format is :single and pairs.has((other, one)))
    })
  })
}

fn games_needed(started: Tournament) -> Int {
  ordered_pairs = started.entrants.size * (started.entrants.size - 1)
  if started.terms.format is :double { ordered_pairs } else { ordered_pairs / 2 }
}

fn TournamentEdit.is_by_director(self) -> Bool {
  @was?.director_id == @user_id and @rank >= Role.director.rank()
}

// Whether this change is made by this tournament's director.
pub fn is_directing(db: State, tx: Tx, tournament_id: Str) -> Bool {
  db.tournaments.get(tournament_id)?.director_id == tx.user_id and tx.role >= Role.director.rank()
}
