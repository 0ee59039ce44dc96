// How a saved tournament may change. `State.rules` asks these about every change, whichever
// mutation makes it.
import time { Date, days_between }
import ./game { Game }
import ./roles { Role }
import ./tournament { Tournament }

// One edit to a tournament, and who is making it. `was` is none for one that's being opened, and
// `now` for one that's being canceled.
pub data TournamentEdit { was: Tournament?, now: Tournament?, user_id: Text, rank: Int }

pub fn TournamentEdit.has_only_own_entry(self) -> Bool {
  @enters_only_self() and @withdraws_only_self()
}

// Someone who was entered twice would take two places, and play everyone twice.
fn TournamentEdit.enters_only_self(self) -> Bool {
  now = @now else return true
  now.entrants.all(id => {
    earlier = if @was is some(was) { was.entrants.count(it => it == id) } else { 0 }
    now.entrants.count(it => it == id) <= max(earlier, if id == @user_id { 1 } else { 0 })
  })
}

// The director can turn an entry down, or cancel them all.
fn TournamentEdit.withdraws_only_self(self) -> Bool {
  was = @was else return true
  if @is_by_director() { return true }
  @now is some(now) and was.entrants.all(id => id == @user_id or now.entrants.has(id))
}

pub fn TournamentEdit.keeps_terms_and_field(self) -> Bool {
  was = @was else return true
  now = @now else return was.start is none
  now.terms == was.terms
    and (was.start is none or (now.start == was.start and now.entrants == was.entrants))
}

pub fn TournamentEdit.has_right_director(self) -> Bool {
  now = @now else return true
  was = @was else return now.director_id == @user_id and @rank >= Role.director.rank()
  now.director_id == was.director_id
    or (@rank >= Role.admin.rank() and not was.entrants.has(@user_id))
}

// ## The start

// The tournament as this edit leaves it, if this is the edit that starts it.
pub fn TournamentEdit.started(self) -> Tournament? {
  now = try @now
  if now.start is not none and @was?.start is none { copy now } else { none }
}

pub fn TournamentEdit.starts_fairly(self) -> Bool {
  now = @started() else return true
  @is_by_director() and @was?.entrants == now.entrants and now.entrants.size >= 2
}

// White's clocks run from the first day, so one that has passed would cost them time.
pub fn TournamentEdit.gives_notice(self, users_today: Date) -> Bool {
  first_day = @started()?.start else return true
  0 <= days_between(users_today, first_day) <= 90
}

// Whether this edit to a tournament may bring `game` with it.
pub fn TournamentEdit.may_pair(self, game: Game) -> Bool {
  now = @started() else return false
  @is_by_director()
    and now.entrants.has(game.white_id)
    and now.entrants.has(game.black_id)
    and game.allowance == now.terms.allowance
    and game.dates.size == 1
    and game.dates[0] == now.start
    and game.corrections.is_empty()
    and game.openings.is_empty()
    and game.cases.is_empty()
    and game.given_up.is_empty()
    and game.white_leave.periods.is_empty()
    and game.black_leave.periods.is_empty()
    and game.draw_offer is none
    and game.outcome is none
}

// `pairs` has the White and the Black of each of the tournament's games.
pub fn has_every_game(started: Tournament, pairs: [(Text, Text)]) -> Bool {
  started.entrants.all(one => {
    started.entrants.all(other => {
      one == other
        or pairs.has((one, other))
        or (started.terms.format is :single and pairs.has((other, one)))
    })
  })
}

pub fn games_needed(started: Tournament) -> Int {
  ordered_pairs = started.entrants.size * (started.entrants.size - 1)
  if started.terms.format is :double { ordered_pairs } else { ordered_pairs / 2 }
}

fn TournamentEdit.is_by_director(self) -> Bool {
  @was?.director_id == @user_id and @rank >= Role.director.rank()
}
