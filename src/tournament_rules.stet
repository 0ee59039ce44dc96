// How a saved tournament may change. `State.rules` asks these about every change, whichever
// mutation makes it.
import ./game { Game }
import ./roles { Role }
import ./tournament { Tournament }

// One edit to a tournament, and who is making it. `was` is none for one that's being opened, and
// `now` for one that's being canceled.
pub data TournamentEdit { was: Tournament?, now: Tournament?, user_id: Text, rank: Int }

pub fn TournamentEdit.has_only_own_entry(self) -> Bool {
  @enters_only_self() and @withdraws_only_self()
}

fn TournamentEdit.enters_only_self(self) -> Bool {
  now = @now else return true
  now.entrants.all(id => id == @user_id or (@was is some(was) and was.entrants.has(id)))
}

// The director can turn an entry down, or cancel them all.
fn TournamentEdit.withdraws_only_self(self) -> Bool {
  was = @was else return true
  if was.director_id == @user_id { return true }
  @now is some(now) and was.entrants.all(id => id == @user_id or now.entrants.has(id))
}

pub fn TournamentEdit.keeps_terms_and_field(self) -> Bool {
  was = @was else return true
  now = @now else return was.start is none
  now.terms == was.terms
    and (was.start is none or (now.start == was.start and now.entrants == was.entrants))
}

pub fn TournamentEdit.has_right_director(self) -> Bool {
  now = @now else return true
  was = @was else return now.director_id == @user_id and @rank >= Role.director.rank()
  now.director_id == was.director_id
    or (@rank >= Role.admin.rank() and not was.entrants.has(@user_id))
}

// Whether this user may add `game`. `was` is its tournament, from before the change.
pub fn may_pair(was: Tournament?, game: Game, user_id: Str) -> Bool {
  open = was else return false
  open.director_id == user_id
    and open.start is none
    and open.entrants.has(game.white_id)
    and open.entrants.has(game.black_id)
    and game.allowance == open.terms.allowance
    and game.dates.size == 1
    and game.cases.is_empty()
    and game.draw_offer is none
    and game.outcome is none
}
