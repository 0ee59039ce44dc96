// How a saved tournament may change. `State.rules` asks these about every change, whichever
// mutation makes it.
import ./game { Game }
import ./tournament { Tournament }

pub fn only_enters_self(was: Tournament?, now: Tournament?, user_id: Str) -> Bool {
  changed = now else return true
  changed.entrants.all(id => id == user_id or (was is some(earlier) and earlier.entrants.has(id)))
}

pub fn only_withdraws_self(was: Tournament?, now: Tournament?, user_id: Str) -> Bool {
  earlier = was else return true
  if earlier.director_id == user_id { return true }
  now is some(changed) and earlier.entrants.all(id => id == user_id or changed.entrants.has(id))
}

pub fn keeps_terms_and_field(was: Tournament?, now: Tournament?) -> Bool {
  earlier = was else return true
  changed = now else return earlier.start is none
  changed.terms == earlier.terms
    and (earlier.start is none
      or (changed.start == earlier.start and changed.entrants == earlier.entrants))
}

pub fn keeps_director(was: Tournament?, now: Tournament?, user_id: Str, is_admin: Bool) -> Bool {
  changed = now else return true
  earlier = was else return changed.director_id == user_id
  changed.director_id == earlier.director_id or (is_admin and not earlier.entrants.has(user_id))
}

// `was` is the new game's tournament, from before the change.
pub fn may_pair(was: Tournament?, game: Game, user_id: Str) -> Bool {
  earlier = was else return false
  earlier.director_id == user_id
    and earlier.start is none
    and earlier.entrants.has(game.white_id)
    and earlier.entrants.has(game.black_id)
    and game.allowance == earlier.terms.allowance
    and game.dates.size == 1
    and game.cases.is_empty()
    and game.draw_offer is none
    and game.outcome is none
}
