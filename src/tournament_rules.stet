// How a saved tournament may change. `State.rules` asks these about every change, whichever
// mutation makes it.
import ./tournament { Tournament }

pub fn only_enters_self(was: Tournament?, now: Tournament?, user_id: Str) -> Bool {
  changed = now else return true
  changed.entrants.all(id => id == user_id or (was is some(earlier) and earlier.entrants.has(id)))
}

pub fn only_withdraws_self(was: Tournament?, now: Tournament?, user_id: Str) -> Bool {
  earlier = was else return true
  if earlier.director_id == user_id { return true }
  now is some(changed) and earlier.entrants.all(id => id == user_id or changed.entrants.has(id))
}
