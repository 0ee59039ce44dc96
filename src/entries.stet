// Entering a tournament, and withdrawing before it starts.
import calls
import server/backend { User }
import ./access
import ./state { State }

export mutation enter(user: User, edit db: State, id: Text) {
  var saved = access.tournament_to_enter(db, user, id)
  saved.check_not_started()
  if saved.entrants.has(user.id) { return }
  if saved.entrants.size >= saved.terms.places {
    fail calls.invalid("The last place has been taken.")
  }

  if not db.addresses.has(user.id) {
    fail calls.invalid("Give your postal address first, so that your opponents can write to you.")
  }

  saved.entrants.push(user.id)
  db.tournaments.put(id, saved)
}

// A player can withdraw their own entry, and the director can turn anyone's down.
export mutation withdraw(user: User, edit db: State, id: Text, player_id: Text) {
  var saved = access.tournament_to_withdraw_from(db, user, id, player_id)
  saved.check_not_started()
  saved.entrants.retain(entrant => entrant != player_id)
  db.tournaments.put(id, saved)
}
