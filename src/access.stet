// Who may see and do what. Queries and mutations get their rows from these functions, and don't
// test the user themselves.
import calls
import server/backend { User }
import server/private_rows
import ./roles { Role }
import ./state { Address, State }
import ./tournament { Tournament }

pub fn is_director(user: User) -> Bool { user.role >= Role.director.rank() }
pub fn is_admin(user: User) -> Bool { user.role >= Role.admin.rank() }

// ## Tournaments

// Someone who is no longer a director loses their tournaments too.
pub fn directs(user: User, saved: Tournament) -> Bool {
  saved.director_id == user.id and is_director(user)
}

// Everyone who is signed in may see every tournament.
pub fn tournament(db: State, id: Str) -> Tournament {
  db.tournaments.get(id)
    else fail calls.not_found("There's no such tournament. It may have been canceled.")
}

pub fn tournament_to_direct(db: State, user: User, id: Str) -> Tournament {
  saved = tournament(db, id)
  if not directs(user, saved) {
    fail calls.forbidden("Only this tournament's director can do that.")
  }

  saved
}

pub fn tournament_to_enter(db: State, user: User, id: Str) -> Tournament {
  saved = tournament(db, id)
  if saved.director_id == user.id {
    fail calls.forbidden("You can't play in a tournament that you direct.")
  }

  saved
}

pub fn tournament_to_leave(db: State, user: User, id: Str, player_id: Str) -> Tournament {
  if player_id == user.id { tournament(db, id) } else { tournament_to_direct(db, user, id) }
}

// ## Private rows

// Returns none if there's no address, or if `user` may not see it.
pub fn address(db: State, user: User, owner_id: Str) -> Address? {
  claim if result is not none { owner_id == user.id }

  if owner_id != user.id { return none }
  stored = try db.addresses.get(owner_id)
  copy try stored.read(private_rows.read_as(owner_id))
}
