// Who may see and do what. Queries and mutations get their rows from these functions, and don't
// test the user themselves.
import server/backend { User }
import server/private_rows
import ./roles { Role }
import ./state { Address, State }

pub fn is_director(user: User) -> Bool { user.role >= Role.director.rank() }
pub fn is_admin(user: User) -> Bool { user.role >= Role.admin.rank() }

// Returns none if there's no address, or if `user` may not see it.
pub fn address(db: State, user: User, owner_id: Str) -> Address? {
  claim if result is not none { owner_id == user.id }

  if owner_id != user.id { return none }
  stored = try db.addresses.get(owner_id)
  copy try stored.read(private_rows.read_as(owner_id))
}
