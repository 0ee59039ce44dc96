// Proves that a game's screen gives away no address or sealed move, even by a refusal. Each
// function asks for a game, changes a secret that isn't the user's to know, and asks again. Nothing
// calls them. They don't use src/access.stet, or a slip there would change the proof along with the
// code.
import calls { CallError }
import error
import server/backend { Now, User }
import server/private_rows { Private }
import ./games { Detail }
import ./state { Address, MoveText, State }

type Reply = shown(Detail) | refused(CallError) | failed(error.Error)

fn reply(user: User, db: State, now: Now, id: Text) -> Reply {
  shown = games.one(user, db, now, id) catch failure {
    return match failure {
      CallError(refusal) => :refused(refusal)
      error.Error(fault) => :failed(fault)
    }
  }

  :shown(shown)
}

// Only an opponent learns anything of an address from a game, and only while it's in play.
pub fn hides_address(
  user: User,
  edit db: State,
  now: Now,
  id: Text,
  owner_id: Text,
  other: Address?,
) -> ProofOnly<Bool> fails nothing {
  claim result

  is_opponent = db.games.get(id) is some(game)
    and game.outcome is none
    and ((user.id == game.white_id and owner_id == game.black_id)
      or (user.id == game.black_id and owner_id == game.white_id))
  if is_opponent { return proof_only(true) }

  before = reply(user, db, now, id)
  match other {
    some(address) => db.addresses.put(owner_id, Private(owner_id, address))
    none => db.addresses.remove(owner_id)
  }

  proof_only(identical(before, reply(user, db, now, id)))
}

// Until a letter arrives, only its sender can tell what move is noted on it, or whether one is.
pub fn hides_move(
  user: User,
  edit db: State,
  now: Now,
  id: Text,
  game_id: Text,
  slot: Size,
  sender_id: Text,
  other: MoveText?,
) -> ProofOnly<Bool> fails nothing {
  claim result

  game = db.games.get(game_id) else return proof_only(true)
  is_sealed = game.outcome is none and slot + 1 >= game.dates.size
  is_own = user.id == sender_id or db.moves.get((game_id, slot))?.owner == user.id
  if not is_sealed or is_own { return proof_only(true) }

  before = reply(user, db, now, id)
  match other {
    some(move) => db.moves.put((game_id, slot), Private(sender_id, move))
    none => db.moves.remove((game_id, slot))
  }

  proof_only(identical(before, reply(user, db, now, id)))
}
