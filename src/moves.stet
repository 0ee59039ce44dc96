// The move that a letter carries. Noting it is optional, and it's the letter that counts.
import calls { Edit }
import server/backend { User }
import server/private_rows { Private }
import ../share/sides { is_postmark }
import ./access
import ./state { MoveText, State }

// Adds, changes or removes the note on one of the user's own letters. `slot` is its postmark's.
export mutation note(
  user: User,
  edit db: State,
  id: Text,
  slot: Size,
  change: Edit<MoveText?>,
) -> MoveText? {
  game = access.game_to_date(db, user, id, slot)
  if not is_postmark(slot) or slot >= game.dates.size {
    fail calls.invalid("That letter hasn't been posted.")
  }

  move = change.over(access.noted_move(db, user, id, slot))
  match move {
    some(text) => db.moves.put((id, slot), Private(user.id, text))
    none => db.moves.remove((id, slot))
  }

  move
}
