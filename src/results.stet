// The ways for a game to end other than on time.
import calls { Seen }
import server/backend { Tx, User }
import ../share/sides { Side }
import ./access
import ./news
import ./saved_case { Remark }
import ./saved_game { Ending, Game, Outcome }
import ./state { State }

// A player who has been checkmated resigns too.
export mutation resign(user: User, edit db: State, edit tx: Tx, id: Text) {
  (game, side) = access.game_to_play(db, user, id)
  news.tell_of_game(db, edit tx, id, game, "has resigned")
  finish(edit db, tx.now, id, game, side.other(), :resignation)
}

export mutation offer_draw(user: User, edit db: State, id: Text) {
  (game, side) = access.game_to_play(db, user, id)
  if game.draw_offer == side.other() {
    fail calls.invalid("Your opponent has already offered a draw, which you can accept.")
  }

  db.games.put(id, Game { ..game, draw_offer: side })
}

// Withdraws or declines the offer that `offered_by` made, and leaves any other.
export mutation drop_offer(user: User, edit db: State, id: Text, offered_by: Side) {
  (game, _) = access.game_to_play(db, user, id)
  if game.draw_offer == offered_by { db.games.put(id, Game { ..game, draw_offer: none }) }
}

export mutation accept_draw(user: User, edit db: State, edit tx: Tx, id: Text) {
  (game, side) = access.game_to_play(db, user, id)
  if game.draw_offer != side.other() {
    fail calls.invalid("Your opponent isn't offering a draw now.")
  }

  news.tell_of_game(db, edit tx, id, game, "has agreed to a draw")
  finish(edit db, tx.now, id, game, none, :agreement)
}

// For a game that the players can't finish, as when one of them has left. `seen_slot` stops it
// if they turn out to be playing after all.
export mutation adjudicate(
  user: User,
  edit db: State,
  edit tx: Tx,
  id: Text,
  seen_slot: Seen<Size>,
  award: Award,
  reasons: Remark,
) {
  game = access.game_to_direct(db, user, id)
  seen_slot.check_unchanged(
    game.dates.size,
    "A date has just been logged in this game. Look again first.",
  )
  news.tell_of_game(db, edit tx, id, game, "has adjudicated the game")
  finish(edit db, tx.now, id, game, winner_by(award), :adjudication(reasons))
}

// A draw is a case of its own, so that a form that's left blank can't mean one.
pub type Award = white | black | draw

table winner_by(award: Award) -> Side? {
  :white => some(:white)
  :black => some(:black)
  :draw  => none
}

fn finish(edit db: State, now: Moment, id: Str, game: Game, winner: Side?, ending: Ending) {
  outcome = Outcome { winner, ending, ended_on: db.today_in(game, now) }
  db.games.put(id, Game { ..game, outcome })
}
