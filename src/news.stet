// Email about what can't wait for someone's next visit. Weeks may pass between a postal player's
// letters, and they could otherwise lose a game without hearing of the claim. This says who is told
// what, and src/play_mail.stet sends it.
import server/backend { Tx }
import ./account { name_of }
import ./play_mail { queue_news }
import ./saved_game { Game }
import ./saved_tournament { Tournament }
import ./state { State }
import ./wording { headline }

pub fn tell_of_start(edit tx: Tx, id: Str, started: Tournament, first_day: Str) {
  subject = "{started.terms.name} starts on {first_day}"
  for user_id in started.entrants { queue_news(edit tx, user_id, subject, :tournament(id)) }
}

// Tells a game's players and its director what one of them has just done, as in "has resigned".
pub fn tell_of_game(db: State, edit tx: Tx, id: Str, game: Game, deed: Str) {
  subject = headline(db, tx.user_id, game, deed)
  for user_id in [game.white_id, game.black_id, db.tournament_of(game).director_id] {
    if user_id != tx.user_id { queue_news(edit tx, user_id, subject, :game(id)) }
  }
}

// Tells a player, their opponents in play and their director of a change to that player's leave.
pub fn tell_of_leave(db: State, edit tx: Tx, id: Str, player_id: Str, deed: Str) {
  saved = db.tournaments.get(id) else panic("a tournament that has started is never removed")
  subject = "{saved.terms.name}: {name_of(db, tx.user_id)} {deed}"
  var readers = Set.of([Text(player_id), copy saved.director_id])
  for game in db.games.all_with_key(it => it.playing, (id, player_id)).values() {
    readers.add(game.white_id)
    readers.add(game.black_id)
  }

  for user_id in readers {
    if user_id != tx.user_id { queue_news(edit tx, user_id, subject, :tournament(id)) }
  }
}
