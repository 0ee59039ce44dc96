// The email that tells a player that a letter is on its way, so that a lost one is noticed. This
// says who is told what, and src/play_mail.stet sends it.
import time { Date }
import server/backend { Tx, User }
import ../share/sides { move_at, side_at }
import ./access
import ./play_mail { AlertJob, queue_alert }
import ./saved_game { Game }
import ./state { State }
import ./wording { headline, spelled }

export query are_on(user: User, db: State) -> Bool { db.wants_alerts(user.id) }

export mutation turn(user: User, edit db: State, is_on: Bool) {
  db.alert_choices.put(user.id, is_on)
}

// Call this in the change that logs the postmark.
pub fn tell_of_postmark(edit db: State, edit tx: Tx, id: Str, game: Game, slot: Size, date: Date) {
  to_id = game.player_id(side_at(slot).other())
  if not db.wants_alerts(to_id) { return }
  subject = headline(db, tx.user_id, game, "posted move {move_at(slot)} on {spelled(date)}")
  moves = moves_so_far(db, id)
  queue_alert(edit db, edit tx, to_id, AlertJob { game_id: id, slot, subject, moves })
}

// As in "1. e4 e5 2. Nf3". The move on the letter that has just been posted is sealed, so this
// always stops before that.
fn moves_so_far(db: State, id: Str) -> Text {
  var written = List<Text>(), slot: Size = 1
  while access.opened_move(db, id, slot) is some(move) {
    written.push(if side_at(slot) is :white { "{move_at(slot)}. {move}" } else { move })
    slot += 2
  }

  written.join(" ")
}
