// The email that tells a player that a letter is on its way, so that a lost one is noticed. Other
// mail may come twice after a fault, and this may not, so it has a queue of its own.
import json { Json }
import logging
import time { Date }
import server/backend { Tx, User }
import server/jobs
import server/mail
import server/rules
import ../share/sides { move_at, side_at }
import ./access
import ./game { Game }
import ./mail_settings { Mailer }
import ./news
import ./state { Alert, State, database }
import ./wording { headline, spelled }

export query are_on(user: User, db: State) -> Bool { db.wants_alerts(user.id) }

export mutation turn(user: User, edit db: State, is_on: Bool) {
  db.alert_choices.put(user.id, is_on)
}

// The alert about the postmark in `slot`, as it was worded when that was logged.
data Posting { game_id: Text, slot: Int, subject: Text, moves: Text }

Posting is Json { is_saved = true }

data Postings {}

Postings is jobs.Queue {
  name = "postings"
  Value = Posting
}

// Call this in the change that logs the postmark.
pub fn tell_of_postmark(edit db: State, edit tx: Tx, id: Str, game: Game, slot: Size, date: Date) {
  to_id = game.player_id(side_at(slot).other())
  if not db.wants_alerts(to_id) { return }
  subject = headline(db, tx.user_id, game, "posted move {move_at(slot)} on {spelled(date)}")
  db.alerts.insert((id, slot), Alert { to_id })
  Postings {}.add(edit tx, to_id, Posting {
    game_id: id,
    slot,
    subject,
    moves: moves_so_far(db, id),
  })
}

pub fn drop_waiting(edit db: State, edit tx: Tx, user_id: Str) {
  Postings {}.remove_for(edit tx, user_id)
  for key in db.alerts.all().keys() {
    if db.alerts.get(key)?.to_id == user_id { db.alerts.remove(key) }
  }
}

// As in "1. e4 e5 2. Nf3". The move on the letter that has just been posted is sealed, so this
// always stops before that.
fn moves_so_far(db: State, id: Str) -> Text {
  var written = List<Text>(), slot: Size = 1
  while access.opened_move(db, id, slot) is some(move) {
    written.push(if side_at(slot) is :white { "{move_at(slot)}. {move}" } else { move })
    slot += 2
  }

  written.join(" ")
}

// Sends the alerts until the server stops. account_mail.stet logs what's wrong with the settings.
pub fn send_all() {
  (mailer, site_url) = (mail_settings.mailer(), mail_settings.site_url()) catch _ { return }
  Postings {}.run(
    database,
    :one_peer,
    job => send(mailer, site_url, job),
    (db, _, posting, _) => { db.alerts.remove((posting.game_id, posting.slot)) },
    options: news.keep_trying,
  )
}

fn send(mailer: Mailer, site_url: Href, job: jobs.Job<Posting>) {
  posting = job.value
  alert = database.state().alerts.get((posting.game_id, posting.slot)) else return
  if alert.may_have_gone {
    return logging.warn("the email about a postmark may not have gone, and won't be sent again")
  }

  link: Href = "{site_url}/games/{posting.game_id}"
  moves = if posting.moves.is_empty() { "" } else { "Moves so far: {posting.moves}\n\n" }
  message = news.compose(mailer, alert.to_id, posting.subject, "{moves}{link}") else return

  // It's marked only once the relay has all but its last line, so a restart before then loses
  // nothing.
  var is_marked = false
  verdict = mail.try_send_smtp_if(mailer.relay, job.idempotency_key, message, confirm: () => {
    is_marked = true
    mark(posting, may_have_gone: true)
    true
  })

  // These verdicts mean that the relay didn't take it, so it can be tried again.
  if is_marked and verdict is :retry(_) | :busy(_) | :give_up(_, _) {
    mark(posting, may_have_gone: false)
  }

  news.require_sent(verdict)
}

fn mark(posting: Posting, may_have_gone: Bool) {
  database.change(rules.no_caller(), (db, _) => {
    _ = db.alerts.update((posting.game_id, posting.slot), it => {
      it.may_have_gone = may_have_gone
    })
  })
}
