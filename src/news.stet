// Email about what can't wait for someone's next visit. Weeks may pass between a postal player's
// letters, and they could otherwise lose a game without hearing of the claim.
import error
import json { Json }
import smtp
import server/backend { Tx }
import server/jobs
import server/mail
import ./account { name_of }
import ./game { Game }
import ./mail_settings { Mailer }
import ./state { State, database }
import ./tournament { Tournament }
import ./wording { headline }

type Topic = game(Text) | tournament(Text)

Topic is Json { is_saved = true }

// It links to the details, so that nothing private is in the mail.
data Notice { user_id: Text, subject: Text, topic: Topic }

Notice is Json { is_saved = true }

data Notices {}

Notices is jobs.Queue {
  name = "notices"
  Value = Notice
}

pub fn tell_of_start(edit tx: Tx, id: Str, started: Tournament, first_day: Str) {
  for user_id in started.entrants {
    subject = "{started.terms.name} starts on {first_day}"
    Notices {}.add(edit tx, user_id, Notice { user_id, subject, topic: :tournament(id) })
  }
}

// Tells a game's players and its director what one of them has just done, as in "has resigned".
pub fn tell_of_game(db: State, edit tx: Tx, id: Str, game: Game, deed: Str) {
  subject = headline(db, tx.user_id, game, deed)
  for user_id in [game.white_id, game.black_id, db.tournament_of(game).director_id] {
    if user_id != tx.user_id {
      Notices {}.add(edit tx, user_id, Notice { user_id, subject, topic: :game(id) })
    }
  }
}

// Tells a player, their opponents in play and their director of a change to that player's leave.
pub fn tell_of_leave(db: State, edit tx: Tx, id: Str, player_id: Str, deed: Str) {
  saved = db.tournaments.get(id) else panic("a tournament that has started is never removed")
  subject = "{saved.terms.name}: {name_of(db, tx.user_id)} {deed}"
  var readers = Set.of([Text(player_id), copy saved.director_id])
  for game in db.games.all_with_key(it => it.playing, (id, player_id)).values() {
    readers.add(game.white_id)
    readers.add(game.black_id)
  }

  for user_id in readers {
    if user_id != tx.user_id {
      Notices {}.add(edit tx, user_id, Notice { user_id, subject, topic: :tournament(id) })
    }
  }
}

pub fn drop_waiting(edit tx: Tx, user_id: Str) { Notices {}.remove_for(edit tx, user_id) }

// Sends the notices until the server stops. account_mail.stet logs what's wrong with the settings.
pub fn send_all() {
  (mailer, site_url) = (mail_settings.mailer(), mail_settings.site_url()) catch _ { return }
  Notices {}.run_calls(
    database,
    :one_peer,
    job => send(mailer, site_url, job),
    options: keep_trying,
  )
}

fn send(mailer: Mailer, site_url: Href, job: jobs.Job<Notice>) {
  notice = job.value
  link: Href = match notice.topic {
    :game(id) => "{site_url}/games/{id}"
    :tournament(id) => "{site_url}/tournaments/{id}"
  }

  message = compose(mailer, notice.user_id, notice.subject, "{link}") else return
  require_sent(mail.try_send_smtp(mailer.relay, job.idempotency_key, message))
}

// For every queue of mail about play, which has to outlast an outage of any length.
pub const keep_trying = jobs.Options { give_up: :not_ever }

// Under `keep_trying`, `jobs.require_sent` would retry even a mail that's refused for good.
pub fn require_sent(verdict: error.Verdict<Text>) {
  if verdict is :give_up(refusal, _) { fail jobs.give_up(refusal) }
  jobs.require_sent(verdict)
}

// Returns none if its reader's account is gone or disabled.
pub fn compose(mailer: Mailer, user_id: Str, subject: Str, details: Str) -> smtp.Mail? {
  member = copy try database.members().get(user_id)
  if member.disabled { return none }
  address =
    smtp.Address.parse_international(member.name) else fail jobs.give_up(error.other("bad address"))
  smtp.Mail {
    sender: smtp.Mailbox { name: "Postal Chess Timekeeper", address: mailer.sender },
    to: [smtp.Mailbox { name: "", address }],
    subject,
    text: "{subject}.\n\n{details}\n",
  }
}
