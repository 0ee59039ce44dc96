// Queues and sends the mail about play, which has to outlast an outage of any length. There are two
// kinds. News, from src/news.stet, may come twice after a fault. An alert about a postmark, from
// src/alerts.stet, goes once at most, so it has a queue of its own.
import error
import json { Json }
import logging
import smtp
import server/backend { Tx }
import server/jobs
import server/mail
import server/rules
import ./mail_settings { Mailer }
import ./state { Alert, State, database }

// The screen that a mail links to.
pub type Topic = game(Text) | tournament(Text)

Topic is Json { is_saved = true }

// Sends both kinds until the server stops.
pub fn add_senders(edit router: backend.Router) {
  router.background(() => send_all_news())
  router.background(() => send_all_alerts())
}

pub fn drop_waiting(edit db: State, edit tx: Tx, user_id: Str) {
  NewsQueue {}.remove_for(edit tx, user_id)
  AlertQueue {}.remove_for(edit tx, user_id)
  for key in db.alerts.all().keys() {
    if db.alerts.get(key)?.to_id == user_id { db.alerts.remove(key) }
  }
}

// ## News

// It links to the details, so that nothing private is in the mail.
data NewsJob { user_id: Text, subject: Text, topic: Topic }

NewsJob is Json { is_saved = true }

data NewsQueue {}

NewsQueue is jobs.Queue {
  name = "notices"  // Waiting mail is saved under this name, so it can't change.
  Value = NewsJob
}

pub fn queue_news(edit tx: Tx, user_id: Str, subject: Str, topic: Topic) {
  NewsQueue {}.add(edit tx, user_id, NewsJob { user_id, subject, topic })
}

fn send_all_news() {
  site = Site.from_settings() else return
  NewsQueue {}.run_calls(database, :one_peer, job => send_news(site, job), options: keep_trying)
}

fn send_news(site: Site, job: jobs.Job<NewsJob>) {
  news = job.value
  message = site.compose(news.user_id, news.subject, news.topic) else return
  require_sent(mail.try_send_smtp(site.mailer.relay, job.idempotency_key, message))
}

// ## Alerts

// The alert about the postmark in `slot`, as it was worded when that was logged. Its row in
// `db.alerts` says who it's for, and whether it may have gone.
pub data AlertJob { game_id: Text, slot: Int, subject: Text, moves: Text }

AlertJob is Json { is_saved = true }

data AlertQueue {}

AlertQueue is jobs.Queue {
  name = "postings"  // Waiting mail is saved under this name, so it can't change.
  Value = AlertJob
}

pub fn queue_alert(edit db: State, edit tx: Tx, user_id: Str, take alert: AlertJob) {
  db.alerts.insert((alert.game_id, alert.slot), Alert { to_id: user_id })
  AlertQueue {}.add(edit tx, user_id, alert)
}

fn send_all_alerts() {
  site = Site.from_settings() else return
  AlertQueue {}.run(
    database,
    :one_peer,
    job => send_alert(site, job),
    (db, _, alert, _) => { db.alerts.remove((alert.game_id, alert.slot)) },
    options: keep_trying,
  )
}

fn send_alert(site: Site, job: jobs.Job<AlertJob>) {
  alert = job.value
  row = database.state().alerts.get((alert.game_id, alert.slot)) else return
  if row.may_have_gone {
    return logging.warn("the email about a postmark may not have gone, and won't be sent again")
  }

  moves = if alert.moves.is_empty() { "" } else { "Moves so far: {alert.moves}\n\n" }
  message = site.compose(row.to_id, alert.subject, :game(alert.game_id), details: moves) else return

  // It's marked only once the relay has all but its last line, so a restart before then loses
  // nothing.
  var is_marked = false
  verdict = mail.try_send_smtp_if(site.mailer.relay, job.idempotency_key, message, confirm: () => {
    is_marked = true
    mark(alert, may_have_gone: true)
    true
  })

  // These verdicts mean that the relay didn't take it, so it can be tried again.
  if is_marked and verdict is :retry(_) | :busy(_) | :give_up(_, _) {
    mark(alert, may_have_gone: false)
  }

  require_sent(verdict)
}

fn mark(alert: AlertJob, may_have_gone: Bool) {
  database.change(rules.no_caller(), (db, _) => {
    _ = db.alerts.update((alert.game_id, alert.slot), it => { it.may_have_gone = may_have_gone })
  })
}

// ## What both kinds share

const keep_trying = jobs.Options { give_up: :not_ever }

// Under `keep_trying`, `jobs.require_sent` would retry even a mail that's refused for good.
fn require_sent(verdict: error.Verdict<Text>) {
  if verdict is :give_up(refusal, _) { fail jobs.give_up(refusal) }
  jobs.require_sent(verdict)
}

// How this site sends its mail, and where the links lead.
data Site { mailer: Mailer, url: Href }

// Returns none if the settings are wrong, which src/account_mail.stet logs.
fn Site.from_settings() -> Site? {
  Site { mailer: mail_settings.mailer(), url: mail_settings.site_url() } catch _ { return none }
}

fn Site.link(self, topic: Topic) -> Href {
  match topic {
    :game(id) => "{@url}/games/{id}"
    :tournament(id) => "{@url}/tournaments/{id}"
  }
}

// Any `details` go just before the link. Returns none if the reader's account is gone or disabled.
fn Site.compose(self, user_id: Str, subject: Str, topic: Topic, details: Str = "") -> smtp.Mail? {
  member = copy try database.members().get(user_id)
  if member.disabled { return none }
  address =
    smtp.Address.parse_international(member.name) else fail jobs.give_up(error.other("bad address"))
  smtp.Mail {
    sender: smtp.Mailbox { name: "Postal Chess Timekeeper", address: @mailer.sender },
    to: [smtp.Mailbox { name: "", address }],
    subject,
    text: "{subject}.\n\n{details}{@link(topic)}\n",
  }
}
