// The mail that a person has been sent. Each of these first waits for any that's on its way.
import server/scenarios { Checkpoint, OutgoingCall, wait }
import ./users { email_of }

// The first line of each mail.
pub fn news_for(name: Str, since: Checkpoint) -> List<Text> {
  sent_to(name, since).map(sent => Text(sent.body.lines()[0]))
}

// The subject of each mail, and the lines of its text.
pub fn mail_for(name: Str, since: Checkpoint) -> List<(Text, List<Text>)> {
  sent_to(name, since).map(sent => {
    (sent.header("subject"), sent.body.lines().filter(it => not it.is_blank()).map(it => Text(it)))
  })
}

fn sent_to(name: Str, since: Checkpoint) -> List<OutgoingCall> {
  wait(30s)
  since.outgoing_calls("MAIL {email_of(name)}")
}
