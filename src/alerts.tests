// Ann has White against Bo, and Bo has White against Cy.
import calls { Edit }
import tasks
import test_tabs
import server/scenarios {
  Checkpoint, checkpoint, kill, power_loss, set_peer, start, stored_rows, wait,
}
import ./dates
import ./helpers/calendar { day, on, wait_until }
import ./helpers/club { Club, book_leave, started_club }
import ./helpers/inbox { mail_for, news_for }
import ./main { play }
import ./moves
import ./results
import ./state { MoveText }

with scenarios

fn link(club: Club) -> Text { "https://app.example/games/{club.game_id}" }

// Starts the tournament, and waits until this day, by when its mail has gone.
fn club_on(date: Date) -> (Club, Checkpoint) {
  club = started_club()
  wait(30s)
  wait_until(date)
  (club, checkpoint())
}

const first_move = "Ann – Bo: Ann posted move 1 on Mar 2, 2027"

test "only the opponent is emailed about a postmark, even if the server restarts first" {
  play(() => {
    (club, since) = club_on(on(3, 4))
    is_restarted = each(true, false)
    if is_restarted { set_peer("smtp", :down) }
    club.log([1])
    if is_restarted {
      expect since.outgoing_calls("MAIL").is_empty()
      kill()
      set_peer("smtp", :ok)
      start([])
    }

    expect mail_for("Bo", since) == [(first_move, ["{first_move}.", link(club)])]
    expect since.outgoing_calls("MAIL").size == 1 and stored_rows("alerts").is_empty()
  })
}

test "a refused postmark, a repeat, a correction, a note and an arrival email nobody" {
  play(() => {
    (club, since) = club_on(on(3, 5))
    expect club.log([5]) fails e and e.message.contains("hasn't come yet")
    expect news_for("Bo", since).is_empty()
    posting = Server.dates.log(club.game_id, 1, on(3, 3))
    club.ann.send(posting)
    expect news_for("Bo", since) == ["Ann – Bo: Ann posted move 1 on Mar 3, 2027."]

    expect club.ann.send(posting) fails e and e.message == "You've already logged that date."
    _ = club.ann.send(Server.dates.correct(club.game_id, 1, Edit.of(on(3, 3), on(3, 2))))
    _ = club.ann.send(Server.moves.note(club.game_id, 1, Edit.of(none, "e4")))
    club.log([4])
    wait(1m)
    expect since.outgoing_calls("MAIL").size == 1
  })
}

test "a postmark that's sent from several screens at once emails once" {
  play(() => {
    (club, since) = club_on(on(3, 4))
    _ = tasks.map_index(4, _ => club.ann.post_call(Server.dates.log(club.game_id, 1, day(1))))
    expect news_for("Bo", since) == ["{first_move}."]
  })
}

// ## The moves so far

// On Mar 18, letters with these notes have all been posted and have arrived, on the first day.
fn club_with_notes(notes: [MoveText?]) -> (Club, Checkpoint) {
  club = started_club()
  for i, note in notes {
    (sender, reader) = if i % 2 == 0 { (club.ann, club.bo) } else { (club.bo, club.ann) }
    sender.send(Server.dates.log(club.game_id, 2 * i + 1, day(0), note))
    reader.send(Server.dates.log(club.game_id, 2 * i + 2, day(0)))
  }

  wait(30s)
  wait_until(on(3, 18))
  (club, checkpoint())
}

const anns_second = "Ann – Bo: Ann posted move 2 on Mar 12, 2027"

test "the email has the moves so far, and the same whatever is sealed in the new letter" {
  play(() => {
    (club, since) = club_with_notes(["e4", "e5"])
    note: MoveText? = each(none, some("Nf3"))
    club.ann.send(Server.dates.log(club.game_id, 5, on(3, 12), note))
    expect mail_for("Bo", since)
      == [(anns_second, ["{anns_second}.", "Moves so far: 1. e4 e5", link(club)])]
    expect since.places_reached("Nf3").is_empty()
  })
}

test "a first move that's noted stays sealed, so there's no line of moves" {
  play(() => {
    (club, since) = club_on(on(3, 4))
    club.ann.send(Server.dates.log(club.game_id, 1, on(3, 2), "Nf3"))
    expect mail_for("Bo", since) == [(first_move, ["{first_move}.", link(club)])]
  })
}

test "the moves stop before the first letter that has no note" {
  play(() => {
    var notes: List<MoveText?> = ["e4", "e5", "Nf3"]
    (missing, line) = each(
      (3, "Moves so far: 1. e4 e5 2. Nf3"),
      (2, "Moves so far: 1. e4 e5"),
      (1, "Moves so far: 1. e4"),
      (0, ""),
    )
    if missing < 3 { notes[missing] = none }
    (club, since) = club_with_notes(notes)
    club.log([17])
    subject = "Ann – Bo: Bo posted move 2 on Mar 18, 2027"
    lines: List<Text> = ["{subject}.", line, link(club)]
    expect mail_for("Ann", since) == [(subject, lines.filter(it => not it.is_empty()))]
  })
}

test "an email that's held up has the moves as they were when the postmark was logged" {
  play(() => {
    (club, since) = club_with_notes(["e4", "e5"])
    set_peer("smtp", :down)
    club.ann.send(Server.dates.log(club.game_id, 5, on(3, 12), "Nf3"))
    _ = club.ann.send(Server.moves.note(club.game_id, 1, Edit.of("e4", "d4")))
    club.log([17])
    set_peer("smtp", :ok)
    wait(1h)
    expect mail_for("Bo", since).map(it => it.1[1]) == ["Moves so far: 1. e4 e5"]
  })
}

// A line of a mail can't be over 998 bytes as it's sent.
test "moves are given as they're written, however long the line is" {
  play(() => {
    (club, since) = club_with_notes(List.filled(120, some(MoveText("♘g1–f3 <&> ="))))
    club.log([17])
    pairs = List.filled_by(60, i => "{i + 1}. ♘g1–f3 <&> = ♘g1–f3 <&> =")
    expect mail_for("Bo", since).map(it => it.1[1]) == ["Moves so far: {pairs.join(" ")}"]
  })
}

test "a line break or a control character in a note doesn't stop the email" {
  play(() => {
    (club, since) = club_with_notes(["e4\r\n.\r\n", "e5\r\u{0}"])
    club.log([11])
    expect mail_for("Bo", since).map(it => it.1.last()) == [some(link(club))]
  })
}

// ## Turning them off

test "turning these emails off outlasts a restart, and leaves all other mail alone" {
  play(() => {
    (club, since) = club_on(on(3, 4))
    club.bo.send(Server.alerts.turn(false))
    kill()
    start([])
    club.log([1])
    expect news_for("Bo", since).is_empty()

    club.in_game(white: club.bo, black: club.cy).log([2])
    expect news_for("Cy", since) == ["Bo – Cy: Bo posted move 1 on Mar 3, 2027."]
    club.ann.send(Server.results.resign(club.game_id))
    expect news_for("Bo", since) == ["Ann – Bo: Ann has resigned."]
  })
}

test "turning them on again sends nothing for an earlier letter, and leave makes no difference" {
  play(() => {
    (club, since) = club_on(on(3, 2))
    club.bo.send(Server.alerts.turn(false))
    club.log([1])
    club.bo.send(Server.alerts.turn(true))
    wait_until(on(3, 5))
    club.log([4, 4])
    book_leave(club, club.bo, on(3, 6), on(3, 15))
    expect news_for("Bo", since).is_empty()

    wait_until(on(3, 8))
    club.log([7, 7])
    expect news_for("Bo", since) == ["Ann – Bo: Ann posted move 2 on Mar 8, 2027."]
  })
}

test "an email that's waiting still goes if they're turned off afterward" {
  play(() => {
    (club, since) = club_on(on(3, 4))
    set_peer("smtp", :down)
    club.log([1])
    club.bo.send(Server.alerts.turn(false))
    set_peer("smtp", :ok)
    wait(1h)
    expect news_for("Bo", since) == ["{first_move}."]
  })
}

test "a player turns them off and on again on their account's screen" with test_tabs {
  play(() => {
    (club, box) = (started_club(), "Email me when a letter is on its way")
    tab = club.bo.open_tab("/account")
    expect tab.is_checked(box)
    for is_on in [false, true] {
      tab.click(box)
      expect tab.is_checked(box) == is_on
      tab.reload()
      expect tab.is_checked(box) == is_on
      expect [club.ann, club.bo].map(it => it.send(Server.alerts.are_on())) == [true, is_on]
    }
  })
}

// ## Faults

test "the email is tried again while the relay hasn't taken it" {
  play(() => {
    (club, since) = club_on(on(3, 4))
    set_peer("smtp", each(:down, :status(451)))
    club.log([1])
    wait(1h)
    set_peer("smtp", :ok)
    wait(1h)
    expect news_for("Bo", since) == ["{first_move}."]
  })
}

test "the email isn't sent again if the relay took it without saying so" {
  play(() => {
    (club, since) = club_on(on(3, 4))
    set_peer("smtp", each(:drop, :stall))
    club.log([1])
    wait(10s)
    if each(true, false) {
      power_loss()
      start([])
    }

    set_peer("smtp", :ok)
    wait(1h)
    expect news_for("Bo", since) == ["{first_move}."] and since.was_logged(unsure)
  })
}

const unsure = "the email about a postmark may not have gone"

test "whatever fails, a postmark emails once, or else the log says that it may not have" {
  set_time_limit(5m)
  play(() => {
    (club, since) = club_on(on(3, 4))
    posting = Server.dates.log(club.game_id, 1, day(1))
    simulate(() => {
      _ = club.ann.post_call(posting)
      wait(1s)
    })

    _ = club.ann.post_call(posting)
    expect club.summary().next_slot == 2
    wait(1h)
    sent = news_for("Bo", since)
    expect sent == ["{first_move}."] or (sent.is_empty() and since.was_logged(unsure))
  })
}
