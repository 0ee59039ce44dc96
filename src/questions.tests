import calls { Edit }
import server/scenarios { wait }
import ./helpers/calendar { day, wait_days }
import ./helpers/club { Club, question, rule_on_date, started_club }
import ./helpers/users { invited, set_profile }
import ./main { play }

with scenarios

// Ann posted on day 2, and Bo says that it reached him on day 9. It's now day 12.
fn club_in_play() -> Club {
  club = started_club()
  wait_days(12)
  club.log([2, 9])
  club
}

test "a date that the director changes moves the clock, and is then final" {
  play(() => {
    club = club_in_play()
    question(club, club.ann, 2)
    expect club.summary().is_disputed
    expect rule_on_date(club, day(1)) fails e
      and e.message.contains("can't arrive before it was sent")
    expect rule_on_date(club, day(13)) fails e and e.message.contains("hasn't come yet")
    expect rule_on_date(club, day(9)) fails e and e.message.contains("Change it, or let it stand.")

    rule_on_date(club, day(5))
    expect club.days_used() == (2, 7) and not club.summary().is_disputed
    correcting = Server.dates.correct(club.game_id, 2, Edit.of(day(5), day(9)))
    expect club.bo.send(correcting) fails e and e.message == "The director has ruled on that date."
    expect question(club, club.ann, 2) fails e
      and e.message == "The director has ruled on that date."
    expect rule_on_date(club, day(6)) fails e and e.message.contains("already ruled")
  })
}

test "the director can set a day that has come for its player, though not yet for her" {
  play(() => {
    club = club_in_play()
    set_profile(club.bo, "Kiritimati", zone: "Pacific/Kiritimati")
    wait(2h)
    question(club, club.ann, 2)
    expect rule_on_date(club, day(14)) fails e and e.message.contains("hasn't come yet")
    rule_on_date(club, day(13))
    expect club.days_used() == (2, 0)
  })
}

test "a date can't be corrected while it's in dispute, but play goes on" {
  play(() => {
    club = club_in_play()
    question(club, club.ann, 2)
    correcting = Server.dates.correct(club.game_id, 2, Edit.of(day(9), day(8)))
    expect club.bo.send(correcting) fails e and e.message == "That date is in dispute."
    expect question(club, club.ann, 2) fails e and e.message == "That date is in dispute."
    club.log([10])
    rule_on_date(club, none)
    expect club.days_used() == (2, 1)
  })
}

test "a question that's withdrawn can only be raised again if the date changes" {
  play(() => {
    club = club_in_play()
    question(club, club.ann, 2)
    withdrawing = Server.cases.withdraw(club.game_id, 0)
    expect club.bo.send(withdrawing) fails e and e.kind is :forbidden
    club.ann.send(withdrawing)
    expect question(club, club.ann, 2) fails e and e.message.contains("already questioned")

    _ = club.bo.send(Server.dates.correct(club.game_id, 2, Edit.of(day(9), day(11))))
    behind = Seen.of(Question { slot: 2, logged: day(9) })
    expect club.ann.send(Server.questions.raise(club.game_id, behind, "No.")) fails e
      and e.code == "changed_elsewhere"
    question(club, club.ann, 2)

    // Changing it back doesn't put it out of reach.
    club.ann.send(Server.cases.withdraw(club.game_id, 1))
    _ = club.bo.send(Server.dates.correct(club.game_id, 2, Edit.of(day(11), day(9))))
    question(club, club.ann, 2)
  })
}

test "only the opponent questions a date, and only this tournament's director rules" {
  play(() => {
    club = club_in_play()
    expect question(club, club.bo, 2) fails e and e.message.contains("That's your own date")
    expect question(club, club.bo, 0) fails e and e.message == "The start was set by the director."
    expect question(club, club.ann, 3) fails e and e.message == "That date hasn't been logged yet."
    for other in [copy club.cy, copy club.dora] {
      expect question(club, other, 2) fails e and e.kind is :forbidden
    }

    question(club, club.ann, 2)
    for other in [
      copy club.ann,
      copy club.bo,
      invited("Ed", :director).0,
      invited("Flo", :admin).0,
    ] {
      ruling = Server.questions.rule(club.last_case(other), :upheld, day(5), "Because.")
      expect other.send(ruling) fails e and e.kind is :forbidden
    }
  })
}

test "the director can't rule without having seen the answer, which is given once" {
  play(() => {
    club = club_in_play()
    question(club, club.ann, 2)
    (unanswered, answering) =
      (club.last_case(club.dora), Server.cases.answer(club.game_id, 0, "I was away."))
    expect club.ann.send(answering) fails e and e.kind is :forbidden
    club.bo.send(answering)
    expect club.bo.send(answering) fails e and e.message == "You've already answered that."
    expect club.dora.send(Server.questions.rule(unanswered, :upheld, day(5), "No answer.")) fails e
      and e.code == "changed_elsewhere"
  })
}

test "a player can't stop their clock for good by never logging an arrival" {
  play(() => {
    club = started_club()
    club.log([0])
    wait_days(13)
    expect question(club, club.ann, 2) fails e and e.message.contains("Give the mail 14 days")
    wait_days(1)
    question(club, club.ann, 2)
    rule_on_date(club, none)
    expect question(club, club.ann, 2) fails e and e.message.contains("Give the mail 14 days")

    wait_days(14)
    question(club, club.ann, 2)
    rule_on_date(club, day(20))
    expect club.days_used() == (0, 8)
  })
}
