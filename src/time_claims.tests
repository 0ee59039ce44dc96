import calls { Edit }
import tasks
import server/scenarios
import ../share/reading { Reading }
import ./dates
import ./helpers/calendar { day, wait_days }
import ./helpers/club {
  claim_win, club_with_bo_late, in_dispute, question, rule_on_claim, rule_on_date, started_club,
}
import ./helpers/users { set_profile }
import ./main { play }

with scenarios

const in_time = "Black isn't over time, having used 30 of 30 days by move 1."

test "a claim is refused on the last day, and wins on the day after" {
  play(() => {
    club = started_club()
    wait_days(35)
    club.log([1, 5])
    expect claim_win(club, club.ann) fails e and e.message == in_time
    wait_days(1)
    expect claim_win(club, club.bo) fails e and e.message.contains("White isn't over time")
    claim_win(club, club.ann)
    expect club.summary().outcome is none

    rule_on_claim(club, :upheld)
    expect club.summary().outcome == Outcome { winner: :white, ending: :time, ended_on: day(36) }
    wait_days(9)
    expect club.days_used() == (1, 31)
    expect club.log([36]) fails e and e.message == "This game is over."
  })
}

test "a letter that's in the mail for months is no ground for a claim" {
  play(() => {
    club = started_club()
    club.log([0])
    wait_days(80)
    expect claim_win(club, each(copy club.ann, copy club.bo)) fails e
      and e.message.contains("0 of 30 days")
  })
}

test "a claim is refused while either player's date is in dispute" {
  play(() => {
    club = club_with_bo_late()
    if each(true, false) { question(club, club.bo, 1) } else { question(club, club.ann, 2) }
    expect claim_win(club, club.ann) fails e and e.message == in_dispute
    rule_on_date(club, none)
    claim_win(club, club.ann)
  })
}

test "a claim can't be upheld once a date is questioned, or a postmark shows that it was in time" {
  play(() => {
    club = club_with_bo_late()
    claim_win(club, club.ann)
    question(club, club.bo, 1)
    expect rule_on_claim(club, :upheld) fails e and e.message == in_dispute
    rule_on_date(club, none)

    club.log([35])
    expect rule_on_claim(club, :upheld) fails e and e.message == in_time
    rule_on_claim(club, :dismissed)
    expect club.summary().outcome is none
  })
}

test "a late player can't escape by posting their tenth move, or by changing a date" {
  play(() => {
    club = started_club()
    wait_days(40)
    club.log(List.filled(38, 0) + [31])
    claim_win(club, club.ann)
    correcting = Server.dates.correct(club.game_id, 39, Edit.of(day(31), day(30)))
    expect club.bo.send(correcting) fails e and e.message.contains("claim on time")

    // The claim was made in time, so it outlasts the start of Bo's next ten moves.
    club.log([35, 36, 40])
    expect club.summary().black.clock.allowed == 60
    expect club.last_case(club.dora).value.clock_now == Reading { move: 10, used: 31, allowed: 30 }
    rule_on_claim(club, :upheld)
  })
}

test "an overstep that was played on past can't be claimed once the next ten moves have begun" {
  play(() => {
    club = started_club()
    wait_days(40)
    club.log(List.filled(38, 0) + [31, 35, 36, 40])
    expect claim_win(club, club.ann) fails e and e.message.contains("31 of 60 days by move 11")
  })
}

test "only a player claims, once a day, and only the director rules" {
  play(() => {
    club = club_with_bo_late()
    expect claim_win(club, club.cy) fails e and e.kind is :forbidden
    claim_win(club, club.ann)
    expect claim_win(club, club.ann) fails e and e.message == "Your claim is with the director."
    expect club.ann.send(
      Server.time_claims.rule(club.last_case(club.ann), :upheld, "Mine.")
    ) fails e and e.kind is :forbidden
    expect rule_on_date(club, none) fails e and e.message == "That isn't a question about a date."

    club.ann.send(Server.cases.withdraw(club.game_id, 0))
    expect rule_on_claim(club, :upheld) fails e and e.message == "That has been withdrawn."
    expect claim_win(club, club.ann) fails e and e.message == "You've already made a claim today."
    wait_days(1)
    claim_win(club, club.ann)
  })
}

// Each claim mails two people, and stops both players from correcting a date.
test "a change of time zone doesn't give a player another claim for the day" {
  play(() => {
    club = club_with_bo_late()
    club.log([36])
    claim_win(club, club.ann)
    club.ann.send(Server.cases.withdraw(club.game_id, 0))
    set_profile(club.ann, "Honolulu", zone: "Pacific/Honolulu")
    expect claim_win(club, club.ann) fails e and e.message == "You've already made a claim today."
  })
}

test "if a ruling races a postmark that was in time, exactly one of them counts" {
  play(() => {
    club = club_with_bo_late()
    claim_win(club, club.ann)
    ruling = Server.time_claims.rule(club.last_case(club.dora), :upheld, "Late.")
    logging = Server.dates.log(club.game_id, 3, day(20))
    directors_turn = each(0, 1)
    replies = tasks.map_index(2, i => {
      if i == directors_turn { club.dora.post_call(ruling) } else { club.bo.post_call(logging) }
    })

    expect replies.count(reply => reply.status() == 200) == 1
    expect club.days_used().1 == if club.summary().outcome is none { 15 } else { 31 }
  })
}
