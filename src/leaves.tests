// Day 0 is Mar 1, 2027. Ann has White against Bo, and Black against Cy.
import tasks
import server/scenarios { TestClient, checkpoint, kill, start, wait }
import ../share/reading { Reading }
import ./cases
import ./entries
import ./games
import ./handover
import ./helpers/calendar { day, on, wait_days, wait_until }
import ./helpers/club {
  Club, book_leave, claim_win, club_with_ann_gone_west, club_with_booking, club_with_claim,
  grant_leave, opened, question, rule_on_claim, start_on, started_club,
}
import ./helpers/inbox { news_for }
import ./helpers/rows { spring_open }
import ./helpers/users { invited, own_id, player, set_profile, signed_in }
import ./main { play }
import ./results
import ./saved_tournament { Terms }
import ./time_claims
import ./tournaments

with scenarios

fn roster(club: Club, viewer: TestClient) -> Roster {
  viewer.send(Server.leaves.of_tournament(club.tournament_id))
}

fn anns_days_left(club: Club) -> List<Int> {
  roster(club, club.ann).balances.map(it => it.days_left)
}

// ## Booking

test "booked leave outlasts a restart, and puts off a claim by as many days" {
  play(() => {
    club = club_with_booking()
    expect anns_days_left(club) == [20, 30]
    wait_until(on(3, 15))
    kill()
    start([])
    expect club.days_used() == (9, 0) and club.summary().white.on_leave_until == on(3, 20)

    wait_until(on(4, 10))
    expect claim_win(club, club.bo) fails e and e.message.contains("30 of 30 days")
    wait_until(on(4, 11))
    claim_win(club, club.bo)
    expect club.last_case(club.bo).value.matter == :time(Reading { move: 1, used: 31, allowed: 30 })
  })
}

test "leave covers all of a player's games in one tournament, and play goes on" {
  play(() => {
    club = started_club()
    other_id = club.dora.send(Server.tournaments.open(spring_open))
    for entrant in [copy club.ann, copy club.bo] { entrant.send(Server.entries.enter(other_id)) }
    start_on(club.dora, other_id, day(0))
    wait_until(on(3, 5))
    book_leave(club, club.ann, on(3, 11), on(3, 20))

    second = club.in_game(white: club.cy, black: club.ann)
    for (game, number) in [
      (second, 7),
      (club, 11),
      (second, 12),
      (club, 13),
      (club, 17),
      (second, 22),
    ] {
      wait_until(day(number))
      game.log([number])
    }

    expect second.days_used() == (7, 3) and club.days_used() == (9, 4)
    expect anns_days_left(club) == [20, 30]
    expect club.ann.send(Server.games.of_tournament(other_id))[0].white.clock.used == 22
  })
}

test "a booking keeps to its limits, and each day counts against its own year" {
  play(() => {
    club = started_club()
    wait_until(on(3, 5))
    expect book_leave(club, club.ann, on(3, 5), on(3, 6)) fails e and e.message.contains("tomorrow")
    expect book_leave(club, club.ann, on(3, 12), on(3, 11)) fails e
      and e.message == "The last day can't be before the first."
    book_leave(club, club.ann, on(3, 11), on(3, 20))
    for (first, last) in [(20, 22), (9, 11), (12, 13), (10, 21)] {
      expect book_leave(club, club.ann, on(3, first), on(3, last)) fails e
        and e.message == "That overlaps the leave from Mar 11, 2027 to Mar 20, 2027."
    }

    book_leave(club, club.ann, on(3, 21), on(3, 21))
    expect book_leave(club, club.ann, on(12, 12), on(1, 10, year: 2028)) fails e
      and e.message == "That takes 20 days in 2027, and you have 19 left."
    expect book_leave(club, club.ann, on(12, 31), on(1, 31, year: 2028)) fails e
      and e.message == "That takes 31 days in 2028, and you have 30 left."
    book_leave(club, club.ann, on(12, 13), on(1, 10, year: 2028))
    expect anns_days_left(club) == [0, 20]

    (last, too_far) = (on(3, 4, year: 2028), on(3, 5, year: 2028))
    expect book_leave(club, club.ann, too_far, too_far) fails e and e.message.contains("365 days")
    book_leave(club, club.ann, last, last)
  })
}

test "only a player with a game in play books, and not before the first day" {
  play(() => {
    (dora, id) = opened()
    (ann, bo) = (player("Ann"), player("Bo"))
    for entrant in [copy ann, copy bo] { entrant.send(Server.entries.enter(id)) }
    booking = Server.leaves.book(id, day(9), day(9))
    expect ann.send(booking) fails e and e.kind is :forbidden
    start_on(dora, id, day(9))
    expect ann.send(Server.leaves.book(id, day(8), day(9))) fails e
      and e.message.contains("first day is Mar 10, 2027")
    ann.send(booking)

    bo.send(Server.results.resign(bo.send(Server.games.of_tournament(id))[0].id))
    for other in [dora, bo, player("Cy")] {
      expect other.send(booking) fails e and e.kind is :forbidden
      expect not other.send(Server.leaves.of_tournament(id)).may_book
    }
  })
}

test "a missing arrival can't be questioned until 14 days outside its recipient's leave" {
  play(() => {
    club = started_club()
    book_leave(club, club.bo, on(3, 6), on(3, 15))
    wait_until(on(3, 2))
    club.log([1])
    wait_until(on(3, 25))
    expect question(club, club.ann, 2) fails e and e.message.ends_with("leave doesn't count.")
    wait_until(on(3, 26))
    question(club, club.ann, 2)

    club.ann.send(Server.cases.withdraw(club.game_id, 0))
    book_leave(club, club.bo, on(4, 1), on(4, 2))
    wait_until(on(4, 10))
    expect question(club, club.ann, 2) fails e and e.message.ends_with("leave doesn't count.")
    wait_until(on(4, 11))
    question(club, club.ann, 2)
  })
}

test "a move west doesn't let a player book a day that they've been charged" {
  play(() => {
    club = started_club()
    wait_until(on(3, 10))
    club.log([9])
    set_profile(club.ann, "Honolulu", zone: "Pacific/Honolulu")
    expect book_leave(club, club.ann, on(3, 10), on(3, 12)) fails e
      and e.message.contains("time zone")
    expect club.days_used() == (9, 0) and anns_days_left(club) == [30, 30]
    book_leave(club, club.ann, on(3, 11), on(3, 12))
  })
}

test "of bookings that race for the same days, only as many are taken as the year allows" {
  play(() => {
    club = started_club()
    replies = tasks.map_index(4, i => {
      club.ann.post_call(Server.leaves.book(club.tournament_id, on(4 + i, 1), on(4 + i, 12)))
    })

    expect replies.count(reply => reply.status() == 200) == 2 and anns_days_left(club) == [6, 30]
  })
}

test "each opponent in play and the director hear of a booking, once" {
  play(() => {
    club = started_club(terms: Terms { ..spring_open, format: :double })
    wait(30s)
    since = checkpoint()
    book_leave(club, club.ann, on(3, 11), on(3, 20))
    booked = "Spring Open: Ann has booked leave from Mar 11, 2027 to Mar 20, 2027."
    for name in ["Bo", "Cy", "Dora"] { expect news_for(name, since) == [booked] }
    expect news_for("Ann", since).is_empty()
  })
}

test "an opponent whose game is over doesn't hear of a booking" {
  play(() => {
    club = started_club()
    club.bo.send(Server.results.resign(club.game_id))
    since = checkpoint()
    book_leave(club, club.ann, on(3, 11), on(3, 20))
    expect ["Bo", "Cy"].map(name => news_for(name, since).count(it => it.contains("leave")))
      == [0, 1]
  })
}

// ## Booking during a claim

const claimed_on_april_1 = "A claim on time was made against you on Apr 1, 2027. While it's open, you can't book that day or an earlier one."

test "a move west doesn't let a player book a day that an open claim counted" {
  play(() => {
    club = club_with_ann_gone_west()
    expect club.last_case(club.bo).value.matter == :time(Reading { move: 1, used: 31, allowed: 30 })
    expect book_leave(club, club.ann, on(4, 1), on(4, 10)) fails e
      and e.message == claimed_on_april_1
    book_leave(club, club.ann, on(4, 2), on(4, 10))
    expect club.days_used() == (30, 0)
    wait(2h)
    expect club.days_used() == (31, 0)
    rule_on_claim(club, :upheld)
  })
}

test "with no claim open, a day that a move west took off a running clock can be booked" {
  play(() => {
    fate = each("never made", "withdrawn", "dismissed", "lapsed")
    club = club_with_ann_gone_west(is_claimed: fate != "never made")
    if fate == "withdrawn" { club.bo.send(Server.cases.withdraw(club.game_id, 0)) }
    if fate == "dismissed" { rule_on_claim(club, :dismissed) }
    if fate == "lapsed" { club.bo.send(Server.results.resign(club.game_id)) }
    book_leave(club, club.ann, on(4, 1), on(4, 10))
    wait(2h)
    expect club.days_used() == (30, 0)
  })
}

test "a claim doesn't hold up its maker's booking, one in another tournament, or a grant" {
  play(() => {
    club = club_with_ann_gone_west()
    set_profile(club.bo, "Honolulu", zone: "Pacific/Honolulu")
    book_leave(club, club.bo, on(4, 1), on(4, 10))

    other_id = club.dora.send(Server.tournaments.open(spring_open))
    for entrant in [copy club.ann, copy club.bo] { entrant.send(Server.entries.enter(other_id)) }
    start_on(club.dora, other_id, on(4, 1))
    club.ann.send(Server.leaves.book(other_id, on(4, 1), on(4, 10)))

    grant_leave(club, on(4, 1), on(4, 10))
    wait(2h)
    expect club.days_used() == (30, 0)
  })
}

test "a booking has to begin after the latest claim in any of a player's games" {
  play(() => {
    club = started_club()
    second = club.in_game(white: club.cy, black: club.ann)
    second.log([0, 0])
    claims: List<(Club, TestClient)> = [(club, club.bo), (second, club.cy)]
    for (game, claimant) in if each(true, false) { claims.reversed() } else { claims } {
      wait_days(31)
      claim_win(game, claimant)
    }

    set_profile(club.ann, "Honolulu", zone: "Pacific/Honolulu")
    expect book_leave(club, club.ann, on(5, 2), on(5, 3)) fails e
      and e.message.contains("against you on May 2, 2027")
    book_leave(club, club.ann, on(5, 3), on(5, 3))
  })
}

// The claim goes by Bo's calendar, which is behind Ann's postmark.
test "a day that a claim counted can't be booked even if it's after the claim's own date" {
  play(() => {
    club = started_club()
    set_profile(club.bo, "Honolulu", zone: "Pacific/Honolulu")
    wait_until(on(4, 1))
    club.log([31])
    claim_win(club, club.bo)
    expect club.last_case(club.bo).value.raised_on == on(3, 31)
    set_profile(club.ann, "Honolulu", zone: "Pacific/Honolulu")
    expect book_leave(club, club.ann, on(4, 1), on(4, 10)) fails e
      and e.message.contains("time zone")
    rule_on_claim(club, :upheld)
  })
}

// ## Cancelling and ending

// Has someone cancel Ann's leave that begins on this day.
fn cancel_leave(club: Club, by: TestClient, first_day: Date) fails calls.CallError {
  by.send(Server.leaves.cancel(club.tournament_id, own_id(club.ann), seen_period(club, first_day)))
}

fn end_leave(club: Club, by: TestClient, first_day: Date) fails calls.CallError {
  by.send(Server.leaves.end(club.tournament_id, own_id(club.ann), seen_period(club, first_day)))
}

fn seen_period(club: Club, first_day: Date) -> Seen<Period> {
  periods = roster(club, club.cy).absences.map(it => it.period)
  Seen.of(periods.first_where(it => it.first_day == first_day) else panic("there's no such leave"))
}

test "unused days come back, and days that have come stay" {
  play(() => {
    club = club_with_booking()
    book_leave(club, club.ann, on(6, 1), on(6, 5))
    wait_until(on(3, 14))
    expect roster(club, club.ann).absences.map(it => (it.may_cancel, it.may_end))
      == [(false, true), (true, false)]
    expect end_leave(club, club.ann, on(6, 1)) fails e and e.message.contains("hasn't begun")

    since = checkpoint()
    end_leave(club, club.ann, on(3, 11))
    wait(30s)
    cancel_leave(club, club.ann, on(6, 1))
    expect anns_days_left(club) == [26, 30]
    expect news_for("Cy", since) == [
      "Spring Open: Ann has ended their leave from Mar 11, 2027 to Mar 20, 2027 early, on Mar 14, 2027.",
      "Spring Open: Ann has canceled their leave from Jun 1, 2027 to Jun 5, 2027.",
    ]

    wait_until(on(3, 16))
    expect club.days_used() == (11, 0) and club.summary().deadline == on(4, 4)
    expect cancel_leave(club, club.ann, on(3, 11)) fails e and e.message.contains("already begun")
    expect end_leave(club, club.ann, on(3, 11)) fails e
      and e.message.contains("no days still to come")
  })
}

test "nobody else cancels or ends leave that a player has booked" {
  play(() => {
    club = club_with_booking()
    book_leave(club, club.ann, on(6, 1), on(6, 5))
    wait_until(on(3, 14))
    for other in [copy club.bo, copy club.dora, signed_in("admin")] {
      expect cancel_leave(club, other, on(6, 1)) fails e and e.kind is :forbidden
      expect end_leave(club, other, on(3, 11)) fails e and e.kind is :forbidden
      expect roster(club, other).absences.all(it => not it.may_cancel and not it.may_end)
    }
  })
}

test "a screen that's out of date can't cancel leave that was booked afresh" {
  play(() => {
    club = club_with_booking()
    stale = Server.leaves.cancel(club.tournament_id, own_id(club.ann), seen_period(club, on(3, 11)))
    cancel_leave(club, club.ann, on(3, 11))
    expect club.ann.send(stale) fails e and e.kind is :not_found
    book_leave(club, club.ann, on(3, 11), on(3, 12))
    expect club.ann.send(stale) fails _
    expect anns_days_left(club) == [28, 30]
  })
}

test "a move west doesn't give back a day of leave that has come off a clock" {
  play(() => {
    (club, posted_on) = (club_with_booking(), each(10, 13))
    wait_until(day(posted_on))
    club.log([posted_on])
    set_profile(club.ann, "Honolulu", zone: "Pacific/Honolulu")
    if posted_on == 10 {
      expect cancel_leave(club, club.ann, on(3, 11)) fails e and e.message.contains("time zone")
    } else {
      expect end_leave(club, club.ann, on(3, 11)) fails e and e.message.contains("time zone")
    }

    expect club.days_used() == (9, 0) and anns_days_left(club) == [20, 30]
  })
}

// ## Special leave

test "a claim keeps what it quoted, but can't be upheld while a grant has the player in time" {
  play(() => {
    club = club_with_claim()
    grant_leave(club, on(3, 20), on(3, 24))
    expect club.last_case(club.bo).value.matter == :time(Reading { move: 1, used: 35, allowed: 30 })
    expect club.days_used() == (30, 0) and anns_days_left(club) == [30, 30]
    expect rule_on_claim(club, :upheld) fails e and e.message.contains("30 of 30 days")
    wait_days(1)
    rule_on_claim(club, :upheld)
  })
}

test "a claim can be upheld if a grant leaves the player a day over" {
  play(() => {
    club = club_with_claim()
    grant_leave(club, on(3, 20), on(3, 23))
    rule_on_claim(club, :upheld)
    expect club.summary().outcome?.winner == :black and club.days_used() == (31, 0)
  })
}

test "everyone hears the dates of special leave, and only the player and the director the reason" {
  play(() => {
    (club, admin, (ed, ed_id)) = (club_with_claim(), signed_in("admin"), invited("Ed", :director))
    wait(30s)
    since = checkpoint()
    grant_leave(club, on(3, 20), on(3, 24))
    granted = "Spring Open: Dora has granted Ann special leave from Mar 20, 2027 to Mar 24, 2027."
    for name in ["Ann", "Bo", "Cy"] { expect news_for(name, since) == [granted] }
    expect news_for("Dora", since).is_empty()
    expect not since.outgoing_calls("MAIL bo@example.com")[0].body.contains("hospital")

    period = Period { first_day: on(3, 20), last_day: on(3, 24), is_special: true }
    for i, viewer in [club.ann, club.dora, club.bo, club.cy, admin, ed] {
      [shown] = roster(club, viewer).absences else never
      expect shown.period == period and shown.reason == if i < 2 { "In hospital" } else { none }
    }

    admin.send(Server.handover.give(club.tournament_id, ed_id))
    expect [club.dora, ed].map(it => roster(club, it).absences[0].reason is none) == [true, false]
  })
}

test "only its own director grants leave in a tournament, and only to a player who is playing" {
  play(() => {
    (club, (ed, _)) = (started_club(), invited("Ed", :director))
    _ = ed.send(Server.tournaments.open(spring_open))
    granting = Server.leaves.grant(club.tournament_id, own_id(club.ann), day(3), day(4), "Flu")
    for other in [ed, signed_in("admin"), club.ann] {
      expect other.send(granting) fails e and e.kind is :forbidden
      expect roster(club, other).may_grant_to.is_empty()
    }

    for id in [club.game_id, club.in_game(white: club.cy, black: club.ann).game_id] {
      club.ann.send(Server.results.resign(id))
    }

    expect roster(club, club.dora).may_grant_to.map(it => it.name) == ["Bo", "Cy"]
    expect club.dora.send(granting) fails e and e.message == "That player has no game in play here."
  })
}

test "special leave goes back to the first day, and has a booking's other limits" {
  play(() => {
    club = club_with_booking()
    expect grant_leave(club, on(2, 28), on(3, 2)) fails e
      and e.message.contains("first day is Mar 1")
    expect grant_leave(club, on(3, 1), on(3, 11)) fails e and e.message.contains("overlaps")
    expect grant_leave(club, on(4, 1), on(3, 5, year: 2028)) fails e and e.message.contains("365")
    grant_leave(club, on(3, 1), on(3, 10))
    grant_leave(club, on(4, 1), on(3, 4, year: 2028))
    expect book_leave(club, club.ann, on(5, 1), on(5, 1)) fails e and e.message.contains("overlaps")
    expect club.days_used() == (0, 0) and anns_days_left(club) == [20, 30]
  })
}

test "the player or the director cancels or ends special leave, and its reason goes with it" {
  play(() => {
    club = started_club()
    by = each(copy club.ann, copy club.dora)
    wait_until(on(3, 5))
    grant_leave(club, on(3, 3), on(3, 9))
    grant_leave(club, on(4, 1), on(4, 9))
    expect cancel_leave(club, by, on(3, 3)) fails e and e.message.contains("already begun")
    expect cancel_leave(club, club.bo, on(4, 1)) fails e and e.kind is :forbidden
    end_leave(club, by, on(3, 3))
    cancel_leave(club, by, on(4, 1))
    book_leave(club, club.ann, on(4, 1), on(4, 1))
    expect roster(club, by).absences.map(it => (it.period.last_day, it.reason is none))
      == [(on(3, 5), false), (on(4, 1), true)]
  })
}

test "the player and their opponents hear when the director ends or cancels special leave" {
  play(() => {
    club = started_club()
    grant_leave(club, on(3, 11), on(3, 20))
    grant_leave(club, on(6, 1), on(6, 5))
    wait(30s)
    wait_until(on(3, 14))
    since = checkpoint()
    end_leave(club, club.dora, on(3, 11))
    wait(30s)
    cancel_leave(club, club.dora, on(6, 1))
    for name in ["Ann", "Bo", "Cy"] {
      expect news_for(name, since) == [
        "Spring Open: Dora has ended Ann's special leave from Mar 11, 2027 to Mar 20, 2027 early, on Mar 14, 2027.",
        "Spring Open: Dora has canceled Ann's special leave from Jun 1, 2027 to Jun 5, 2027.",
      ]
    }

    expect news_for("Dora", since).is_empty()
    wait_until(on(3, 21))
    expect club.days_used() == (16, 0)
  })
}

test "terms that give no leave allow only a grant, which leaves a finished game alone" {
  play(() => {
    club = started_club(terms: Terms { name: "Old", allowance: 30, places: 4, format: :single })
    second = club.in_game(white: club.cy, black: club.ann)
    expect not roster(club, club.ann).may_book
    expect book_leave(club, club.ann, day(5), day(5)) fails e and e.message.contains("have 0 left")
    second.log([0])
    wait_until(on(3, 2))
    second.log([1])
    wait_until(on(3, 30))
    club.cy.send(Server.results.resign(second.game_id))

    wait_until(on(4, 5))
    finished = club.cy.send(Server.games.one(second.game_id))
    grant_leave(club, on(3, 20), on(3, 24))
    expect club.cy.send(Server.games.one(second.game_id)) == finished
    expect finished.turns[1].leave_days == 0
    expect second.days_used() == (0, 28) and club.days_used() == (30, 0)
  })
}

test "if a grant races the ruling on a claim, the game is only lost with its days still charged" {
  play(() => {
    club = club_with_claim()
    ruling = Server.time_claims.rule(club.last_case(club.dora), :upheld, "Late.")
    granting = Server.leaves.grant(club.tournament_id, own_id(club.ann), day(3), day(7), "Flu")
    rulings_turn = each(0, 1)
    _ = tasks.map_index(2, i => {
      if i == rulings_turn { club.dora.post_call(ruling) } else { club.dora.post_call(granting) }
    })

    expect club.days_used().0 == if club.summary().outcome is none { 30 } else { 35 }
  })
}
