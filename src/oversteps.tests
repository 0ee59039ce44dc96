// How long an overstep at move 10, 20 and so on can be claimed. Day 35 is April 5.
import calls { Edit }
import test_tabs { css }
import server/scenarios { TestClient, kill, start, wait }
import ../share/reading { Reading }
import ./cases
import ./dates
import ./games
import ./helpers/calendar { day, wait_days, wait_until }
import ./helpers/club {
  Club, claim_win, in_dispute, question, rule_on_claim, rule_on_date, started_club,
}
import ./main { play }

with scenarios

const five_days_over = Reading { move: 10, used: 35, allowed: 30 }

// It's day 35, and Ann has had Bo's ninth move since day 0. Her next postmark goes in slot 37.
fn club_at_move_10() -> Club {
  club = started_club()
  club.log(List.filled(36, 0))
  wait_days(35)
  club
}

// Waits for each of these days, and logs the game's next date on it.
fn log_on(club: Club, days: [Int]) fails calls.CallError {
  for number in days {
    wait_until(day(number))
    club.log([number])
  }
}

// Makes a claim, and returns the clock that it quotes.
fn claimed_clock(club: Club, player: TestClient) -> Reading fails calls.CallError {
  claim_win(club, player)
  :time(clock) = club.last_case(player).value.matter else panic("that's a claim")
  clock
}

// Ann is five days late with move 10, and keeps a date in dispute until Bo's reply has reached her.
fn club_after_a_dispute() -> Club {
  club = club_at_move_10()
  club.log([35])
  question(club, club.ann, 35)
  expect claim_win(club, club.bo) fails e and e.message == in_dispute
  log_on(club, [37, 38])
  wait_until(day(40))
  club.ann.send(Server.cases.withdraw(club.game_id, 0))
  club.log([40])
  club
}

test "an overstep that a dispute held off is claimed after the next allowance, and a restart" {
  play(() => {
    club = club_after_a_dispute()
    kill()
    start([])
    expect claimed_clock(club, club.bo) == five_days_over
    rule_on_claim(club, :upheld)
    expect club.summary().outcome?.winner == :black
  })
}

test "an overstep that was held off is given up by the next postmark" {
  play(() => {
    club = club_after_a_dispute()
    log_on(club, [41, 43])
    expect club.bo.send(Server.games.one(club.game_id)).claim_refusal is none
    log_on(club, [44])
    expect claim_win(club, club.bo) fails e and e.message.contains("36 of 60 days by move 11")
  })
}

test "an overstep that's given up lasts until the next allowance, and no ruling brings it back" {
  play(() => {
    club = club_at_move_10()
    log_on(club, [35, 37, 38])
    wait_until(day(39))
    expect club.bo.send(Server.games.one(club.game_id)).claim_refusal is none
    log_on(club, [40])
    expect claim_win(club, club.bo) fails e and e.message.contains("35 of 60 days by move 11")
    question(club, club.bo, 37)
    rule_on_date(club, day(36))
    expect claim_win(club, club.bo) fails e and e.message.contains("36 of 60 days by move 11")
  })
}

test "a false postmark that's put right after the next allowance is judged by its true day" {
  play(() => {
    club = club_at_move_10()
    club.log([29])
    log_on(club, [37, 38, 40])
    true_day = each(35, 30)
    if each(true, false) {
      question(club, club.bo, 37)
      rule_on_date(club, day(true_day))
    } else {
      _ = club.ann.send(Server.dates.correct(club.game_id, 37, Edit.of(day(29), day(true_day))))
    }

    if true_day == 35 {
      expect claimed_clock(club, club.bo) == five_days_over
    } else {
      expect claim_win(club, club.bo) fails e and e.message.contains("White isn't over time")
    }
  })
}

// Bo is five days late with move 10, and keeps a date in dispute until Ann's move 11 reaches him.
fn club_after_blacks_dispute() -> Club {
  club = started_club()
  club.log(List.filled(38, 0))
  log_on(club, [35])
  question(club, club.bo, 37)
  log_on(club, [37, 38])
  wait_until(day(40))
  club.bo.send(Server.cases.withdraw(club.game_id, 0))
  club.log([40])
  club
}

test "Black's overstep is kept too, and a new dispute holds off the ruling on it" {
  play(() => {
    club = club_after_blacks_dispute()
    expect claimed_clock(club, club.ann) == five_days_over
    question(club, club.bo, 41)
    expect rule_on_claim(club, :upheld) fails e and e.message == in_dispute
    rule_on_date(club, none)
    rule_on_claim(club, :upheld)
    expect club.summary().outcome?.winner == :white
  })
}

test "of several oversteps a claim is about the latest, and a postmark gives them all up" {
  play(() => {
    club = club_at_move_10()
    club.log([35])
    question(club, club.ann, 35)
    club.log(List.filled(39, 35))
    log_on(club, [62])
    club.log(List.filled(41, 62))
    rule_on_date(club, none)

    // It's Bo's move 30, and Ann is in time for hers.
    expect claimed_clock(club, club.bo) == Reading { move: 20, used: 62, allowed: 60 }
    rule_on_claim(club, :dismissed)
    log_on(club, [63])
    expect claim_win(club, club.bo) fails e and e.message.contains("62 of 90 days by move 30")
  })
}

test "giving up one overstep doesn't give up an earlier one that the dates were hiding" {
  play(() => {
    club = club_at_move_10()
    club.log([29] + List.filled(39, 35))
    log_on(club, [70])
    club.log([70, 70, 70])
    expect claim_win(club, club.bo) fails e and e.message.contains("64 of 90 days by move 21")
    question(club, club.bo, 37)
    rule_on_date(club, day(35))
    expect claimed_clock(club, club.bo) == five_days_over
  })
}

test "a claim stays good though its maker plays on, but can't be made again" {
  play(() => {
    club = club_after_a_dispute()
    claim_win(club, club.bo)
    log_on(club, [41, 43, 44])
    if each(true, false) { return rule_on_claim(club, :upheld) }
    rule_on_claim(club, :dismissed)
    expect claim_win(club, club.bo) fails e and e.message.contains("36 of 60 days by move 11")
  })
}

// ## On the page

test "the desk and the game's screen offer a claim on an earlier move" with test_tabs {
  play(() => {
    club = club_after_a_dispute()
    desk = club.bo.open_tab("/")
    expect desk.texts(css("#to-claim a, #to-claim .badge"))
      == ["Ann – Bo", "You can claim a win on time"]
    expect desk.count(css("#waiting")) == 0

    bo = club.open_game(club.bo)
    expect bo.texts(css(".claim p")) == [
      "Ann was 5 days over the allowance at move 10. Your claim would quote 35 of 30 days by move 10.",
    ]
    bo.click("Claim a win on time")
    bo.click("Send the claim")
    expect bo.is_visible("Raised on Apr 10, 2027. Ann had used 35 of 30 days by move 10.")
    wait(5s)
    expect desk.texts(css("#to-claim a, #waiting .badge")) == ["Claim on time"]
  })
}

test "a game that can be claimed keeps its envelope while there's a date to log" with test_tabs {
  play(() => {
    club = club_after_a_dispute()
    log_on(club, [41])
    desk = club.bo.open_tab("/")
    expect desk.texts(css("#arriving .badge")) == ["You can claim a win on time"]
    expect desk.count(css("#to-claim")) == 0
  })
}

const warning = "Logging this postmark gives up your claim that Ann was over time at move 10."

test "the postmark form warns of what it gives up, unless the claim has been made" with test_tabs {
  play(() => {
    club = club_after_a_dispute()
    log_on(club, [41, 43])
    (desk, bo) = (club.bo.open_tab("/"), club.open_game(club.bo))
    expect desk.texts(css(".log .alert")) == [warning] and bo.texts(css(".log .alert")) == [warning]
    if each(true, false) {
      bo.click("Claim a win on time")
      bo.click("Send the claim")
      expect bo.count(css(".log .alert")) == 0
    }

    bo.click("Log postmark")
    expect club.summary().next_slot == 44 and bo.count(css(".claim")) == 0
  })
}

test "a player who is warned at move 10 is offered the claim until their reply arrives"
    with test_tabs {
  play(() => {
    club = club_at_move_10()
    log_on(club, [35, 37])
    wait_until(day(38))
    bo = club.open_game(club.bo)
    expect bo.texts(css(".log .alert"))
      == ["{warning} You can still claim until this letter's arrival is logged, but not after."]
    bo.click("Log postmark")
    expect bo.is_visible("Claim a win on time")
    club.log([38])
    wait(5s)
    expect bo.count(css(".claim")) == 0
  })
}

test "there's no warning during a dispute, and no postmark if that ended unseen" with test_tabs {
  play(() => {
    club = club_at_move_10()
    club.log([35])
    question(club, club.ann, 35)
    log_on(club, [37])
    bo = club.open_game(club.bo)
    expect bo.count(css(".log .alert")) == 0

    bo.set_network(:late_request(5s))
    bo.click("Log postmark")
    is_withdrawn = each(true, false)
    if is_withdrawn { club.ann.send(Server.cases.withdraw(club.game_id, 0)) }
    bo.set_network(:ok)
    wait(45s)
    if is_withdrawn {
      expect club.summary().next_slot == 39 and bo.has_text(css(".log"), warning)
      expect bo.has_text(css(".log"), "Look again first.")
      bo.click("Log postmark")
    }

    expect club.summary().next_slot == 40
  })
}

test "the director isn't offered a win on time until a dispute is settled" with test_tabs {
  play(() => {
    club = club_after_blacks_dispute()
    claim_win(club, club.ann)
    question(club, club.bo, 41)
    dora = club.open_game(club.dora)
    expect dora.texts(css(".ruling fieldset label"))
      == ["The date stands", "Change the date", "Play goes on"]
    expect dora.count(css(".ruling .alert")) == 1
      and dora.has_text(css(".ruling .alert"), "in dispute. Settle it first")

    rule_on_date(club, none)
    wait(5s)
    expect dora.count(css(".ruling .alert")) == 0
    dora.click("Ann wins on time")
    dora.type("Your reasons", "By the dates.")
    dora.click("Give the ruling")
    dora.click("End the game")
    expect club.summary().outcome?.winner == :white
  })
}
