// How long an overstep at move 10, 20 and so on can be claimed. Day 35 is April 5.
import calls { Edit }
import time
import server/scenarios { TestClient, kill, start }
import ./cases
import ./clock { Reading, day }
import ./club { Club, started_club, wait_days }
import ./dates
import ./main { play }
import ./questions { question, rule_on_date }
import ./time_claims { claim_win, rule_on_claim }
import ./games

with scenarios

const in_dispute = "A date in this game is in dispute. That has to be settled first."
const five_days_over = Reading { move: 10, used: 35, allowed: 30 }

// It's day 35, and Ann has had Bo's ninth move since day 0. Her next postmark goes in slot 37.
fn club_at_move_10() -> Club {
  club = started_club()
  club.log(List.filled(36, 0))
  wait_days(35)
  club
}

// Waits for each of these days, and logs the game's next date on it.
fn log_on(club: Club, days: [Int]) fails calls.CallError {
  for number in days {
    wait_until(number)
    club.log([number])
  }
}

fn wait_until(number: Int) {
  days = time.days_between(time.date(Clock.now()), day(number))
  if days > 0 { wait_days(days) }
}

// Makes a claim, and returns the clock that it quotes.
fn claimed_clock(club: Club, player: TestClient) -> Reading fails calls.CallError {
  claim_win(club, player)
  :time(clock) = club.last_case(player).value.matter else panic("that's a claim")
  clock
}

// Ann is five days late with move 10, and keeps a date in dispute until Bo's reply has reached her.
fn club_after_a_dispute() -> Club {
  club = club_at_move_10()
  club.log([35])
  question(club, club.ann, 35)
  expect claim_win(club, club.bo) fails e and e.message == in_dispute
  log_on(club, [37, 38])
  wait_until(40)
  club.ann.send(Server.cases.withdraw(club.game_id, 0))
  club.log([40])
  club
}

test "an overstep that a dispute held off is claimed after the next allowance, and a restart" {
  play(() => {
    club = club_after_a_dispute()
    kill()
    start([])
    expect claimed_clock(club, club.bo) == five_days_over
    rule_on_claim(club, :upheld)
    expect club.summary().outcome?.winner == :black
  })
}

test "an overstep that was held off is given up by the next postmark" {
  play(() => {
    club = club_after_a_dispute()
    log_on(club, [41, 43])
    expect club.bo.send(Server.games.one(club.game_id)).claim_refusal is none
    log_on(club, [44])
    expect claim_win(club, club.bo) fails e and e.message.contains("36 of 60 days by move 11")
  })
}

test "an overstep that's given up lasts until the next allowance, and no ruling brings it back" {
  play(() => {
    club = club_at_move_10()
    log_on(club, [35, 37, 38])
    wait_until(39)
    expect club.bo.send(Server.games.one(club.game_id)).claim_refusal is none
    log_on(club, [40])
    expect claim_win(club, club.bo) fails e and e.message.contains("35 of 60 days by move 11")
    question(club, club.bo, 37)
    rule_on_date(club, day(36))
    expect claim_win(club, club.bo) fails e and e.message.contains("36 of 60 days by move 11")
  })
}

test "a false postmark that's put right after the next allowance is judged by its true day" {
  play(() => {
    club = club_at_move_10()
    club.log([29])
    log_on(club, [37, 38, 40])
    true_day = each(35, 30)
    if each(true, false) {
      question(club, club.bo, 37)
      rule_on_date(club, day(true_day))
    } else {
      _ = club.ann.send(Server.dates.correct(club.game_id, 37, Edit.of(day(29), day(true_day))))
    }

    if true_day == 35 {
      expect claimed_clock(club, club.bo) == five_days_over
    } else {
      expect claim_win(club, club.bo) fails e and e.message.contains("White isn't over time")
    }
  })
}

// Bo is five days late with move 10, and keeps a date in dispute until Ann's move 11 reaches him.
fn club_after_blacks_dispute() -> Club {
  club = started_club()
  club.log(List.filled(38, 0))
  log_on(club, [35])
  question(club, club.bo, 37)
  log_on(club, [37, 38])
  wait_until(40)
  club.bo.send(Server.cases.withdraw(club.game_id, 0))
  club.log([40])
  club
}

test "Black's overstep is kept too, and a new dispute holds off the ruling on it" {
  play(() => {
    club = club_after_blacks_dispute()
    expect claimed_clock(club, club.ann) == five_days_over
    question(club, club.bo, 41)
    expect rule_on_claim(club, :upheld) fails e and e.message == in_dispute
    rule_on_date(club, none)
    rule_on_claim(club, :upheld)
    expect club.summary().outcome?.winner == :white
  })
}

test "of several oversteps a claim is about the latest, and a postmark gives them all up" {
  play(() => {
    club = club_at_move_10()
    club.log([35])
    question(club, club.ann, 35)
    club.log(List.filled(39, 35))
    log_on(club, [62])
    club.log(List.filled(41, 62))
    rule_on_date(club, none)

    // It's Bo's move 30, and Ann is in time for hers.
    expect claimed_clock(club, club.bo) == Reading { move: 20, used: 62, allowed: 60 }
    rule_on_claim(club, :dismissed)
    log_on(club, [63])
    expect claim_win(club, club.bo) fails e and e.message.contains("62 of 90 days by move 30")
  })
}

test "giving up one overstep doesn't give up an earlier one that the dates were hiding" {
  play(() => {
    club = club_at_move_10()
    club.log([29] + List.filled(39, 35))
    log_on(club, [70])
    club.log([70, 70, 70])
    expect claim_win(club, club.bo) fails e and e.message.contains("64 of 90 days by move 21")
    question(club, club.bo, 37)
    rule_on_date(club, day(35))
    expect claimed_clock(club, club.bo) == five_days_over
  })
}

test "a claim stays good though its maker plays on, but can't be made again" {
  play(() => {
    club = club_after_a_dispute()
    claim_win(club, club.bo)
    log_on(club, [41, 43, 44])
    if each(true, false) { return rule_on_claim(club, :upheld) }
    rule_on_claim(club, :dismissed)
    expect claim_win(club, club.bo) fails e and e.message.contains("36 of 60 days by move 11")
  })
}
