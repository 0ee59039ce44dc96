import test_tabs { css }
import server/scenarios { wait }
import ./helpers/calendar { wait_days }
import ./helpers/club { claim_win, club_with_bo_late, question, rule_on_date, started_club }
import ./helpers/screens { column }
import ./main { play }

with scenarios, test_tabs

test "Ann questions a date, Bo answers, and Dora changes it" {
  play(() => {
    club = started_club()
    wait_days(12)
    club.log([2, 11])
    ann = club.open_game(club.ann)
    expect not ann.is_visible("Question the day that Ann posted move 1")
    ann.click("Question the day that move 1 reached Bo")
    ann.type("What's wrong?", "It was signed for on the 6th.")
    ann.click("Send it to the director")
    expect ann.texts(css(".ledger .badge")) == ["In dispute"]

    bo = club.open_game(club.bo)
    expect not bo.is_visible("Correct the day that move 1 reached Bo")
      and not bo.is_visible("Withdraw it")
    bo.type("Your side of it", "By my neighbor.")
    bo.click("Send your answer")

    dora = club.open_game(club.dora)
    expect dora.texts(css(".case cite")) == ["Ann", "Bo"]
    expect dora.texts(css(".case blockquote p"))
      == ["It was signed for on the 6th.", "By my neighbor."]
    dora.click("Change the date")
    dora.reload()
    dora.click("Change the date")
    dora.type("The right date", "2027-03-08")
    dora.type("Your reasons", "He was home on the 8th.")
    dora.click("Give the ruling")

    cy = club.open_game(club.cy)
    expect cy.texts(css(".case h3")) == ["Ann questions the day that move 1 reached Bo"]
    expect cy.texts(css(".facts")) == [
      "Raised on Mar 13, 2027. It was logged as Mar 12, 2027. The director settled it as Mar 8, 2027.",
    ]
    expect cy.texts(css(".badge")) == ["Running", "Upheld", "Ruled"]
    expect cy.count(css("blockquote")) == 0 and column(cy, ".ledger", 5) == ["5", "2"]
  })
}

test "Ann claims a win on time, and Dora upholds it" {
  play(() => {
    club = club_with_bo_late()
    expect not club.open_game(club.bo).is_visible("Claim a win on time")
    question(club, club.bo, 1)
    ann = club.open_game(club.ann)
    expect ann.has_text(
      css(".claim"),
      "Bo is 1 day over the allowance. A date in this game is in dispute.",
    )
    expect not ann.is_visible("Claim a win on time")

    rule_on_date(club, none)
    wait(5s)
    ann.click("Claim a win on time")
    ann.click("Send the claim")
    dora = club.open_game(club.dora)
    expect dora.is_visible("Raised on Apr 6, 2027. Bo had used 31 of 30 days by move 1.")
    dora.click("Ann wins on time")
    dora.type("Your reasons", "A day is a day.")
    dora.click("Give the ruling")
    dora.click("End the game")

    wait(5s)
    expect ann.texts(css(".envelope h2")) == ["Ann won on time"]
    expect ann.count(css("address, .claim, .log, .clock .badge, .ledger tbody button")) == 0
  })
}

test "a ruling is stopped if the dates change while the director is reading" {
  play(() => {
    club = club_with_bo_late()
    claim_win(club, club.ann)
    dora = club.open_game(club.dora)
    dora.click("Play goes on")
    dora.type("Your reasons", "He was ill.")
    club.log([20])
    wait(5s)
    expect dora.has_text(css(".facts"), "By the dates as they are now, that's 15.")
    dora.click("Give the ruling")
    expect dora.has_text(css("body"), "has changed since") and club.summary().is_claimed
    dora.click("Give the ruling")
    expect not club.summary().is_claimed
  })
}

test "a sender asks about an overdue letter, and withdraws once it's logged" {
  play(() => {
    club = started_club()
    club.log([0])
    wait_days(14)
    ann = club.open_game(club.ann)
    ann.click("Question the day that move 1 reached Bo")
    ann.type("What's wrong?", "It should be there by now.")
    ann.click("Send it to the director")
    club.log([13])
    wait(5s)
    expect ann.has_text(
      css(".facts"),
      "No arrival had been logged. It has since been logged as Mar 14, 2027.",
    )
    ann.click("Withdraw it")
    expect ann.texts(css(".case .badge")) == ["Withdrawn"]
  })
}
