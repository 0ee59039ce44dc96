import test_tabs { css }
import server/scenarios { wait }
import ./dates
import ./helpers/calendar { day, wait_days }
import ./helpers/club { claim_win, club_with_bo_late, opened, question, rule_on_date, started_club }
import ./helpers/users { invited, joined }
import ./main { play }
import ./results

with scenarios, test_tabs

test "a game moves from tray to tray as its dates are logged from the desk" {
  play(() => {
    club = started_club()
    wait_days(6)
    club.log([2])
    tab = club.bo.open_tab("/")
    expect tab.texts(css("#to-write a")) == ["White against Cy"]
    expect tab.texts(css("#arriving a")) == ["Black against Ann"]

    tab.type(css("#arriving input[type=date]"), "2027-03-05")
    tab.click("Log arrival")
    expect tab.texts(css("#to-write .opponent b")) == ["24 days left", "28 days left"]
    expect tab.count(css("#arriving")) == 0

    tab.click(css("#to-write li:nth-child(2) button"))
    expect tab.texts(css("#waiting small")) == ["Bo's move 1 is in the mail · Spring Open"]
    club.ann.send(Server.results.resign(club.game_id))
    wait(5s)
    expect tab.texts(css("#finished a, #finished b")) == ["Ann – Bo", "0–1"]
  })
}

test "the game with the least time left comes first" {
  play(() => {
    club = started_club()
    games = club.bo.send(Server.desk.my_games())
    wait_days(9)
    club.log([0, 7])
    club.bo.send(Server.dates.log(games[1].id, 1, day(0)))
    for slot in [2, 3] { club.cy.send(Server.dates.log(games[1].id, slot, day(0))) }
    club.bo.send(Server.dates.log(games[1].id, 4, day(1)))
    expect club.bo.open_tab("/").texts(css("#to-write .opponent b"))
      == ["22 days left", "28 days left"]
  })
}

test "the letter that has been longest in the mail comes first" {
  play(() => {
    club = started_club()
    against_cy = copy club.bo.send(Server.desk.my_games())[1].id
    wait_days(9)
    club.log([5])
    club.bo.send(Server.dates.log(against_cy, 1, day(0)))
    for slot in [2, 3] { club.cy.send(Server.dates.log(against_cy, slot, day(1))) }
    expect club.bo.open_tab("/").texts(css("#arriving a"))
      == ["White against Cy", "Black against Ann"]
  })
}

test "a player is told of an overstep, a draw offer and a claim" {
  play(() => {
    club = club_with_bo_late()
    club.bo.send(Server.results.offer_draw(club.game_id))
    expect club.ann.open_tab("/").texts(css("#to-claim li:first-child .badge"))
      == ["Draw offered", "Opponent is over time", "You can claim a win on time"]
    claim_win(club, club.ann)
    expect club.bo.open_tab("/").texts(css("#to-write .badge")) == ["Claim on time"]
    expect club.dora.open_tab("/").texts(css("#docket .badge")) == ["Claim on time"]
  })
}

test "a case is on its own director's desk until it's ruled on" {
  play(() => {
    club = started_club()
    club.log([0])
    question(club, club.bo, 1)
    tab = club.dora.open_tab("/")
    expect tab.texts(css("#docket a, #docket .badge")) == ["Ann – Bo", "In dispute"]
    for other in [invited("Ed", :director).0, copy club.ann] {
      expect other.send(Server.desk.docket()).is_empty()
    }

    rule_on_date(club, none)
    wait(5s)
    expect tab.count(css("#docket")) == 0
  })
}

test "a newcomer's desk points to the tournaments that are taking entries, and to the rules" {
  play(() => {
    _ = opened()
    tab = joined("Ann").open_tab("/")
    expect tab.is_visible("See the tournaments") and tab.texts(css(".cards h3")) == ["Spring Open"]
    tab.click("Rules")
    expect tab.is_visible("The mail is free")
  })
}
