// What the page shows of leave.
import test_tabs { css }
import server/scenarios { wait }
import ./helpers/calendar { on, wait_until }
import ./helpers/club {
  book_leave, club_with_ann_gone_west, club_with_booking, club_with_claim, started_club,
}
import ./helpers/screens { column }
import ./helpers/users { set_profile }
import ./main { play }
import ./results

with scenarios, test_tabs

test "a player books leave on the tournament's page, and everyone sees it" {
  play(() => {
    club = started_club()
    (ann, bo) = (club.open_tournament(club.ann), club.open_tournament(club.bo))
    expect bo.is_visible("Nobody has any leave in this tournament.")
    expect not ann.is_visible("Grant special leave")
    ann.click("Book leave")
    ann.type("First day", "2027-03-11")
    ann.type("Last day", "2027-04-20")
    ann.click("Book these days")
    expect ann.has_text(css("dialog"), "That takes 41 days in 2027, and you have 30 left.")
    ann.type("Last day", "2027-03-20")
    ann.click("Book these days")
    expect ann.texts(css(".balance"))
      == ["You have 20 days left for 2027 and 30 days left for 2028."]

    book_leave(club, club.cy, on(3, 2), on(3, 2))
    wait(5s)
    expect column(bo, ".leave", 1) == ["Cy", "Ann"]
    expect column(bo, ".leave", 2) == ["Mar 2, 2027 to Mar 2, 2027", "Mar 11, 2027 to Mar 20, 2027"]
    expect column(bo, ".leave", 3) == ["1", "10"]
      and column(bo, ".leave", 4) == ["Booked", "Booked"]
    expect bo.count(css(".leave tbody button")) == 0
    expect bo.has_text(css(".balance"), "30 days left for 2027")
  })
}

test "the booking form says why a day can't be booked during a claim" {
  play(() => {
    club = club_with_ann_gone_west()
    ann = club.open_tournament(club.ann)
    ann.click("Book leave")
    ann.type("First day", "2027-04-01")
    ann.type("Last day", "2027-04-10")
    ann.click("Book these days")
    expect ann.has_text(css("dialog"), "A claim on time was made against you on Apr 1, 2027.")
    ann.type("First day", "2027-04-02")
    ann.click("Book these days")
    expect column(ann, ".leave", 2) == ["Apr 2, 2027 to Apr 10, 2027"]
  })
}

test "a player ends one leave early, and cancels another" {
  play(() => {
    club = club_with_booking()
    book_leave(club, club.ann, on(6, 1), on(6, 5))
    wait_until(on(3, 14))
    tab = club.open_tournament(club.ann)
    tab.click("End Ann's leave from Mar 11, 2027 to Mar 20, 2027")
    tab.click("End it today")
    tab.click("Cancel Ann's leave from Jun 1, 2027 to Jun 5, 2027")
    tab.click("Cancel it")
    expect column(tab, ".leave", 2) == ["Mar 11, 2027 to Mar 14, 2027"]
    expect tab.count(css(".leave tbody button")) == 0
    expect tab.has_text(css(".balance"), "26 days left for 2027")
  })
}

test "the director confirms a grant first, and only the player sees its reason too" {
  play(() => {
    club = club_with_claim()
    tab = club.open_tournament(club.dora)
    expect not tab.is_visible("Book leave") and tab.count(css(".balance")) == 0
    tab.click("Grant special leave")
    tab.type("Player", "Ann (ann@example.com)")
    tab.type("First day", "2027-03-20")
    tab.type("Last day", "2027-03-24")
    tab.type(css("textarea"), "In hospital")
    tab.click("Grant these days")
    expect tab.is_visible("Grant Ann (ann@example.com) leave from Mar 20, 2027 to Mar 24, 2027?")
    tab.press("escape")
    expect club.days_used() == (35, 0)

    tab.click("Grant these days")
    tab.click("Yes, grant it")
    expect club.days_used() == (30, 0) and tab.count(css("dialog")) == 0
    for viewer in [tab, club.open_tournament(club.ann)] {
      expect viewer.texts(css(".leave .badge, .leave .reason")) == ["Special", "In hospital"]
    }

    expect column(club.open_tournament(club.bo), ".leave", 4) == ["Special"]
  })
}

test "the last day to post counts leave that begins by the day after it" {
  (first_day, last_day, deadline) = each(
    (on(3, 11), on(3, 20), "Apr 10"),
    (on(4, 1), on(4, 10), "Apr 10"),
    (on(4, 2), on(4, 11), "Mar 31"),
  )
  play(() => {
    club = started_club()
    wait_until(on(3, 5))
    tab = club.open_game(club.ann)
    expect tab.has_text(css(".story"), "The last day to post is Mar 31, 2027.")
    book_leave(club, club.ann, first_day, last_day)
    wait(5s)
    expect tab.has_text(css(".story"), "The last day to post is {deadline}, 2027.")
    expect tab.texts(css(".clock .badge")) == ["Running"]
  })
}

test "the table, the game and both desks say who is on leave, and that clock isn't running" {
  play(() => {
    club = club_with_booking()
    wait_until(on(3, 15))
    (own, other) = ("You're on leave until Mar 20, 2027", "Ann is on leave until Mar 20, 2027")
    page = club.open_tournament(club.dora)
    expect page.texts(css(".entrant")) == ["1 Ann On leave until Mar 20, 2027", "1 Bo", "1 Cy"]
    expect page.texts(css(".games .away")) == [other, other]
    expect page.count(css(".meetings .resting")) == 1
      and page.count(css(".meetings .thinking")) == 2
    expect club.bo.open_tab("/").texts(css(".away")) == [other]
    expect club.ann.open_tab("/").texts(css(".away")) == [own, own]

    game = club.open_game(club.bo)
    expect game.texts(css(".clock .badge")) == ["On leave until Mar 20, 2027"]
    expect game.texts(css(".clock .time-left")) == ["21 days left", "30 days left"]
    wait_until(on(3, 21))
    game.reload()
    expect game.texts(css(".clock .badge")) == ["Running"]
  })
}

test "being on leave goes by the player's own calendar, and isn't shown in a finished game" {
  play(() => {
    club = club_with_booking()
    club.log([4])
    set_profile(club.ann, "Honolulu", zone: "Pacific/Honolulu")
    wait_until(on(3, 11))
    expect club.summary().today == on(3, 11) and club.summary().white.on_leave_until is none
    wait(2h)
    expect club.summary().white.on_leave_until == on(3, 20)
    club.bo.send(Server.results.resign(club.game_id))
    expect club.summary().white.on_leave_until is none
  })
}

test "a game's dates show the leave that was taken off each move" {
  play(() => {
    club = club_with_booking()
    game = club.in_game(white: club.cy, black: club.ann)
    wait_until(on(3, 13))
    game.log([7])
    tab = game.open_game(club.ann)
    tab.click("Log arrival")
    expect tab.is_visible("Arrival logged. Your clock will run once your leave is over.")

    wait_until(on(3, 30))
    game.log([22, 24, 25, 27])
    tab.reload()
    expect column(tab, ".ledger", 1) == ["2. Ann", "2. Cy", "1. Ann", "1. Cy"]
    expect column(tab, ".ledger", 5) == ["0", "0", "7", "0"]
    expect column(tab, ".ledger", 6) == ["2", "1", "3", "7"]
    expect column(tab, ".ledger", 7) == ["5", "8", "3", "7"]
    expect tab.texts(css(".ribbon figcaption > span")) == [
      "Cy thinking: 8 days",
      "Ann thinking: 5 days",
      "In the mail, charged to nobody: 9 days",
      "On leave, charged to nobody: 7 days",
    ]

    tab.click("Rules")
    expect tab.is_visible("Taking leave") and tab.is_visible("Special leave")
  })
}
