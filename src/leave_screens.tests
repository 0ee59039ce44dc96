// What the page shows of leave.
import test_tabs { BrowserTab, css }
import server/scenarios { TestClient, wait }
import ./club { Club, started_club }
import ./leaves { book_leave, club_with_booking, club_with_claim, on, wait_until }
import ./ledger { column }
import ./main { play }

with scenarios, test_tabs

fn open_tournament(club: Club, viewer: TestClient) -> BrowserTab {
  viewer.open_tab("/tournaments/{club.tournament_id}")
}

test "a player books leave on the tournament's page, and everyone sees it" {
  play(() => {
    club = started_club()
    (ann, bo) = (open_tournament(club, club.ann), open_tournament(club, club.bo))
    expect bo.is_visible("Nobody has any leave in this tournament.")
    expect not ann.is_visible("Grant special leave")
    ann.click("Book leave")
    ann.type("First day", "2027-03-11")
    ann.type("Last day", "2027-04-20")
    ann.click("Book these days")
    expect ann.has_text(css("dialog"), "That takes 41 days in 2027, and you have 30 left.")
    ann.type("Last day", "2027-03-20")
    ann.click("Book these days")
    expect ann.texts(css(".balance"))
      == ["You have 20 days left for 2027 and 30 days left for 2028."]

    book_leave(club, club.cy, on(3, 2), on(3, 2))
    wait(5s)
    expect column(bo, ".leave", 1) == ["Cy", "Ann"]
    expect column(bo, ".leave", 2) == ["Mar 2, 2027 to Mar 2, 2027", "Mar 11, 2027 to Mar 20, 2027"]
    expect column(bo, ".leave", 3) == ["1", "10"]
      and column(bo, ".leave", 4) == ["Booked", "Booked"]
    expect bo.count(css(".leave tbody button")) == 0
    expect bo.has_text(css(".balance"), "30 days left for 2027")
  })
}

test "a player ends one leave early, and cancels another" {
  play(() => {
    club = club_with_booking()
    book_leave(club, club.ann, on(6, 1), on(6, 5))
    wait_until(on(3, 14))
    tab = open_tournament(club, club.ann)
    tab.click("End Ann's leave from Mar 11, 2027 to Mar 20, 2027")
    tab.click("End it today")
    tab.click("Cancel Ann's leave from Jun 1, 2027 to Jun 5, 2027")
    tab.click("Cancel it")
    expect column(tab, ".leave", 2) == ["Mar 11, 2027 to Mar 14, 2027"]
    expect tab.count(css(".leave tbody button")) == 0
    expect tab.has_text(css(".balance"), "26 days left for 2027")
  })
}

test "the director confirms a grant first, and only the player sees its reason too" {
  play(() => {
    club = club_with_claim()
    tab = open_tournament(club, club.dora)
    expect not tab.is_visible("Book leave") and tab.count(css(".balance")) == 0
    tab.click("Grant special leave")
    tab.type("Player", "Ann")
    tab.type("First day", "2027-03-20")
    tab.type("Last day", "2027-03-24")
    tab.type(css("textarea"), "In hospital")
    tab.click("Grant these days")
    expect tab.is_visible("Grant Ann leave from Mar 20, 2027 to Mar 24, 2027?")
    tab.press("escape")
    expect club.days_used() == (35, 0)

    tab.click("Grant these days")
    tab.click("Yes, grant it")
    expect club.days_used() == (30, 0) and tab.count(css("dialog")) == 0
    for viewer in [tab, open_tournament(club, club.ann)] {
      expect viewer.texts(css(".leave .badge, .leave .reason")) == ["Special", "In hospital"]
    }

    expect column(open_tournament(club, club.bo), ".leave", 4) == ["Special"]
  })
}
