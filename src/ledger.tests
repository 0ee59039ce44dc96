import test_tabs { css }
import server/scenarios
import ./helpers/calendar { wait_days }
import ./helpers/club { started_club }
import ./helpers/screens { column }
import ./main { play }

with scenarios, test_tabs

test "the ledger and the ribbon account for every day, newest move first" {
  play(() => {
    club = started_club()
    wait_days(30)
    club.log([2, 7, 14, 18, 21])
    tab = club.open_game(club.cy)
    expect column(tab, ".ledger", 1) == ["2. Bo", "2. Ann", "1. Bo", "1. Ann"]
    expect column(tab, ".ledger", 3)
      == ["Not yet", "Mar 19, 2027", "Mar 8, 2027", "Mar 1, 2027 (the start)"]
    expect column(tab, ".ledger", 4) == ["–", "Mar 22, 2027", "Mar 15, 2027", "Mar 3, 2027"]
    expect column(tab, ".ledger", 5) == ["–", "3", "7", "2"]
    expect column(tab, ".ledger", 6) == ["–", "5", "7", "2"]
    expect column(tab, ".ledger", 7) == ["–", "9", "4", "5"]
    expect tab.count(css(".ledger tbody button")) == 0
    expect tab.texts(css(".postmark > *")) == ["Posted", "Mar 22", "2027"]
    expect club.open_game(club.ann).is_visible("Correct the day that move 1 reached Ann")

    expect tab.texts(css(".ribbon figcaption > span"))
      == ["Ann thinking: 5 days", "Bo thinking: 7 days", "In the mail, charged to nobody: 18 days"]
    expect tab.count(css(".strip > *")) == 6
    expect tab.attribute(css(".strip > .black"), "data-tip") == "Bo's move 1: 7 days"
    expect (tab.attribute(css(".strip > .black"), "style") else "").contains("flex-grow: 7")
  })
}

test "a player corrects their own date, and the old one stays in view" {
  play(() => {
    club = started_club()
    wait_days(10)
    club.log([2, 7])
    tab = club.open_game(club.bo)
    expect not tab.is_visible("Correct the day that Ann posted move 1")
    tab.click("Correct the day that move 1 reached Bo")
    tab.type("The right date", "2027-03-02")
    tab.click("Correct it")
    expect tab.has_text(css("dialog"), "A letter can't arrive before it was sent")
    tab.type("The right date", "2027-03-10")
    tab.click("Correct it")

    expect club.days_used() == (2, 1)
    expect club.open_game(club.ann).texts(css(".ledger del")) == ["Mar 8"]
  })
}

test "a long game's first moves are on the ledger's next page" {
  play(() => {
    club = started_club()
    club.log(List.filled(52, 0))
    tab = club.open_game(club.cy)
    expect column(tab, ".ledger", 1)[0] == "14. Ann"
    tab.click("Next page")
    expect column(tab, ".ledger", 1) == ["1. Bo", "1. Ann"]
  })
}
