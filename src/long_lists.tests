// Reaching every row of a list that has a search box or pages.
import test_tabs { BrowserTab, css }
import server/scenarios { wait }
import ./clock { day }
import ./club { Club, started_club }
import ./leaves { book_leave }
import ./ledger { column }
import ./main { play }

with scenarios, test_tabs

const search_box = "Search the leave"

fn can_click(tab: BrowserTab, label: Str) -> Bool {
  tab.is_visible(label)
    and tab.attribute(label, "aria-disabled") != "true"
    and tab.is_enabled(label)
}

// How many different periods can be found, with just the controls that show.
fn count_within_reach(tab: BrowserTab) -> Int {
  if tab.is_visible(search_box) { tab.type(search_box, "") }
  wait(1s)
  while can_click(tab, "Previous page") { tab.click("Previous page") }

  var found = Set<(Text, Text)>()
  loop {
    dates = column(tab, ".leave", 2)
    for i, name in column(tab, ".leave", 1) { found.add((name, dates[i])) }
    if not can_click(tab, "Next page") { return found.size }
    tab.click("Next page")
  }
}

// Opens the tournament for Ann, once she and Bo have booked this many single days from Mar 2.
fn open_with_leave(anns: Int, bos: Int) -> BrowserTab {
  club = started_club()
  for number in 1..=anns { book_leave(club, club.ann, day(number), day(number)) }
  for number in 1..=bos { book_leave(club, club.bo, day(number), day(number)) }
  club.ann.open_tab("/tournaments/{club.tournament_id}")
}

fn cancel_first(tab: BrowserTab) {
  wait(1s)
  tab.click("Cancel Ann's leave from Mar 2, 2027 to Mar 2, 2027")
  tab.click("Cancel it")
}

test "a search stays when canceling leave shortens the list, and clearing it shows the rest" {
  play(() => {
    tab = open_with_leave(6, 5)
    tab.type(search_box, "Ann")
    cancel_first(tab)
    expect column(tab, ".leave", 1) == List.filled(5, "Ann") and tab.is_visible(search_box)
    expect count_within_reach(tab) == 10 and tab.is_focused(search_box)
  })
}

test "the other pages stay within reach when canceling leave shortens the list" {
  play(() => {
    tab = open_with_leave(13, 13)
    tab.type("Rows per page", "10")
    cancel_first(tab)
    expect count_within_reach(tab) == 25
  })
}
