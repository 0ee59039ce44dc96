// Reaching every row of a list that has a search box or pages.
import calls { Seen }
import test_tabs { BrowserTab }
import server/scenarios { wait }
import ./helpers/calendar { day }
import ./helpers/club { Club, book_leave, started_club }
import ./helpers/screens { column }
import ./helpers/users { own_id }
import ./leaves
import ./main { play }
import ./saved_leave { Period }

with scenarios, test_tabs

const search_box = "Search the leave"

fn can_click(tab: BrowserTab, label: Str) -> Bool {
  tab.is_visible(label)
    and tab.attribute(label, "aria-disabled") != "true"
    and tab.is_enabled(label)
}

// How many different periods can be found, with just the controls that show.
fn count_within_reach(tab: BrowserTab) -> Int {
  if tab.is_visible(search_box) { tab.type(search_box, "") }
  wait(1s)
  while can_click(tab, "Previous page") { tab.click("Previous page") }

  var found = Set<(Text, Text)>()
  loop {
    dates = column(tab, ".leave", 2)
    for i, name in column(tab, ".leave", 1) { found.add((name, dates[i])) }
    if not can_click(tab, "Next page") { return found.size }
    tab.click("Next page")
  }
}

// Opens the tournament for Ann, once she and Bo have booked this many single days from Mar 2.
fn open_with_leave(anns: Int, bos: Int) -> BrowserTab {
  club = started_club()
  for number in 1..=anns { book_leave(club, club.ann, day(number), day(number)) }
  for number in 1..=bos { book_leave(club, club.bo, day(number), day(number)) }
  club.open_tournament(club.ann)
}

fn cancel_first(tab: BrowserTab) {
  wait(1s)
  tab.click("Cancel Ann's leave from Mar 2, 2027 to Mar 2, 2027")
  tab.click("Cancel it")
}

test "a search stays when canceling leave shortens the list, and clearing it shows the rest" {
  play(() => {
    tab = open_with_leave(6, 5)
    tab.type(search_box, "Ann")
    cancel_first(tab)
    expect column(tab, ".leave", 1) == List.filled(5, "Ann") and tab.is_visible(search_box)
    expect count_within_reach(tab) == 10 and tab.is_focused(search_box)
  })
}

test "the other pages stay within reach when canceling leave shortens the list" {
  play(() => {
    tab = open_with_leave(13, 13)
    tab.type("Rows per page", "10")
    cancel_first(tab)
    expect count_within_reach(tab) == 25
  })
}

// ## Any use of the controls, as the list grows and shrinks

// The sizes are on both sides of where a control appears, or a page fills.
table Count   | rows: Int {
  one         | 1
  ten         | 10
  eleven      | 11
  twenty_five | 25
  twenty_six  | 26
}

table Words | text: Str {
  nothing   | ""
  anns      | "Ann"
  nobodys   | "Zed"
}

table PerPage | label: Str {
  ten         | "10"
  twenty_five | "25"
  fifty       | "50"
}

// She does whichever of these she has the controls for, and then the list changes.
data Round { words: Words?, per_page: PerPage?, turns_page: Bool, then: Count }

// Ann has the even rows and Bo the odd ones, and each is one day.
fn change_size(club: Club, from: Int, to: Int) {
  for row in min(from, to)..max(from, to) {
    (owner, date) = (if row % 2 == 0 { club.ann } else { club.bo }, day(row + 1))
    if from < to {
      book_leave(club, owner, date, date)
    } else {
      seen = Seen.of(Period { first_day: date, last_day: date })
      owner.send(Server.leaves.cancel(club.tournament_id, own_id(owner), seen))
    }
  }
}

test "every period of leave stays within reach, whatever is done to the list" (rounds: [Round; 3]) {
  set_time_limit(5m)
  play(() => {
    club = started_club()
    var size = 26
    change_size(club, 0, size)
    tab = club.open_tournament(club.ann)
    for round in rounds {
      if round.per_page is some(chosen) and tab.is_visible("Rows per page") {
        tab.type("Rows per page", chosen.label)
      }

      if round.words is some(words) and tab.is_visible(search_box) {
        tab.type(search_box, words.text)
      }

      wait(1s)
      if round.turns_page and can_click(tab, "Next page") { tab.click("Next page") }
      change_size(club, size, round.then.rows)
      size = round.then.rows
      wait(5s)
    }

    expect count_within_reach(tab) == size
  })
}
