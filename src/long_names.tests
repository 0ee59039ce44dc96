// What the page shows when a name is long. These tests measure it in Chromium.
import calls { Seen }
import test_tabs { BoundingBox, BrowserTab, css }
import server/scenarios { TestClient }
import ./entries
import ./games
import ./helpers/calendar { on, wait_until }
import ./helpers/club { book_leave, claim_win, question, started_club }
import ./helpers/rows { spring_open }
import ./helpers/users { fillers, longest_name, player, rename }
import ./main { play }
import ./results
import ./saved_tournament { Terms }
import ./state { UserName }
import ./tournaments

with scenarios, test_tabs

const maria: UserName = "María de los Ángeles Fernández Rodríguez"
const hundred_ws = UserName("W".repeat(100))

fn right(box: BoundingBox) -> F64 { box.x + box.width }

fn is_between(box: BoundingBox, left_edge: F64, right_edge: F64) -> Bool {
  left_edge - 1.0 <= box.x and right(box) <= right_edge + 1.0
}

// Whether each match shows, as the page now is, inside the box that `list` scrolls in.
fn shows_all(tab: BrowserTab, list: Str, parts: Str) -> Bool {
  frame = tab.bounding_box(css(list))
  tab.bounding_boxes(css("{list} :is({parts})")).all(it => is_between(it, frame.x, right(frame)))
}

// Whether each tiebreak and result can be scrolled clear of the names, which stay in place.
fn reaches_results(tab: BrowserTab) -> Bool {
  parts = css(".crosstable tbody :is(tr > :nth-child(3) > span, .meetings a)")
  var unseen = List.filled_by(tab.count(parts), i => i)
  loop {
    boxes = tab.bounding_boxes(parts)
    names = tab.bounding_boxes(css(".crosstable tbody tr > :first-child"))[0]
    frame = tab.bounding_box(css(".crosstable"))
    unseen.retain(i => not is_between(boxes[i], right(names), right(frame)))
    if unseen.is_empty() { return true }

    tab.scroll_by(css(".crosstable"), 40.0, 0.0)
    if tab.bounding_boxes(parts)[0].x == boxes[0].x { return false }
  }
}

fn check_tournament(tab: BrowserTab) {
  expect shows_all(tab, ".crosstable", ".rank, .entrant b, .points")
  expect reaches_results(tab)
  tab.scroll_by(css(".crosstable"), -10_000.0, 0.0)
  expect shows_all(tab, ".games", ".row-link, .status-text, .badge")
}

test "one long name hides neither the points, the results nor where each game stands" {
  set_time_limit(5m)
  (name, width, is_on_leave) = each(
    (maria, 360, false),
    (maria, 360, true),
    (hundred_ws, 360, true),
    (hundred_ws, 1280, false),
  )
  play(() => {
    club = started_club()
    rename(club.cy, name)
    club.ann.send(Server.results.resign(club.game_id))
    if is_on_leave { book_leave(club, club.cy, on(3, 2), on(3, 9)) }
    wait_until(on(3, 2))

    tab = club.open_tournament(club.ann)
    tab.resize(width, 800)
    expect tab.texts(css(".entrant b")).has(name) and tab.texts(css(".points")) == ["1", "0", "0"]
    expect tab.is_visible("Bo won by resignation")
    check_tournament(tab)
    expect not tab.overflows_horizontally(css("html"))
  })
}

// ## Any names, at any width

// The middle two are just past the widths at which the layout changes.
const widths = [360, 641, 769, 1280]

fn check_fits(viewer: TestClient, address: Str, check: fn(BrowserTab)) {
  tab = viewer.open_tab(address)
  for width in widths {
    tab.resize(width, 800)
    expect not tab.overflows_horizontally(css("html"))
    check(tab)
  }

  tab.close()
}

test "no name pushes anything off a screen, whoever has it" {
  set_time_limit(5m)
  name = longest_name(fillers[each(0..fillers.size)])
  play(() => {
    club = started_club(allowance: 1, terms: Terms { ..spring_open, format: :double })
    for person in [club.dora, club.ann, club.cy].map(it => copy it) { rename(person, name) }
    book_leave(club, club.ann, on(3, 4), on(3, 9))
    book_leave(club, club.ann, on(4, 4), on(4, 9))
    wait_until(on(3, 4))
    club.log([2])
    claim_win(club, club.bo)
    question(club, club.bo, 1)
    open_id = club.dora.send(Server.tournaments.open(spring_open))
    long_email = player("w".repeat(60))
    for entrant in [copy club.ann, long_email] { entrant.send(Server.entries.enter(open_id)) }

    tournament: Text = "/tournaments/{club.tournament_id}"
    check_fits(club.ann, tournament, tab => {
      check_tournament(tab)
      expect shows_all(tab, ".leave", "tbody b, tbody button")
    })

    for viewer in [copy club.bo, copy club.dora] {
      check_fits(viewer, "/games/{club.game_id}", tab => {
        expect shows_all(tab, ".ledger", "tbody .with-icon, tbody .entry")
      })
    }

    for (address, button) in [
      (copy tournament, "Grant special leave"),
      (Text("/games/{club.game_id}"), "Adjudicate"),
    ] {
      check_fits(club.dora, address, tab => {
        tab.click(button)
        expect not tab.overflows_horizontally(css("dialog"))
        tab.press("escape")
      })
    }

    check_fits(club.ann, "/tournaments/{open_id}", _ => {})
    check_fits(club.bo, "/", _ => {})
    for address in ["/", "/people", "/tournaments/{open_id}"] {
      check_fits(club.dora, address, tab => {
        expect not tab.overflows_horizontally(css(".list :is(div, a, b, small)"))
      })
    }

    for game in club.dora.send(Server.games.of_tournament(club.tournament_id)) {
      club.dora.send(Server.results.adjudicate(game.id, Seen.of(game.next_slot), :white, "So."))
    }

    check_fits(club.bo, tournament, check_tournament)
  })
}
