// How the cards stand on the account's screen, and on a tournament's before it starts. These tests
// measure them in Chromium.
import test_tabs { BoundingBox, BrowserTab, css }
import server/scenarios { TestClient }
import ./entries { opened, player }
import ./main { play }
import ./profile { rename, set_profile }

with scenarios, test_tabs

// Dora directs a tournament with four places. Ann and Bo have entered it, and Cy hasn't.
data Entering { dora: TestClient, ann: TestClient, cy: TestClient, address: Text }

fn entering() -> Entering {
  (dora, id) = opened()
  (ann, bo, cy) = (player("Ann"), player("Bo"), player("Cy"))
  for entrant in [copy ann, bo] { entrant.send(Server.entries.enter(id)) }
  Entering { dora, ann, cy, address: "/tournaments/{id}" }
}

fn is_near(a: F64, b: F64) -> Bool { (a - b).abs() < 1.0 }

// Whether each card is below the one before, and as wide as the page inside its margins.
fn are_stacked(tab: BrowserTab, cards: [BoundingBox]) -> Bool {
  page = tab.bounding_box(css("main > :first-child"))
  cards.all(it => is_near(it.x, page.x) and is_near(it.width, page.width))
    and every i in 1..cards.size { cards[i - 1].y + cards[i - 1].height <= cards[i].y }
}

fn check_stacked(tab: BrowserTab, headings: List<Text>) {
  expect tab.texts(css(".card h2")) == headings
  expect are_stacked(tab, tab.bounding_boxes(css(".card")))
}

// Whether the first of these is as short as the second, which has too few letters to wrap.
fn is_one_line(tab: BrowserTab, selector: Str, text: Str, like: Str) -> Bool {
  is_near(
    tab.bounding_box(css(selector, text: text)).height,
    tab.bounding_box(css(selector, text: like)).height,
  )
}

test "on a phone, the entries stand above a player's own card" {
  set_time_limit(2m)
  play(() => {
    club = entering()
    for (viewer, heading) in [(club.cy, "Play in this tournament"), (club.ann, "You're in")] {
      tab = viewer.open_tab(club.address)
      for width in [360, 390, 414] {
        tab.resize(width, 800)
        check_stacked(tab, ["Entries", heading])
        expect is_one_line(tab, "h2", heading, like: "Entries")
      }
    }
  })
}

test "on a phone, the director reads each entry's name and address on a line of its own" {
  set_time_limit(2m)
  play(() => {
    club = entering()
    rename(club.ann, "Annette Lindqvist")
    tab = club.dora.open_tab(club.address)
    for width in [360, 390] {
      tab.resize(width, 800)
      check_stacked(tab, ["Entries", "You're the director"])
      expect is_one_line(tab, ".name", "Annette Lindqvist", like: "Bo")
      expect is_one_line(tab, "small", "ann@example.com", like: "bo@example.com")
      expect not tab.overflows_horizontally(css("html, .entrants"))
      button = tab.bounding_box("Turn down Annette Lindqvist (ann@example.com)")
      expect button.x + button.width <= F64(width)
    }
  })
}

test "on a phone, the account's cards stand in order, and its time zone shows whole" {
  set_time_limit(2m)
  play(() => {
    ann = player("Ann")
    set_profile(ann, "1 Ann Street", zone: "America/Los_Angeles")
    tab = ann.open_tab("/account")
    for width in [360, 390, 414] {
      tab.resize(width, 800)
      check_stacked(tab, ["Where letters reach you", "Email", "Password"])
      expect tab.value("Time zone") == "America/Los Angeles"
      expect not tab.overflows_horizontally(css("#zone"))
    }
  })
}
