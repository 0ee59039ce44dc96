// How the cards stand on the account's screen, and on a tournament's before it starts. These tests
// measure them in Chromium.
import test_tabs { BoundingBox, BrowserTab, css }
import server/scenarios { TestClient }
import ./entries
import ./helpers/club { opened }
import ./helpers/users { fillers, longest_name, player, rename, set_profile, signed_in }
import ./main { play }

with scenarios, test_tabs

// Dora directs a tournament with four places. Ann and Bo have entered it, and Cy hasn't.
data Entering { dora: TestClient, ann: TestClient, cy: TestClient, id: Text }

fn entering() -> Entering {
  (dora, id) = opened()
  (ann, bo, cy) = (player("Ann"), player("Bo"), player("Cy"))
  for entrant in [copy ann, bo] { entrant.send(Server.entries.enter(id)) }
  Entering { dora, ann, cy, id }
}

fn Entering.open(self, viewer: TestClient) -> BrowserTab { viewer.open_tab("/tournaments/{@id}") }

fn is_near(a: F64, b: F64) -> Bool { (a - b).abs() < 1.0 }

// Whether each card is below the one before, and as wide as the page inside its margins.
fn are_stacked(tab: BrowserTab, cards: [BoundingBox]) -> Bool {
  page = tab.bounding_box(css("main > :first-child"))
  cards.all(it => is_near(it.x, page.x) and is_near(it.width, page.width))
    and every i in 1..cards.size { cards[i - 1].y + cards[i - 1].height <= cards[i].y }
}

fn check_stacked(tab: BrowserTab, headings: List<Text>) {
  expect tab.texts(css(".card h2")) == headings
  expect are_stacked(tab, tab.bounding_boxes(css(".card")))
}

// Whether the first of these is as short as the second, which has too few letters to wrap.
fn is_one_line(tab: BrowserTab, selector: Str, text: Str, like: Str) -> Bool {
  is_near(
    tab.bounding_box(css(selector, text: text)).height,
    tab.bounding_box(css(selector, text: like)).height,
  )
}

test "on a phone, the entries stand above a player's own card" {
  set_time_limit(2m)
  play(() => {
    club = entering()
    for (viewer, heading) in [(club.cy, "Play in this tournament"), (club.ann, "You're in")] {
      tab = club.open(viewer)
      for width in [360, 390, 414] {
        tab.resize(width, 800)
        check_stacked(tab, ["Entries", heading])
        expect is_one_line(tab, "h2", heading, like: "Entries")
      }
    }
  })
}

test "on a phone, the director reads each entry's name and address on a line of its own" {
  set_time_limit(2m)
  play(() => {
    club = entering()
    rename(club.ann, "Annette Lindqvist")
    tab = club.open(club.dora)
    for width in [360, 390] {
      tab.resize(width, 800)
      check_stacked(tab, ["Entries", "You're the director"])
      expect is_one_line(tab, ".name", "Annette Lindqvist", like: "Bo")
      expect is_one_line(tab, "small", "ann@example.com", like: "bo@example.com")
      expect not tab.overflows_horizontally(css("html, .entrants"))
      button = tab.bounding_box("Turn down Annette Lindqvist (ann@example.com)")
      expect button.x + button.width <= F64(width)
    }
  })
}

test "on a phone, the account's cards stand in order, and its time zone shows whole" {
  set_time_limit(2m)
  play(() => {
    ann = player("Ann")
    set_profile(ann, "1 Ann Street", zone: "America/Los_Angeles")
    tab = ann.open_tab("/account")
    for width in [360, 390, 414] {
      tab.resize(width, 800)
      check_stacked(tab, ["Where letters reach you", "Email", "Password"])
      expect tab.value("Time zone") == "America/Los Angeles"
      expect not tab.overflows_horizontally(css("#zone"))
    }
  })
}

// ## Any viewer and any names, at any width

// Checks the cards at this width, and returns whether they stand side by side.
fn check_cards(tab: BrowserTab, width: Int) -> Bool {
  tab.resize(width, 800)
  cards = tab.bounding_boxes(css(".card"))
  expect cards.all(it => it.width >= 280.0)
  expect not tab.overflows_horizontally(css("html, .card"))

  are_beside = is_near(cards[0].y, cards[1].y)
  if not are_beside { expect are_stacked(tab, cards) }
  are_beside
}

// A card is narrowest just where it first stands beside another, so this also finds that width.
fn check_widths(tab: BrowserTab) {
  var narrow = 360, wide = 1280
  expect not check_cards(tab, narrow) and check_cards(tab, wide)
  while wide - narrow > 1 {
    middle = (narrow + wide) / 2
    if check_cards(tab, middle) { wide = middle } else { narrow = middle }
  }

  for width in [390, 414, 600, 641, 769, 1024] { expect check_cards(tab, width) == (width >= wide) }

  tab.close()
}

test "cards have 280 pixels each or else the whole page, whoever looks and whatever the names" {
  set_time_limit(5m)
  name = each(0..=fillers.size)
  play(() => {
    club = entering()
    if fillers.get(name) is some(filler) {
      for person in [copy club.dora, copy club.ann] { rename(person, longest_name(filler)) }
    }

    for viewer in [club.dora, club.ann, club.cy, signed_in("admin")].map(it => copy it) {
      check_widths(club.open(viewer))
      check_widths(viewer.open_tab("/account"))
    }

    // These two take the last places, so Cy is told that entries are closed.
    for late in ["Di", "w".repeat(60)] { player(late).send(Server.entries.enter(club.id)) }
    for viewer in [copy club.dora, copy club.cy] { check_widths(club.open(viewer)) }
  })
}
