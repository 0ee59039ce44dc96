import test_tabs { css }
import server/scenarios { wait }
import ./entries
import ./games
import ./helpers/calendar { day }
import ./helpers/club { opened, start_on }
import ./helpers/users { own_id, player, set_profile }
import ./main { play }

test "everyone meets everyone once, with the colors as even as can be" {
  entrants = List.filled_by(each(2..=16), i => "player {i}")
  pairs = pair(entrants, :single)
  for one in entrants {
    (whites, blacks) = (pairs.count(it => it.0 == one), pairs.count(it => it.1 == one))
    expect whites + blacks == entrants.size - 1 and (whites - blacks).abs() <= 1
    expect entrants.all(other => other == one or pairs.has((one, other)) or pairs.has((other, one)))
  }
}

test "in a double round robin, each pair plays once with each color" {
  games = pair(["a", "b", "c"], :double).map(((white, black)) => white + black)
  expect games == ["ab", "ac", "ba", "bc", "ca", "cb"]
}

test "the director starts a tournament, and everyone sees its games" with scenarios, test_tabs {
  play(() => {
    (dora, id) = opened()
    for name in ["Ann", "Bo", "Cy"] { player(name).send(Server.entries.enter(id)) }
    office = dora.open_tab("/tournaments/{id}")
    office.type("First day", "2027-02-28")
    office.click("Start the tournament")
    expect office.is_visible("That day has passed, and White would be charged for the days since.")
    office.type("First day", "2027-03-08")
    office.click("Start the tournament")

    tab = player("Di").open_tab("/tournaments/{id}")
    expect tab.texts(css(".games .row-link")) == ["Ann – Bo", "Bo – Cy", "Cy – Ann"]
    expect tab.is_visible("Cy opens on Mar 8, 2027") and not tab.is_visible("Enter")
  })
}

test "a start needs its director, two players, and the field that the director saw" with scenarios {
  play(() => {
    ((dora, id), ann, bo) = (opened(), player("Ann"), player("Bo"))
    ann.send(Server.entries.enter(id))
    expect start_on(dora, id, day(0)) fails e and e.message.contains("at least two players")

    seen = Seen.of(dora.send(Server.tournaments.one(id)))
    bo.send(Server.entries.enter(id))
    expect dora.send(Server.pairings.start(seen, day(0))) fails e and e.code == "changed_elsewhere"
    expect start_on(ann, id, day(0)) fails e and e.kind is :forbidden
    expect start_on(dora, id, day(91)) fails e and e.message == "Choose a day within the next 90."
  })
}

test "the field is fixed once a tournament starts" with scenarios {
  play(() => {
    ((dora, id), ann, bo, cy) = (opened(), player("Ann"), player("Bo"), player("Cy"))
    for entrant in [copy ann, bo] { entrant.send(Server.entries.enter(id)) }
    start_on(dora, id, day(0))

    (seen, refusal) =
      (Seen.of(dora.send(Server.tournaments.one(id))), "This tournament has already started.")
    expect cy.send(Server.entries.enter(id)) fails e and e.message == refusal
    expect ann.send(Server.entries.withdraw(id, own_id(ann))) fails e and e.message == refusal
    expect dora.send(Server.tournaments.cancel(seen)) fails e and e.message == refusal
    expect start_on(dora, id, day(1)) fails e and e.message == refusal
    expect cy.send(Server.games.of_tournament(id)).size == 1
  })
}

test "a start waits for an entrant who has removed their address" with scenarios {
  play(() => {
    ((dora, id), ann, bo) = (opened(), player("Ann"), player("Bo"))
    for entrant in [ann, copy bo] { entrant.send(Server.entries.enter(id)) }
    set_profile(bo, none)
    expect start_on(dora, id, day(0)) fails e
      and e.kind is :invalid
      and e.message.starts_with("Bo has removed their postal address.")

    set_profile(bo, "2 New Street")
    start_on(dora, id, day(0))
  })
}

test "White isn't charged for a day that was over before the tournament was started"
    with scenarios {
  play(() => {
    ((dora, id), ann, bo) = (opened(), player("Ann"), player("Bo"))
    for entrant in [copy ann, bo] { entrant.send(Server.entries.enter(id)) }
    set_profile(dora, none, zone: "America/Los_Angeles")
    set_profile(ann, "1 Ann Street", zone: "Europe/London")

    // It's the evening of day 0 for Dora, and the early hours of day 1 for Ann.
    wait(18h)
    expect start_on(dora, id, day(0)) fails e
      and e.message == "It's already Mar 2, 2027 for Ann, so choose that day or a later one."

    start_on(dora, id, day(1))
    expect ann.send(Server.games.of_tournament(id))[0].white.clock.used == 0
  })
}
