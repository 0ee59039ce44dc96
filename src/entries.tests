import tasks
import test_tabs { css }
import server/scenarios { checkpoint, wait }
import ./helpers/club { opened }
import ./helpers/rows { spring_open }
import ./helpers/users { invited, joined, own_id, player, set_profile }
import ./main { play }
import ./saved_tournament { Terms }
import ./tournaments

with scenarios

test "a newcomer gives their address as they enter, and can withdraw" with test_tabs {
  play(() => {
    (_, id) = opened()
    player("Bo").send(Server.entries.enter(id))
    tab = joined("Ann").open_tab("/tournaments/{id}")
    tab.click("Enter")
    tab.click("Save and enter")
    expect tab.has_text(css("body"), "Give your postal address first")
    tab.type("Postal address", "4 Mill Lane")
    tab.click("Save and enter")
    expect tab.texts(css(".entrants .name")) == ["Bo", "Ann"]
    expect tab.is_visible("2 of 4 places taken")

    tab.click("Withdraw")
    expect tab.texts(css(".entrants .name")) == ["Bo"]
  })
}

test "four people race for two places, and exactly two get one" {
  play(() => {
    (dora, id) = opened(Terms { ..spring_open, places: 2 })
    players = ["Ann", "Bo", "Cy", "Di"].map(name => player(name))
    replies = tasks.map_index(4, i => players[i].post_call(Server.entries.enter(id)))
    expect replies.count(reply => reply.status() == 200) == 2
    expect replies.count(reply => reply.contains("The last place has been taken.")) == 2
    expect dora.send(Server.tournaments.one(id)).entrants.size == 2
  })
}

test "nobody is entered twice, and the director isn't entered at all" {
  play(() => {
    ((dora, id), ann) = (opened(), player("Ann"))
    set_profile(dora, "The Club House")
    for _ in 0..2 { ann.send(Server.entries.enter(id)) }
    expect dora.send(Server.entries.enter(id)) fails e and e.kind is :forbidden
    expect ann.send(Server.tournaments.one(id)).entrants.size == 1
  })
}

test "only its own director turns an entry down or cancels a tournament" with test_tabs {
  play(() => {
    ((dora, id), ann) = (opened(), player("Ann"))
    ann.send(Server.entries.enter(id))
    for other in [player("Bo"), invited("Ed", :director).0] {
      seen = calls.Seen.of(other.send(Server.tournaments.one(id)))
      expect other.send(Server.entries.withdraw(id, own_id(ann))) fails e and e.kind is :forbidden
      expect other.send(Server.tournaments.cancel(seen)) fails e and e.kind is :forbidden
    }

    tab = dora.open_tab("/tournaments/{id}")
    tab.click("Turn down Ann (ann@example.com)")
    expect tab.is_visible("0 of 4 places taken")
    tab.click("Cancel the tournament")
    tab.click("Cancel it")
    expect ann.send(Server.entries.enter(id)) fails e and e.kind is :not_found
  })
}

test "a place that's turned down is open to anyone again, and nobody is emailed" with test_tabs {
  play(() => {
    (dora, id) = opened(Terms { ..spring_open, places: 2 })
    (ann, bo, cy, since) = (player("Ann"), player("Bo"), player("Cy"), checkpoint())
    for entrant in [ann, copy bo] { entrant.send(Server.entries.enter(id)) }
    address: Text = "/tournaments/{id}"
    (doras, bos, cys) = (dora.open_tab(address), bo.open_tab(address), cy.open_tab(address))
    expect cys.is_visible("Entries are closed") and not cys.is_visible("Enter")

    doras.click("Turn down Bo (bo@example.com)")
    wait(1m)
    expect bos.is_visible("Play in this tournament") and cys.is_visible("Play in this tournament")
    bos.click("Enter")
    wait(1m)
    expect bos.is_visible("You're in") and cys.is_visible("Entries are closed")
    expect since.outgoing_calls("MAIL").is_empty()
  })
}
