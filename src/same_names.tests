// Telling apart people who have the same name.
import test_tabs { BrowserTab, css, in_row }
import server/scenarios { TestClient, wait }
import ../share/sides { Side }
import ./entries
import ./handover
import ./helpers/calendar { on }
import ./helpers/club { Club, opened, started_club }
import ./helpers/users { email_of, invited, own_id, player, rename, signed_in }
import ./leaves
import ./main { play }
import ./people
import ./tournaments

with scenarios, test_tabs

fn fill_in_grant(tab: BrowserTab, chosen: Str, first_day: Str, last_day: Str) {
  tab.type("Player", chosen)
  tab.type("First day", first_day)
  tab.type("Last day", last_day)
  tab.type(css("textarea"), "In hospital")
  tab.click("Grant these days")
}

// Whose each period of leave is, earliest first.
fn ids_on_leave(club: Club) -> List<Text> {
  club.cy.send(Server.leaves.of_tournament(club.tournament_id)).absences.map(it => it.player.id)
}

test "adjudicating gives each player's color" {
  play(() => {
    club = started_club()
    rename(club.bo, "Ann")
    tab = club.open_game(club.dora)
    tab.click("Adjudicate")
    expect tab.texts(css("dialog fieldset label"))
      == ["Ann (White) wins", "Ann (Black) wins", "A draw"]
  })
}

test "the director grants special leave by email address, which a player isn't sent" {
  play(() => {
    club = started_club()
    rename(club.bo, "Ann")
    address: Text = "/tournaments/{club.tournament_id}"
    (tab, cy) = (club.dora.open_tab(address), club.cy.open_tab(address))
    tab.click("Grant special leave")
    expect tab.texts(css("dialog option"))
      == ["Choose…", "Ann (ann@example.com)", "Ann (bo@example.com)", "Cy (cy@example.com)"]
    fill_in_grant(tab, "Ann (bo@example.com)", "2027-03-20", "2027-03-24")
    expect tab.is_visible("Grant Ann (bo@example.com) leave from Mar 20, 2027 to Mar 24, 2027?")
    tab.click("Yes, grant it")
    expect ids_on_leave(club) == [own_id(club.bo)]

    cy.reload()
    expect cy.is_visible("Special") and not cy.received_text().contains("@example.com")
  })
}

test "only whoever directs a tournament now is sent its entrants' email addresses" {
  play(() => {
    (club, admin, (ed, ed_id)) = (started_club(), signed_in("admin"), invited("Ed", :director))
    asking = Server.tournaments.contacts(club.tournament_id)
    viewers = [club.dora, ed, admin, club.ann, player("Di")].map(it => copy it)
    expect viewers.map(it => it.send(asking).size) == [3, 0, 0, 0, 0]
    admin.send(Server.handover.give(club.tournament_id, ed_id))
    expect viewers.map(it => it.send(asking).size) == [0, 3, 0, 0, 0]
    admin.send(Server.people.set_role(ed_id, :player))
    expect ed.send(asking).is_empty()
  })
}

// ## Every choice between people
// Each test picks every person in turn, by what the screen says of them, and checks that it's they
// who are affected. It does so with everyone called Ann, and with the names that they joined under.

const joined_as: List<Text> = ["Ann", "Bo", "Cy"]

// Returns the name that the one who is picked then has.
fn maybe_rename(people: [TestClient], picked: Size) -> Text {
  if each(false, true) { return joined_as[picked] }
  for person in people { rename(person, "Ann") }
  "Ann"
}

test "special leave is granted, canceled and ended for the player whose address is shown" {
  play(() => {
    (club, picked) = (started_club(), each(0..3))
    players = [copy club.ann, copy club.bo, copy club.cy]
    (name, email) = (maybe_rename(players, picked), email_of(joined_as[picked]))
    (who, id) = ("{name} ({email})", own_id(players[picked]))
    others = players.map(it => own_id(it)).filter(it => it != id)
    periods = [(on(3, 1), on(3, 9)), (on(4, 1), on(4, 9))]
    for other in others {
      for (first_day, last_day) in periods {
        club.dora.send(Server.leaves.grant(club.tournament_id, other, first_day, last_day, "Ill"))
      }
    }

    tab = club.open_tournament(club.dora)
    for (first_day, last_day) in periods {
      tab.click("Grant special leave")
      fill_in_grant(tab, who, "{first_day}", "{last_day}")
      expect tab.has_text(css("dialog"), "Grant {who} leave")
      tab.click("Yes, grant it")
    }

    expect ids_on_leave(club).count(it => it == id) == 2
    expect tab.count(css(".leave tbody tr > :first-child", text: "{name} {email}")) == 2
    for (verb, days, accept) in [
      ("Cancel", "Apr 1, 2027 to Apr 9, 2027", "Cancel it"),
      ("End", "Mar 1, 2027 to Mar 9, 2027", "End it today"),
    ] {
      wait(1s)
      tab.click("{verb} the leave of {who} from {days}")
      expect tab.has_text(css("dialog"), who)
      tab.click(accept)
    }

    left = club.cy.send(Server.leaves.of_tournament(club.tournament_id)).absences
    expect left.filter(it => it.player.id == id).map(it => it.period.last_day) == [on(3, 1)]
    expect left.count(it => it.period.last_day.day == 9) == 4
  })
}

test "the entry that's turned down is the one whose address is shown" {
  play(() => {
    ((dora, id), picked) = (opened(), each(0..3))
    tab = dora.open_tab("/tournaments/{id}")
    players = joined_as.map(it => player(it))
    for entrant in players { entrant.send(Server.entries.enter(id)) }
    (name, email) = (maybe_rename(players, picked), email_of(joined_as[picked]))
    wait(5s)
    tab.click(in_row(email, "Turn down {name} ({email})"))
    expect dora.send(Server.tournaments.one(id)).entrants.map(it => it.id)
      == players.map(it => own_id(it)).filter(it => it != own_id(players[picked]))
  })
}

test "a game is adjudicated to the player whose color is shown" {
  play(() => {
    (club, picked) = (started_club(), each(0..2))
    (name, side) = (maybe_rename([copy club.ann, copy club.bo], picked), Side.all[picked])
    tab = club.open_game(club.dora)
    tab.click("Adjudicate")
    tab.click("{name} ({["White", "Black"][picked]}) wins")
    tab.type("Your reasons, which everyone can read", "The other has withdrawn.")
    tab.click("End the game")
    expect club.summary().outcome?.winner == side
  })
}

test "a tournament is handed to the director whose address is shown" {
  play(() => {
    ((_, id), picked) = (opened(), each(0..3))
    directors = joined_as.map(it => invited(it, :director).0)
    (name, email) = (maybe_rename(directors, picked), email_of(joined_as[picked]))
    tab = signed_in("admin").open_tab("/tournaments/{id}")
    tab.click("Change director")
    tab.type("New director", "{name} ({email})")
    tab.click("Hand it over")
    expect directors[picked].send(Server.tournaments.one(id)).is_directing
  })
}
