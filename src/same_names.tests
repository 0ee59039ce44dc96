// Telling apart people who have the same name.
import test_tabs { BrowserTab, css }
import server/scenarios { TestClient }
import ./club { Club, started_club }
import ./entries { own_id }
import ./leaves
import ./main { play }
import ./profile { rename }

with scenarios, test_tabs

fn fill_in_grant(tab: BrowserTab, player: Str, first_day: Str, last_day: Str) {
  tab.type("Player", player)
  tab.type("First day", first_day)
  tab.type("Last day", last_day)
  tab.type(css("textarea"), "In hospital")
  tab.click("Grant these days")
}

// Whose each period of leave is, earliest first.
fn ids_on_leave(club: Club) -> List<Text> {
  club.cy.send(Server.leaves.of_tournament(club.tournament_id)).absences.map(it => it.player.id)
}

test "adjudicating gives each player's color" {
  play(() => {
    club = started_club()
    rename(club.bo, "Ann")
    tab = club.open_game(club.dora)
    tab.click("Adjudicate")
    expect tab.texts(css("dialog fieldset label"))
      == ["Ann (White) wins", "Ann (Black) wins", "A draw"]
  })
}

test "the director grants special leave by email address, which a player isn't sent" {
  play(() => {
    club = started_club()
    rename(club.bo, "Ann")
    address: Text = "/tournaments/{club.tournament_id}"
    (tab, cy) = (club.dora.open_tab(address), club.cy.open_tab(address))
    tab.click("Grant special leave")
    expect tab.texts(css("dialog option"))
      == ["Choose…", "Ann (ann@example.com)", "Ann (bo@example.com)", "Cy (cy@example.com)"]
    fill_in_grant(tab, "Ann (bo@example.com)", "2027-03-20", "2027-03-24")
    expect tab.is_visible("Grant Ann (bo@example.com) leave from Mar 20, 2027 to Mar 24, 2027?")
    tab.click("Yes, grant it")
    expect ids_on_leave(club) == [own_id(club.bo)]

    cy.reload()
    expect cy.is_visible("Special") and not cy.received_text().contains("@example.com")
  })
}
