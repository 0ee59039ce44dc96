import test_tabs { css, role }
import server/scenarios { TestClient, anonymous }
import ./account { joined }
import ./club { started_club }
import ./desk
import ./games
import ./main { play }
import ./results

with scenarios

pub fn set_profile(player: TestClient, address: Address?, zone: Text? = none) {
  saved = player.send(Server.profile.mine())
  _ = player.send(Server.profile.update(Edit.of(saved, Profile { ..saved, address, zone })))
}

test "a player saves their name, their address and their time zone" with test_tabs {
  play(() => {
    ann = joined("Ann")
    tab = ann.open_tab("/account")
    tab.type("Your name", "Ann Lee")
    tab.type("Postal address", "4 Mill Lane")
    tab.type("Time zone", "new yo")
    tab.click(role(:option, "America/New York"))
    tab.click("Save")
    expect ann.send(Server.profile.mine())
      == Profile { name: "Ann Lee", address: "4 Mill Lane", zone: "America/New_York" }

    tab.type("Postal address", "")
    tab.click("Save")
    expect ann.send(Server.profile.mine()).address is none
  })
}

test "a time zone that doesn't exist is refused" {
  play(() => {
    expect set_profile(joined("Ann"), none, zone: "Atlantis/Harbor") fails e
      and "{e}".contains("Choose one of the time zones")
  })
}

test "a player's address can be changed, but not removed until their last game is over" {
  play(() => {
    club = started_club()
    set_profile(club.bo, "2 New Street")
    for game in club.bo.send(Server.desk.my_games()) {
      expect set_profile(club.bo, none) fails e and "{e}".contains("opponents need")
      opponent = if game.id == club.game_id { club.ann } else { club.cy }
      expect opponent.send(Server.games.one(game.id)).opponents_address == "2 New Street"
      club.bo.send(Server.results.resign(game.id))
    }

    set_profile(club.bo, none)
    expect club.bo.send(Server.profile.mine()).address is none
  })
}

test "a player who blanks their address during a game is told why it's needed" with test_tabs {
  play(() => {
    tab = started_club().bo.open_tab("/account")
    tab.type("Postal address", "")
    tab.click("Save")
    expect tab.has_text(css("main"), "Your opponents need an address until your games are over.")
  })
}

test "a search for a time zone ignores case, accents and underscores" {
  play(() => {
    ann = joined("Ann")
    expect ann.send(Server.profile.zones("SÃO pau")) == ["America/Sao_Paulo"]
    expect ann.send(Server.profile.zones("")).size == 30
  })
}

// A slow search passes the server's limit on a request's CPU time, which a test counts in steps.
test "a long search for a time zone is quick" {
  play(() => {
    expect joined("Ann").send(Server.profile.zones("é".repeat(900_000))).is_empty()
  })
}
