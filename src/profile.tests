import test_tabs { role }
import server/scenarios { TestClient, anonymous }
import ./account { joined }
import ./main { play }

with scenarios

pub fn set_profile(player: TestClient, address: Address?, zone: Text? = none) {
  saved = player.send(Server.profile.mine())
  _ = player.send(Server.profile.update(Edit.of(saved, Profile { ..saved, address, zone })))
}

test "a player saves their name, their address and their time zone" with test_tabs {
  play(() => {
    ann = joined("Ann")
    tab = ann.open_tab("/account")
    tab.type("Your name", "Ann Lee")
    tab.type("Postal address", "4 Mill Lane")
    tab.type("Time zone", "new yo")
    tab.click(role(:option, "America/New York"))
    tab.click("Save")
    expect ann.send(Server.profile.mine())
      == Profile { name: "Ann Lee", address: "4 Mill Lane", zone: "America/New_York" }

    tab.type("Postal address", "")
    tab.click("Save")
    expect ann.send(Server.profile.mine()).address is none
  })
}

test "a time zone that doesn't exist is refused" {
  play(() => {
    expect set_profile(joined("Ann"), none, zone: "Atlantis/Harbor") fails e
      and "{e}".contains("Choose one of the time zones")
  })
}
