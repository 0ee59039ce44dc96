import test_tabs { css }
import server/scenarios { anonymous }
import ./helpers/rows { spring_open }
import ./helpers/users { invited, joined }
import ./main { play }

with scenarios

test "a director opens a tournament, and everyone sees its terms" with test_tabs {
  play(() => {
    (office, home) = (
      invited("Dora", :director).0.open_tab("/tournaments"),
      joined("Ann").open_tab("/tournaments"),
    )
    expect home.is_visible("There are no tournaments yet. A director opens each one.")
    office.click("New tournament")
    office.type("Name", "Autumn Cup")
    office.type("Days for every ten moves", "0")
    office.click("Open for entries")
    expect office.is_visible("Allow from 1 to 365 days.")

    office.type("Days for every ten moves", "40")
    expect office.value("Days of leave a year") == "30"
    office.type("Days of leave a year", "91")
    office.click("Open for entries")
    expect office.is_visible("Give from 0 to 90 days.")

    office.type("Days of leave a year", "90")
    office.type("Each pair plays", "double")
    office.click("Open for entries")
    home.reload()
    expect home.texts(css(".cards h3")) == ["Autumn Cup"]
    expect home.is_visible("Double round robin · 40 days per ten moves · 90 days of leave a year")
    expect home.is_visible("0 of 7 places taken · Directed by Dora")
  })
}

test "a player can't open a tournament, and a visitor can't list them" with test_tabs {
  play(() => {
    ann = joined("Ann")
    expect not ann.open_tab("/tournaments").is_visible("New tournament")
    expect ann.send(Server.tournaments.open(spring_open)) fails e and e.kind is :forbidden
    expect anonymous().send(Server.tournaments.list()) fails e and e.kind is :signed_out
  })
}
