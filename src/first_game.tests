// Follows "Try a first game" in README.md, press by press, in one browser.
import test_tabs { BrowserTab, css, open_tab }
import server/scenarios { checkpoint }
import ./helpers/inbox { news_for }
import ./helpers/users { join_by_form, sign_in_by_form }
import ./main { play }

fn switch_to(tab: BrowserTab, name: Str) {
  tab.click("Sign out")
  sign_in_by_form(tab, name, "a-password")
}

test "a newcomer gets from an empty server to a letter's arrival" with scenarios, test_tabs {
  play(() => {
    tab = open_tab("/")
    sign_in_by_form(tab, "admin", "a-password")
    tab.click("Your account")
    tab.click("Save")
    tab.click("Tournaments")
    tab.click("New tournament")
    tab.type("Name", "Spring Open")
    tab.click("Open for entries")

    for name in ["Ann", "Bo"] {
      tab.click("Sign out")
      join_by_form(tab, name)
      tab.click("Spring Open")
      tab.click("Enter")
      tab.type("Postal address", "1 {name} Street")
      tab.click("Save and enter")
    }

    switch_to(tab, "admin")
    tab.click("Spring Open")
    tab.type("First day", "2027-03-01")
    tab.click("Start the tournament")

    switch_to(tab, "Ann")
    expect tab.is_visible("Bo awaits your move 1")
    since = checkpoint()
    tab.type("Move (optional)", "e4")
    tab.click("Log postmark")
    expect news_for("Bo", since).has("Ann – Bo: Ann posted move 1 on Mar 1, 2027.")

    switch_to(tab, "Bo")
    expect tab.is_visible("Ann's move 1 is in the mail")
    tab.click("Log arrival")
    tab.click(css("a", text: "Black against Ann"))
    expect tab.texts(css(".clock.black .badge")) == ["Running"] and tab.count(css(".board")) == 1
  })
}
