import test_tabs { css, open_tab }
import server/scenarios { anonymous, checkpoint }
import ./account
import ./helpers/users { id_of, invited, join_by_form, mailed_code, signed_in }
import ./main { play }
import ./people
import ./reset

test "an admin invites someone as a director, demotes them, and disables them"
    with scenarios, test_tabs {
  play(() => {
    (office, since) = (signed_in("admin").open_tab("/account"), checkpoint())
    office.click("People")
    office.type("Their name", "ann")
    office.type("Their email", "ann@example.com")
    office.type("Their role", "director")
    office.click("Invite")
    anonymous().send(Server.reset.set_password(mailed_code("ann", since), "a-password"))

    ann = signed_in("ann")
    expect ann.send(Server.people.list()).size == 2
    office.click("Make ann@example.com player")
    expect ann.send(Server.people.list()) fails e and e.kind is :forbidden
    office.click("Disable ann@example.com")
    expect ann.send(Server.people.list()) fails e and e.kind is :signed_out
  })
}

test "a director can't give a role, or change another director or an admin" with scenarios {
  play(() => {
    ((ann, _), _) = (invited("ann", :director), invited("bo", :director))
    inviting = Server.people.invite("cy", "cy@example.com", :director)
    expect ann.send(inviting) fails e and e.kind is :forbidden
    for person in ann.send(Server.people.list()) {
      expect ann.send(Server.people.set_disabled(person.id, true)) fails e and e.kind is :forbidden
    }
  })
}

test "an admin can disable another, even the first, but not themselves" with scenarios {
  play(() => {
    ((ann, ann_id), first) = (invited("ann", :admin), signed_in("admin"))
    ann.send(Server.people.set_disabled(id_of(ann, "admin"), true))
    expect first.send(Server.people.list()) fails e and e.kind is :signed_out
    expect ann.send(Server.people.set_disabled(ann_id, true)) fails e and e.kind is :forbidden
  })
}

test "deleting an invitation ends its link, and frees its address" with scenarios, test_tabs {
  play(() => {
    (office, since) = (invited("Dora", :director).0.open_tab("/people"), checkpoint())
    office.type("Their name", "Eve")
    office.type("Their email", "eve@example.com")
    office.click("Invite")
    expect office.is_visible("eve@example.com · player, invited")
    code = mailed_code("Eve", since)
    office.click("Delete eve@example.com")
    expect office.texts(css("main li b")).sorted() == ["Admin", "Dora"]

    tab = open_tab("/reset#{code}", browser: "Eve's")
    tab.type("Password", "a-password")
    tab.click("Set password")
    expect tab.is_visible("This link has been used or has expired.")
    tab.visit("/")
    join_by_form(tab, "Eve")
    expect signed_in("Eve").send(Server.account.me()).name == "Eve"
  })
}
