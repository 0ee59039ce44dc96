import test_tabs { css }
import server/scenarios
import ./desk
import ./helpers/club { question, rule_on_date, started_club }
import ./helpers/users { invited, own_id, signed_in }
import ./main { play }
import ./people

with scenarios

test "an admin hands a tournament over, and its open cases go with it" with test_tabs {
  play(() => {
    (club, (ed, ed_id)) = (started_club(), invited("Ed", :director))
    club.log([0])
    question(club, club.bo, 1)
    tab = club.open_tournament(signed_in("admin"))
    tab.click("Change director")
    expect tab.texts(css("dialog option"))
      == ["Choose…", "Admin (admin@example.com)", "Ed (ed@example.com)"]
    tab.type("New director", ed_id)
    tab.click("Hand it over")

    expect ed.send(Server.desk.docket()).size == 1
    expect rule_on_date(club, none) fails e and e.kind is :forbidden
  })
}

test "nobody who plays in a tournament directs it, or chooses who does" {
  play(() => {
    (club, admin, (_, ed_id)) = (started_club(), signed_in("admin"), invited("Ed", :director))
    to_ann = Server.handover.give(club.tournament_id, own_id(club.ann))
    expect admin.send(to_ann) fails e and e.message == "That person isn't a director."
    admin.send(Server.people.set_role(own_id(club.ann), :admin))
    expect admin.send(to_ann) fails e
      and e.message == "That director is playing in this tournament."
    for other in [signed_in("Ann"), copy club.dora, copy club.bo] {
      expect other.send(Server.handover.give(club.tournament_id, ed_id)) fails e
        and e.kind is :forbidden
    }
  })
}

test "a director who has been made a player can no longer rule" {
  play(() => {
    club = started_club()
    club.log([0])
    question(club, club.bo, 1)
    signed_in("admin").send(Server.people.set_role(own_id(club.dora), :player))
    expect rule_on_date(club, none) fails e and e.kind is :forbidden
    expect club.last_case(club.dora).value.words is none
  })
}

test "a director can't lock an opponent out while their clock runs" {
  play(() => {
    club = started_club()
    expect club.dora.send(Server.people.set_disabled(own_id(club.bo), true)) fails e
      and e.kind is :forbidden
  })
}
