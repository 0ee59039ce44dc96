import tasks
import test_tabs { css }
import server/scenarios { checkpoint, wait }
import ./games
import ./helpers/club { claim_win, club_with_bo_late, question, rule_on_date, started_club }
import ./helpers/inbox { news_for }
import ./main { play }

with scenarios

test "a player resigns, which ends the game and any case in it" with test_tabs {
  play(() => {
    club = started_club()
    club.log([0])
    question(club, club.bo, 1)
    tab = club.open_game(club.ann)
    tab.click("Resign")
    tab.click("Yes, resign")
    expect tab.texts(css(".envelope h2, .postmark")) == ["0–1", "Bo won by resignation"]
    expect tab.texts(css(".badge")) == ["Lapsed"] and not tab.is_visible("Resign")
    expect rule_on_date(club, none) fails e and e.message == "This game is over."
    expect club.bo.send(Server.results.resign(club.game_id)) fails e
      and e.message == "This game is over."
  })
}

test "a draw is declined, offered back and accepted" with test_tabs {
  play(() => {
    club = started_club()
    (ann, bo) = (club.open_game(club.ann), club.open_game(club.bo))
    ann.click("Offer a draw")
    wait(5s)
    expect bo.is_visible("Ann offers a draw.") and not ann.is_visible("Accept")
    expect club.summary().draw_offer is none
    bo.click("Decline")
    bo.click("Offer a draw")
    wait(5s)
    ann.click("Accept")
    ann.click("Yes, draw")
    expect ann.texts(css(".envelope h2, .postmark")) == ["½–½", "Drawn by agreement"]
  })
}

test "an offer is made and taken back with no email, and an agreed draw is emailed" with test_tabs {
  play(() => {
    club = started_club()
    wait(30s)
    (ann, bo, since) = (club.open_game(club.ann), club.open_game(club.bo), checkpoint())
    ann.click("Offer a draw")
    wait(1m)
    expect bo.is_visible("Ann offers a draw.")
    ann.click("Take it back")
    wait(1m)
    expect not bo.is_visible("Ann offers a draw.") and since.outgoing_calls("MAIL").is_empty()

    ann.click("Offer a draw")
    wait(1m)
    bo.click("Accept")
    bo.click("Yes, draw")
    for name in ["Ann", "Dora"] {
      expect news_for(name, since) == ["Ann – Bo: Bo has agreed to a draw."]
    }

    for name in ["Bo", "Cy"] { expect news_for(name, since).is_empty() }
  })
}

test "nobody accepts their own offer, or one that has been taken back or played on from" {
  play(() => {
    club = started_club()
    (offering, accepting) =
      (Server.results.offer_draw(club.game_id), Server.results.accept_draw(club.game_id))
    club.ann.send(offering)
    expect club.ann.send(accepting) fails e and e.kind is :invalid
    expect club.bo.send(offering) fails e and e.message.contains("already offered")
    club.log([0, 0])
    expect club.bo.send(Server.games.one(club.game_id)).summary.draw_offer == :white

    if each(true, false) {
      club.log([0])
    } else {
      club.ann.send(Server.results.drop_offer(club.game_id, :white))
    }

    expect club.bo.send(accepting) fails e
      and e.message == "Your opponent isn't offering a draw now."
  })
}

test "a late player can't answer a claim by accepting an old offer" {
  play(() => {
    club = club_with_bo_late()
    club.ann.send(Server.results.offer_draw(club.game_id))
    claim_win(club, club.ann)
    expect club.bo.send(Server.results.accept_draw(club.game_id)) fails e and e.kind is :invalid
  })
}

test "if both players resign at once, only the first does" {
  play(() => {
    club = started_club()
    players = [copy club.ann, copy club.bo]
    replies = tasks.map_index(2, i => players[i].post_call(Server.results.resign(club.game_id)))
    expect replies.count(reply => reply.status() == 200) == 1
    expect club.summary().outcome?.winner
      == if replies[0].status() == 200 { Side.black } else { Side.white }
  })
}

test "only the director adjudicates, and only a player resigns or offers a draw" with test_tabs {
  play(() => {
    club = started_club()
    id = club.game_id
    expect club.ann.send(Server.results.adjudicate(id, Seen.of(1), :white, "Mine.")) fails e
      and e.kind is :forbidden
    for call in [
      Server.results.resign(id),
      Server.results.offer_draw(id),
      Server.results.accept_draw(id),
    ] {
      expect club.dora.send(call) fails e and e.kind is :forbidden
    }

    expect not club.open_game(club.ann).is_visible("Adjudicate")
    tab = club.open_game(club.dora)
    tab.click("Adjudicate")
    tab.click("Bo (Black) wins")
    tab.type("Your reasons, which everyone can read", "Ann has withdrawn.")
    tab.click("End the game")
    expect tab.is_visible("Bo won by adjudication") and tab.is_visible("Ann has withdrawn.")
  })
}

test "a game isn't adjudicated from a screen that's behind its dates" {
  play(() => {
    club = started_club()
    club.log([0])
    expect club.dora.send(
      Server.results.adjudicate(club.game_id, Seen.of(1), :black, "Ann is silent.")
    ) fails e and e.message.contains("has just been logged")
  })
}
