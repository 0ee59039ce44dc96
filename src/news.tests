import calls { Seen }
import server/scenarios { checkpoint, kill, start, wait }
import ./helpers/calendar { on, wait_until }
import ./helpers/club {
  claim_win, club_with_bo_late, question, rule_on_claim, rule_on_date, started_club,
}
import ./helpers/inbox { news_for }
import ./helpers/users { rename }
import ./main { play }
import ./results

with scenarios

test "every entrant hears that a tournament starts" {
  play(() => {
    since = checkpoint()
    _ = started_club()
    expect news_for(each("Ann", "Bo", "Cy"), since).last() == "Spring Open starts on Mar 1, 2027."
  })
}

test "the opponent and the director hear of a claim, and both players of the ruling" {
  play(() => {
    (club, since) = (club_with_bo_late(), checkpoint())
    claim_win(club, club.ann)
    wait(30s)
    rule_on_claim(club, :upheld)
    (claimed, ruled) =
      ("Ann – Bo: Ann has claimed a win on time.", "Ann – Bo: Dora has upheld the claim on time.")
    expect news_for("Bo", since) == [claimed, ruled]
    expect news_for("Dora", since) == [claimed] and news_for("Ann", since) == [ruled]
    expect news_for("Cy", since).is_empty()
  })
}

test "both players hear of a ruling on a date, a dismissal and an adjudication" {
  play(() => {
    club = started_club()
    club.log([0, 0])
    wait(30s)
    wait_until(on(4, 1))
    since = checkpoint()
    question(club, club.bo, 1)
    rule_on_date(club, none)
    claim_win(club, club.ann)
    rule_on_claim(club, :dismissed)
    club.dora.send(Server.results.adjudicate(club.game_id, Seen.of(3), :draw, "Abandoned."))

    (questioned, claimed) =
      ("Ann – Bo: Bo has questioned a date.", "Ann – Bo: Ann has claimed a win on time.")
    rulings: List<Text> = [
      "Ann – Bo: Dora has adjudicated the game.",
      "Ann – Bo: Dora has dismissed the claim on time.",
      "Ann – Bo: Dora has ruled on a date.",
    ]

    // Mail may be sent in any order.
    expect news_for("Ann", since).sorted() == [Text(questioned)] + rulings
    expect news_for("Bo", since).sorted() == [Text(claimed)] + rulings
    expect news_for("Dora", since).sorted() == [claimed, questioned]
    expect news_for("Cy", since).is_empty()
  })
}

test "news links to its game, keeps the words out, and outlasts a crash" {
  play(() => {
    club = started_club()
    club.log([0])
    wait(30s)
    since = checkpoint()
    question(club, club.bo, 1)
    kill()
    start([])
    wait(1m)
    sent = since.outgoing_calls("MAIL ann@example.com")
    expect sent.last()?.body.words().list().join(" ")
      == "Ann – Bo: Bo has questioned a date. https://app.example/games/{club.game_id}"
  })
}

test "a line break in a name doesn't stop the mail" {
  play(() => {
    club = started_club()
    rename(club.ann, "Ann\r\nBcc: x@example.com")
    wait(30s)
    since = checkpoint()
    club.ann.send(Server.results.resign(club.game_id))
    expect news_for("Bo", since).size == 1
  })
}
