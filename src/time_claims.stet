// Claiming a win on time, and the director's ruling on it.
import calls { Seen }
import server/backend { Tx, User }
import ./access
import ./cases { CaseFile }
import ./news
import ./saved_case { Case, Remark, Ruling, Verdict, Words }
import ./saved_game { Outcome }
import ./state { State }

export mutation raise(user: User, edit db: State, edit tx: Tx, id: Text, statement: Remark?) {
  (saved, side) = access.game_to_play(db, user, id)
  today = db.today_in(saved, tx.now)
  if saved.claim_refusal(side, today) is some(reason) { fail calls.invalid(reason) }

  var game = saved
  if game.draw_offer == side { game.draw_offer = none }
  clock = game.reading_to_claim(side.other(), today)
  game.cases.push(Case {
    matter: :time(clock),
    raised_by: side,
    raised_on: today,
    words: Words { statement },
  })

  news.tell_of_game(db, edit tx, id, game, "has claimed a win on time")
  db.games.put(id, game)
}

export mutation rule(
  user: User,
  edit db: State,
  edit tx: Tx,
  seen: Seen<CaseFile>,
  verdict: Verdict,
  reasons: Remark,
) {
  (id, number) = (seen.value.game_id, seen.value.number)
  var game = cases.game_to_rule_in(db, user, tx.now, seen)
  Case { matter, raised_by, .. } = copy game.cases[number]
  :time(claimed) = matter else fail calls.invalid("That isn't a claim on time.")

  if verdict is :upheld {
    // A postmark may have been logged since the claim, or a date questioned or changed.
    today = db.today_in(game, tx.now)
    if game.forfeit_refusal(raised_by.other(), claimed.move, today) is some(reason) {
      fail calls.invalid(reason)
    }

    game.outcome = Outcome { winner: raised_by, ending: :time, ended_on: today }
  }

  made_on = db.today_for(user.id, tx.now)
  ruling = Ruling { verdict, date: none, director_id: user.id, made_on }
  game.cases[number] = game.cases[number].with_ruling(ruling, reasons)
  news.tell_of_game(db, edit tx, id, game, "has {verdict.name} the claim on time")
  db.games.put(id, game)
}
