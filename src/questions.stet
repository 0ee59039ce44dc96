// Questioning an opponent's date, and the director's ruling on it.
import calls { Seen }
import time { Date }
import server/backend { Tx, User }
import ../share/sides { is_postmark, side_at }
import ./access
import ./cases { CaseFile }
import ./dates
import ./news
import ./saved_case { Case, Question, Remark, Ruling, Verdict, Words }
import ./saved_game { Correction, Game }
import ./state { State }

// `seen` is the date as the player saw it, since its owner may have corrected it meanwhile.
export mutation raise(
  user: User,
  edit db: State,
  edit tx: Tx,
  id: Text,
  seen: Seen<Question>,
  statement: Remark,
) {
  (saved, side) = access.game_to_play(db, user, id)
  (slot, today) = (seen.value.slot, db.today_in(saved, tx.now))
  if saved.question_refusal(side, slot, today) is some(reason) { fail calls.invalid(reason) }
  question = Question { slot, logged: saved.dates.get(slot) }
  seen.check_unchanged(question)

  var game = saved
  game.cases.push(Case {
    matter: :date(question),
    raised_by: side,
    raised_on: today,
    words: Words { statement },
  })

  news.tell_of_game(db, edit tx, id, game, "has questioned a date")
  db.games.put(id, game)
}

// Upholding a question puts `date` in its slot. Dismissing it leaves what's there.
export mutation rule(
  user: User,
  edit db: State,
  edit tx: Tx,
  seen: Seen<CaseFile>,
  verdict: Verdict,
  date: Date?,
  reasons: Remark,
) {
  (id, number) = (seen.value.game_id, seen.value.number)
  var game = cases.game_to_rule_in(db, user, tx.now, seen)
  :date(question) =
    copy game.cases[number].matter else fail calls.invalid("That isn't a question about a date.")
  (slot, made_on) = (question.slot, db.today_for(user.id, tx.now))

  if verdict is :upheld {
    right_date = date else fail calls.invalid("Enter the right date.", field: "date")
    set_date(
      edit game,
      slot,
      right_date,
      db.today_for(game.player_id(side_at(slot)), tx.now),
      made_on,
    )
  }

  ruling = Ruling { verdict, date: game.dates.get(slot), director_id: user.id, made_on }
  game.cases[number] = game.cases[number].with_ruling(ruling, reasons)
  news.tell_of_game(db, edit tx, id, game, "has ruled on a date")
  db.games.put(id, game)
}

fn set_date(edit game: Game, slot: Size, date: Date, owners_today: Date, made_on: Date) {
  require 1 <= slot <= game.dates.size

  // A missing postmark can't be questioned.
  require slot < game.dates.size or not is_postmark(slot)

  dates.check_fits(game.dates, slot, date, owners_today)
  logged = game.dates.get(slot) else return game.dates.push(date)
  if date == logged {
    fail calls.invalid("That's the date that's logged. Change it, or let it stand.", field: "date")
  }

  game.corrections.push(Correction { slot, from: logged, to: date, made_on })
  game.dates[slot] = date
}
