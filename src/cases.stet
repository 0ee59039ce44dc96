// What all cases have in common: how they're shown, answered and withdrawn.
import calls { Seen }
import time { Date }
import server/backend { User }
import ../share/reading { Reading }
import ../share/sides { Side }
import ./access
import ./saved_case { Case, Matter, Remark, Status, Words }
import ./saved_game { Game }
import ./state { State }

// A case as one person sees it, with all that a ruling on it depends on. `words` is none for anyone
// but the players and their director. `date_now` is what a questioned date is at present, and
// `clock_now` what a claimed clock now reads for the same moves.
pub data CaseFile {
  game_id: Text,
  number: Size,
  matter: Matter,
  raised_by: Side,
  raised_on: Date,
  status: Status,
  words: Words?,
  date_now: Date?,
  clock_now: Reading?,
  may_answer: Bool,
  may_withdraw: Bool,
  may_rule: Bool,
}

pub fn files(db: State, user: User, now: Moment, id: Str, game: Game) -> List<CaseFile> {
  // `db` is read in a `map`, which the proofs in src/privacy.stet can follow.
  numbers = List.filled_by(game.cases.size, i => Size(i))
  numbers.map(number => file(db, user, now, id, game, number))
}

fn file(db: State, user: User, now: Moment, id: Str, game: Game, number: Size) -> CaseFile {
  (saved, side) = (game.cases[number], game.side_of(user.id))
  is_director = access.directs(user, db.tournament_of(game))
  is_open = saved.status is :open and game.outcome is none
  CaseFile {
    game_id: id,
    number,
    matter: saved.matter,
    raised_by: saved.raised_by,
    raised_on: saved.raised_on,
    status: saved.status,
    words: access.words(db, user, game, saved),
    date_now: if saved.matter is :date(question) { game.dates.get(question.slot) } else { none },
    clock_now: claimed_clock(game, saved, db.today_in(game, now)),
    may_answer: is_open and side == saved.raised_by.other() and saved.words.answer is none,
    may_withdraw: is_open and side == saved.raised_by,
    may_rule: is_open and is_director,
  }
}

fn claimed_clock(game: Game, saved: Case, today: Date) -> Reading? {
  :time(claimed) = saved.matter else return none
  game.reading_at(saved.raised_by.other(), claimed.move, today)
}

fn open_case(game: Game, number: Size) -> Case {
  saved = game.cases.get(number) else fail calls.not_found("There's no such case.")
  match saved.status {
    :open => copy saved
    :withdrawn => fail calls.invalid("That has been withdrawn.")
    :ruled(_) => fail calls.invalid("The director has already ruled on that.")
  }
}

// Returns the game, if the user is its director, and the case is open and just as they saw it.
pub fn game_to_rule_in(db: State, user: User, now: Moment, seen: Seen<CaseFile>) -> Game {
  (id, number) = (seen.value.game_id, seen.value.number)
  game = access.game_to_direct(db, user, id)
  _ = open_case(game, number)
  seen.check_unchanged(file(db, user, now, id, game, number))
  game
}

export mutation answer(user: User, edit db: State, id: Text, number: Size, reply: Remark) {
  (saved, side) = access.game_to_play(db, user, id)
  raised = open_case(saved, number)
  if raised.raised_by == side { fail calls.forbidden("That's for your opponent to answer.") }
  if raised.words.answer is not none { fail calls.invalid("You've already answered that.") }

  var game = saved
  game.cases[number].words.answer = reply
  db.games.put(id, game)
}

export mutation withdraw(user: User, edit db: State, id: Text, number: Size) {
  (saved, side) = access.game_to_play(db, user, id)
  if open_case(saved, number).raised_by != side {
    fail calls.forbidden("Only the player who raised that can withdraw it.")
  }

  var game = saved
  game.cases[number].status = :withdrawn
  db.games.put(id, game)
}
