// Logging and correcting postmarks and arrivals.
import calls { Edit }
import time { Date, days_between }
import server/backend { Tx, User }
import server/private_rows { Private }
import ../share/sides { is_postmark, side_at, start_slot }
import ./access
import ./alerts
import ./saved_game { Correction, Game, Opening, Overstep }
import ./state { MoveText, State }
import ./wording { spelled }

// With the `slot`, a screen that's out of date can't put a date against the wrong letter. With
// the `warnings` that it showed, it can't give up an overstep that the player wasn't told of.
export mutation log(
  user: User,
  edit db: State,
  edit tx: Tx,
  id: Text,
  slot: Size,
  date: Date,
  move: MoveText? = none,
  warnings: List<Overstep>? = none,
) {
  var game = access.game_to_date(db, user, id, slot)
  if slot < game.dates.size { fail calls.invalid("You've already logged that date.") }
  if slot > game.dates.size {
    fail calls.invalid("There's an earlier date still to be logged.")
  }

  (side, today) = (side_at(slot), db.today_for(user.id, tx.now))
  check_fits(game.dates, slot, date, today)
  if warnings is some(shown) and not game.to_warn_of(side, today).all(it => shown.has(it)) {
    fail calls.invalid(
      "This game has changed, and a postmark would now give up a claim. Look again first."
    )
  }

  if move is some(text) {
    if not is_postmark(slot) {
      fail calls.invalid("Only a letter's sender can note its move.")
    }

    db.moves.put((id, slot), Private(user.id, text))
  }

  // This is recorded now, since the note's sender can still change it or remove it.
  if not is_postmark(slot) and db.moves.has((id, slot - 1)) {
    game.openings.push(Opening { slot, day: today })
  }

  game.given_up.append(game.at_stake(side, today))
  game.dates.push(date)

  // As over the board, to make a move is to decline a draw.
  if is_postmark(slot) and game.draw_offer != side { game.draw_offer = none }
  if is_postmark(slot) {
    alerts.tell_of_postmark(edit db, edit tx, id, game, slot, date)
  }

  db.games.put(id, game)
}

export mutation correct(
  user: User,
  edit db: State,
  edit tx: Tx,
  id: Text,
  slot: Size,
  change: Edit<Date>,
) -> Date {
  var game = access.game_to_date(db, user, id, slot)
  if game.correction_refusal(slot) is some(reason) { fail calls.invalid(reason) }
  (logged, today) = (game.dates[slot], db.today_for(user.id, tx.now))
  date = change.over(logged)
  if date == logged { return date }
  if game.openings.first_where(it => it.slot == slot and days_between(date, it.day) < 0)
      is some(opening) {
    fail calls.invalid(after_opening(spelled(opening.day)), field: "date")
  }

  check_fits(game.dates, slot, date, today)

  game.dates[slot] = date
  game.corrections.push(Correction { slot, from: logged, to: date, made_on: today })
  db.games.put(id, game)
  date
}

// Refuses a date that can't go in this slot. `today` is the date where its player lives.
pub fn check_fits(dates: [Date], slot: Size, date: Date, today: Date) {
  require 1 <= slot <= dates.size
  claim succeeds
    == (days_between(date, today) >= 0
      and days_between(dates[slot - 1], date) >= 0
      and (slot + 1 >= dates.size or days_between(date, dates[slot + 1]) >= 0))

  if days_between(date, today) < 0 {
    fail calls.invalid("That day hasn't come yet. Today is {spelled(today)}.", field: "date")
  }

  if days_between(dates[slot - 1], date) < 0 {
    fail calls.invalid(too_early(slot, spelled(dates[slot - 1])), field: "date")
  }

  if dates.get(slot + 1) is some(next) and days_between(date, next) < 0 {
    fail calls.invalid(too_late(slot, spelled(next)), field: "date")
  }
}

fn too_early(slot: Size, earliest: Str) -> Text {
  if slot == start_slot + 1 {
    return "The game's first day is {earliest}, so it can't be before that."
  }

  if is_postmark(slot) {
    "A reply can't be posted before the letter that it answers arrived, on {earliest}."
  } else {
    "A letter can't arrive before it was sent, and this one's postmark is {earliest}."
  }
}

fn too_late(slot: Size, latest: Str) -> Text {
  if is_postmark(slot) {
    "A letter can't arrive before it was sent, and this one arrived on {latest}."
  } else {
    "A letter can't arrive after its reply was posted, on {latest}."
  }
}

fn after_opening(day: Str) -> Text {
  "You opened this letter's noted move when you logged it on {day}, so it can't have arrived after that."
}
