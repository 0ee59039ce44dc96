// What several screens read from a game's summary.
import locale
import time { Date, days_between }
import ../../share/reading { Reading }
import ../../share/sides { Side, is_postmark, move_at, side_at }
import ../../src/games { Seat, Summary }
import ../../src/saved_game { Outcome }
import ./wording

pub fn seat(game: Summary, side: Side) -> Seat {
  if side is :white { game.white } else { game.black }
}

pub fn name(game: Summary, side: Side) -> Text { seat(game, side).player.name }

pub fn title(game: Summary) -> Text { "{name(game, :white)} – {name(game, :black)}" }

// The player whose letter the game is waiting for, whether it's unwritten or in the mail.
pub fn writer(game: Summary) -> Side { side_at(game.next_slot - 1) }

// Whether the viewer has the game's next date to log.
pub fn is_my_turn(game: Summary) -> Bool {
  game.outcome is none and game.my_side == side_at(game.next_slot) and not is_upcoming(game)
}

pub fn score(outcome: Outcome) -> Str {
  match outcome.winner {
    some(:white) => "1–0"
    some(:black) => "0–1"
    none => "½–½"
  }
}

pub fn is_in_mail(game: Summary) -> Bool { not is_postmark(game.next_slot) }

pub fn is_upcoming(game: Summary) -> Bool { game.next_slot == 1 and game.today < game.since }

pub fn days_waiting(game: Summary) -> Int { max(0, days_between(game.since, game.today)) }

pub fn is_running(game: Summary, side: Side) -> Bool {
  game.outcome is none
    and writer(game) == side
    and not is_in_mail(game)
    and not is_upcoming(game)
    and not is_on_leave(game, side)
}

pub fn is_on_leave(game: Summary, side: Side) -> Bool {
  seat(game, side).on_leave_until is not none
}

// The last day on which the player who is thinking can post in time.
pub fn deadline(game: Summary) -> Date { game.deadline else panic("someone is thinking") }

fn result(game: Summary, outcome: Outcome) -> Text {
  how = match outcome.ending {
    :time => "on time"
    :resignation => "by resignation"
    :agreement => "by agreement"
    :adjudication(_) => "by adjudication"
  }

  outcome.winner.map(winner => "{name(game, winner)} won {how}") else "Drawn {how}"
}

pub fn status(game: Summary) -> Text {
  if game.outcome is some(outcome) { return result(game, outcome) }
  (who, move) = (name(game, writer(game)), move_at(game.next_slot - 1))
  if is_upcoming(game) { return "{who} opens on {locale.date(game.since)}" }
  if is_in_mail(game) {
    "{who}'s move {move} is in the mail"
  } else {
    "{who} is thinking about move {move}"
  }
}

// Names the date in a slot, as in "the day that move 3 reached Bo".
pub fn date_name(game: Summary, slot: Int) -> Text {
  owner = name(game, side_at(slot))
  if is_postmark(slot) { return "the day that {owner} posted move {move_at(slot)}" }
  "the day that move {move_at(slot - 1)} reached {owner}"
}

pub fn time_left(clock: Reading) -> Text {
  left = clock.days_left()
  if clock.is_exceeded() { "{wording.days(-left)} over" } else { "{wording.days(left)} left" }
}
