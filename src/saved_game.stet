// A game as it's saved, and what can be read from it.
import time { Date, days_between }
import server/store
import ../share/reading { Reading }
import ../share/sides { Side, is_postmark, side_at, start_slot }
import ./clock
import ./saved_case { Case, Question, Remark }
import ./saved_leave { Leave }
import ./saved_tournament { Allowance }

// share/sides.stet says what each of the `dates` means. A game has its own copy of each player's
// leave, which is only kept up to date while it's in play, so that its clocks are then fixed.
pub data Game {
  tournament_id: Text,
  white_id: Text,
  black_id: Text,
  allowance: Allowance,
  dates: List<Date>,
  corrections: List<Correction> = [],
  openings: List<Opening> = [],
  cases: List<Case> = [],
  given_up: List<Overstep> = [],
  white_leave: Leave = Leave {},
  black_leave: Leave = Leave {},
  draw_offer: Side? = none,
  outcome: Outcome? = none,
} where white_id != black_id and dates.size >= 1 and is_in_order(dates)

pub data Correction { slot: Size, from: Date, to: Date, made_on: Date }

// The day, by their own calendar, on which a player opened a noted move by logging its arrival in
// `slot`.
pub data Opening { slot: Size, day: Date }

// A player's being over the allowance at move 10, 20 and so on. One that's given up can't be
// claimed once they've begun their next move.
pub data Overstep { late: Side, move: Int }

pub type Ending = time | resignation | agreement | adjudication(Remark)

// `winner` is none for a draw.
pub data Outcome { winner: Side?, ending: Ending, ended_on: Date }

// No letter arrives before it's sent, and no reply is posted before the letter that it answers.
pub fn is_in_order(dates: [Date]) -> Bool {
  every slot in 1..dates.size { days_between(dates[slot - 1], dates[slot]) >= 0 }
}

pub fn Game.player_id(self, side: Side) -> Str {
  claim result == (if side == :white { @white_id } else { @black_id })

  match side {
    :white => @white_id
    :black => @black_id
  }
}

pub fn Game.side_of(self, user_id: Str) -> Side? {
  claim if result is some(side) { @player_id(side) == user_id }
  claim (result is none) == (user_id != @white_id and user_id != @black_id)

  if user_id == @white_id { return :white }
  if user_id == @black_id { :black } else { none }
}

pub fn Game.leave_of(self, side: Side) -> read Leave {
  if side is :white { @white_leave } else { @black_leave }
}

pub fn Game.with_leave(self, player_id: Str, leave: Leave) -> Game {
  Game {
    ..self,
    white_leave: if player_id == @white_id { leave } else { @white_leave },
    black_leave: if player_id == @black_id { leave } else { @black_leave },
  }
}

// Whether this is one of a player's games in a tournament, and is in play.
pub spec fn Game.is_played_by(self, tournament_id: Str, player_id: Str) -> Bool {
  @outcome is none
    and @tournament_id == tournament_id
    and (@white_id == player_id or @black_id == player_id)
}

pub fn Game.reading(self, side: Side, today: Date) -> Reading {
  @reading_at(side, clock.current_move(@dates, side), today)
}

pub fn Game.reading_at(self, side: Side, move: Int, today: Date) -> Reading {
  clock.read_at(@dates, @leave_of(side), @allowance, side, move, today)
}

// The last day on which the player who is thinking can post in time. It's before their letter's
// arrival if time had already run out.
pub fn Game.deadline(self) -> Date? {
  if @outcome is not none or not is_postmark(@dates.size) { return none }
  (side, arrival) = (side_at(@dates.size), @dates[@dates.size - 1])
  left = @reading(side, arrival).days_left()
  if left < 0 { arrival.plus_days(left) } else { @leave_of(side).last_day_within(arrival, left) }
}

// Whether the game is waiting for the letter whose postmark is in `slot` to arrive.
pub fn Game.is_in_mail(self, slot: Size) -> Bool { @outcome is none and slot + 1 >= @dates.size }

pub fn Game.has_dispute(self) -> Bool {
  @cases.any(it => it.status is :open and it.matter is :date(_))
}

pub fn Game.has_claim(self) -> Bool {
  @cases.any(it => it.status is :open and it.matter is :time(_))
}

// The day on which each claim on time that's open against this player was made.
pub fn Game.claim_days(self, player_id: Str) -> List<Date> {
  claim every day: Date {
    result.has(day) == any raised in @cases {
      raised.status is :open
        and raised.matter is :time(_)
        and (if raised.raised_by is :white { @black_id } else { @white_id }) == player_id
        and raised.raised_on == day
    }
  }

  open = @cases.filter(it => it.status is :open and it.matter is :time(_))
  open.filter(it => @player_id(it.raised_by.other()) == player_id).map(it => it.raised_on)
}

pub fn Game.is_disputed(self, slot: Size) -> Bool {
  @cases.any(it => it.status is :open and it.questions(slot))
}

pub fn Game.is_settled(self, slot: Size) -> Bool { @cases.any(it => it.settles(slot)) }

// ## Oversteps

// The oversteps by `late` that the dates show, apart from those that were given up.
fn Game.kept_oversteps(self, late: Side, today: Date) -> List<Overstep> {
  claim every it: Overstep {
    result.has(it)
      == (it.late == late
        and it.move <= clock.current_move(@dates, late)
        and is_kept(self, it, today))
  }

  var kept = List<Overstep>()
  for move in 1..=clock.current_move(@dates, late) {
    invariant every it: Overstep {
      kept.has(it) == (it.late == late and it.move < move and is_kept(self, it, today))
    }

    overstep = Overstep { late, move }
    if move % 10 != 0 or @given_up.has(overstep) { continue }
    if @reading_at(late, move, today).is_exceeded() { kept.push(overstep) }
  }

  kept
}

// What a claim against `late` would quote. That's their latest overstep that stands, or their clock
// as it is if none does.
pub fn Game.reading_to_claim(self, late: Side, today: Date) -> Reading {
  spec reached = clock.current_move(@dates, late)
  claim result.move == reached
    or (result.move < reached and is_kept(self, Overstep { late, move: result.move }, today))
  claim every move in result.move + 1..=reached {
    not is_kept(self, Overstep { late, move }, today) and not is_over(self, late, reached, today)
  }

  current = @reading(late, today)
  if current.is_exceeded() { return current }
  latest = @kept_oversteps(late, today).max_by(it => it.move) else return current
  @reading_at(late, latest.move, today)
}

// The opponent's oversteps that `side` would give up by logging the game's next date.
pub fn Game.at_stake(self, side: Side, today: Date) -> List<Overstep> {
  claim every it: Overstep {
    result.has(it)
      == (@outcome is none
        and @dates.size % 4 == (if side is :white { 1 } else { 3 })
        and not @has_dispute()
        and it.late == side.other()
        and it.move <= clock.current_move(@dates, it.late)
        and is_kept(self, it, today))
  }

  is_replying = @outcome is none and side_at(@dates.size) == side and is_postmark(@dates.size)
  if is_replying and not @has_dispute() { @kept_oversteps(side.other(), today) } else { [] }
}

// Those that `side` is warned of first. A claim that's with the director stays good, so it needs
// none.
pub fn Game.to_warn_of(self, side: Side, today: Date) -> List<Overstep> {
  is_claiming =
    @cases.any(it => it.status is :open and it.matter is :time(_) and it.raised_by == side)
  if is_claiming { [] } else { @at_stake(side, today) }
}

// ## What may be done
// Each of these returns why not, or none if they may. The page asks them too, so it only offers
// what the server would allow.

// Without a limit, one player could fill the game's record.
const max_corrections = 3

pub fn Game.correction_refusal(self, slot: Size) -> Text? {
  if @lock_on(slot) is some(reason) { return reason }
  if slot >= @dates.size { return "That date hasn't been logged yet." }
  if @has_claim() {
    return "No date can be corrected while a claim on time is with the director."
  }

  if @times_corrected(slot) >= max_corrections {
    return "A date can only be corrected {max_corrections} times."
  }

  none
}

// How long a letter is given to arrive before its sender may ask what has become of it.
const days_to_wait = 14

// A dispute holds off any claim on time, so nothing may be questioned over and over.
pub fn Game.question_refusal(self, side: Side, slot: Size, today: Date) -> Text? {
  if @lock_on(slot) is some(reason) { return reason }
  if side_at(slot) == side { return "That's your own date. You can correct it yourself." }
  if slot < @dates.size {
    asked = @cases.count(
      it => it.matter is :date(Question { logged: some(_), .. }) and it.questions(slot)
    )
    return if asked > @times_corrected(slot) {
      "You've already questioned that date."
    } else {
      none
    }
  }

  if slot > @dates.size or is_postmark(slot) { return "That date hasn't been logged yet." }
  last_asked = @cases.last_where(it => it.questions(slot))?.raised_on
  since = last_asked else @dates[slot - 1]
  waited = @leave_of(side.other()).days_outside(since, today)
  if waited < days_to_wait {
    away = if waited < days_between(since, today) {
      " Your opponent's leave doesn't count."
    } else {
      ""
    }

    return "Give the mail {days_to_wait} days from the postmark, or from when you last asked.{away}"
  }

  none
}

fn Game.times_corrected(self, slot: Size) -> Int { @corrections.count(it => it.slot == slot) }

// Why neither player can do anything about this date.
fn Game.lock_on(self, slot: Size) -> Text? {
  if @outcome is not none { return "This game is over." }
  if slot == start_slot { return "The start was set by the director." }
  if @is_disputed(slot) { return "That date is in dispute." }
  if @is_settled(slot) { return "The director has ruled on that date." }
  none
}

// Why `late` can't lose on time for their moves up to `move`.
pub fn Game.forfeit_refusal(self, late: Side, move: Int, today: Date) -> Text? {
  claim (result is none)
    == (clock.days_used(@dates, @leave_of(late), late, move, today)
        > clock.days_allowed(@allowance, move)
      and every raised in @cases { raised.status is not :open or raised.matter is not :date(_) })

  reading = @reading_at(late, move, today)
  if not reading.is_exceeded() {
    return "{late.title()} isn't over time, having used {reading.used} of {reading.allowed} days by move {move}."
  }

  if @has_dispute() {
    return "A date in this game is in dispute. That has to be settled first."
  }

  none
}

pub fn Game.claim_refusal(self, side: Side, today: Date) -> Text? {
  // A player's first claim is accepted just when an overstep stands and no date is in dispute.
  claim if @outcome is none and @cases.all(it => it.raised_by != side or it.matter is :date(_)) {
    (result is none) == (has_overstep(self, side.other(), today) and not @has_dispute())
  }

  if @outcome is not none { return "This game is over." }
  if @cases.last_where(it => it.raised_by == side and it.matter is :time(_)) is some(earlier) {
    if earlier.status is :open { return "Your claim is with the director." }

    // A game's calendar can go back, since its players may be in different time zones.
    if days_between(earlier.raised_on, today) < 1 { return "You've already made a claim today." }
  }

  @forfeit_refusal(side.other(), @reading_to_claim(side.other(), today).move, today)
}

spec fn has_overstep(game: Game, late: Side, today: Date) -> Bool {
  reached = clock.current_move(game.dates, late)
  is_over(game, late, reached, today)
    or any move in 1..reached { is_kept(game, Overstep { late, move }, today) }
}

spec fn is_kept(game: Game, overstep: Overstep, today: Date) -> Bool {
  overstep.move >= 10
    and overstep.move % 10 == 0
    and not game.given_up.has(overstep)
    and is_over(game, overstep.late, overstep.move, today)
}

spec fn is_over(game: Game, late: Side, move: Int, today: Date) -> Bool {
  leave = if late is :white { game.white_leave } else { game.black_leave }
  clock.days_used(game.dates, leave, late, move, today) > clock.days_allowed(game.allowance, move)
}

// ## Games that earlier releases saved

pub Game is store.Row {
  version = 2

  // Under version 1's rules, each allowance that came ended any claim on the moves before it.
  fn upgrade(take old: GameV1) -> Game {
    var given_up = List<Overstep>()
    for late in Side.all {
      for move in 10..clock.current_move(old.dates, late) by 10 {
        given_up.push(Overstep { late, move })
      }
    }

    Game {
      tournament_id: old.tournament_id,
      white_id: old.white_id,
      black_id: old.black_id,
      allowance: old.allowance,
      dates: old.dates,
      corrections: old.corrections,
      openings: [],
      cases: old.cases,
      given_up,
      white_leave: Leave {},
      black_leave: Leave {},
      draw_offer: old.draw_offer,
      outcome: old.outcome,
    }
  }
}

data GameV1 {
  tournament_id: Text,
  white_id: Text,
  black_id: Text,
  allowance: Allowance,
  dates: List<Date>,
  corrections: List<Correction> = [],
  cases: List<Case> = [],
  draw_offer: Side? = none,
  outcome: Outcome? = none,
} where white_id != black_id and dates.size >= 1 and is_in_order(dates)

pub GameV1 is store.Row
