// A game's dates as the page lists them, with the days that each pair of them accounts for.
import time { Date }
import server/backend { User }
import ../share/sides { Side, move_at, side_at }
import ./access
import ./clock
import ./saved_game { Game }
import ./state { MoveText, State }

// One arrival or postmark, whose `date` is none until it's logged. `earlier` has what the date was
// before each correction.
pub data LedgerDate {
  slot: Size,
  date: Date?,
  earlier: List<Date>,
  is_disputed: Bool,
  is_settled: Bool,
  may_correct: Bool,
  may_question: Bool,
}

// One move by one player. `total` is their thinking days so far, which leave out `leave_days`. A
// count of days is none until what it counts has begun, and goes on growing until the next date is
// logged.
pub data Turn {
  move: Int,
  side: Side,
  noted: MoveText?,
  is_sealed: Bool,
  may_note: Bool,
  arrival: LedgerDate,
  postmark: LedgerDate,
  thinking_days: Int?,
  leave_days: Int?,
  total: Int?,
  mail_days: Int?,
}

pub fn turns(db: State, user: User, id: Str, game: Game, today: Date) -> List<Turn> {
  viewer = game.side_of(user.id)

  // The notes are fetched by `map`, which the proof in src/privacy.stet can follow.
  postmarks = List.filled_by(game.dates.size / 2 + 1, i => Size(2 * i + 1))
  notes = postmarks.map(slot => access.noted_move(db, user, id, slot))
  totals = running_totals(game, today)
  List.filled_by(notes.size, i => turn(game, viewer, 2 * i, notes[i], totals.get(i), today))
}

// For each turn that has begun, its player's thinking days so far.
fn running_totals(game: Game, today: Date) -> List<Int> {
  var totals = List<Int>()
  for slot in 0..game.dates.size by 2 {
    earlier = if totals.size < 2 { 0 } else { totals[totals.size - 2] }
    totals.push(earlier + clock.days_charged(game.dates, game.leave_of(side_at(slot)), slot, today))
  }

  totals
}

// `viewer` is the side of whoever is looking, if they're playing.
fn turn(game: Game, viewer: Side?, slot: Size, noted: MoveText?, total: Int?, today: Date) -> Turn {
  (move, side, dates) = (move_at(slot), side_at(slot), game.dates)
  is_posted = slot + 1 < dates.size
  charged = if slot < dates.size {
    some(clock.days_charged(dates, game.leave_of(side), slot, today))
  } else {
    none
  }

  Turn {
    move,
    side,
    noted,
    is_sealed: is_posted and game.is_in_mail(slot + 1) and viewer != side,
    may_note: is_posted and game.outcome is none and viewer == side,
    arrival: ledger_date(game, viewer, slot, today),
    postmark: ledger_date(game, viewer, slot + 1, today),
    thinking_days: charged,
    leave_days: charged.map(days => clock.days_after(dates, slot, today) - days),
    total,
    mail_days: if is_posted { clock.days_after(dates, slot + 1, today) } else { none },
  }
}

fn ledger_date(game: Game, viewer: Side?, slot: Size, today: Date) -> LedgerDate {
  LedgerDate {
    slot,
    date: game.dates.get(slot),
    earlier: game.corrections.filter(it => it.slot == slot).map(it => it.from),
    is_disputed: game.outcome is none and game.is_disputed(slot),
    is_settled: game.is_settled(slot),
    may_correct: viewer == side_at(slot) and game.correction_refusal(slot) is none,
    may_question: viewer is some(side) and game.question_refusal(side, slot, today) is none,
  }
}
