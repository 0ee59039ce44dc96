// A game's dates as the page lists them, with the days that each pair of them accounts for.
import time { Date }
import server/backend { User }
import ../share/sides { Side, move_at, side_at }
import ./access
import ./clock
import ./game { Game }
import ./state { MoveText, State }

// `earlier` has what the date was before each correction.
pub data Entry {
  slot: Size,
  date: Date?,
  earlier: List<Date>,
  is_disputed: Bool,
  is_settled: Bool,
  may_correct: Bool,
  may_question: Bool,
}

// One move by one player. `total` is their thinking days so far. A count of days is none until what
// it counts has begun, and goes on growing until the next date is logged.
pub data Turn {
  move: Int,
  side: Side,
  noted: MoveText?,
  is_sealed: Bool,
  may_note: Bool,
  arrival: Entry,
  postmark: Entry,
  thinking_days: Int?,
  total: Int?,
  mail_days: Int?,
}

pub fn turns(db: State, user: User, id: Str, game: Game, today: Date) -> List<Turn> {
  viewer = game.side_of(user.id)

  // The notes are fetched by `map`, which the proof in src/privacy.stet can follow.
  postmarks = List.filled_by(game.dates.size / 2 + 1, i => Size(2 * i + 1))
  notes = postmarks.map(slot => access.noted_move(db, user, id, slot))
  List.filled_by(notes.size, i => turn(game, viewer, 2 * i, notes[i], today))
}

// `viewer` is the side of whoever is looking, if they're playing.
fn turn(game: Game, viewer: Side?, slot: Size, noted: MoveText?, today: Date) -> Turn {
  (move, side, dates) = (move_at(slot), side_at(slot), game.dates)
  is_posted = slot + 1 < dates.size
  Turn {
    move,
    side,
    noted,
    is_sealed: is_posted and game.is_in_mail(slot + 1) and viewer != side,
    may_note: is_posted and game.outcome is none and viewer == side,
    arrival: entry(game, viewer, slot, today),
    postmark: entry(game, viewer, slot + 1, today),
    thinking_days: if slot < dates.size {
      clock.days_charged(dates, game.leave_of(side), slot, today)
    } else {
      none
    },
    total: if slot < dates.size {
      clock.days_used(dates, game.leave_of(side), side, move, today)
    } else {
      none
    },
    mail_days: if is_posted { clock.days_after(dates, slot + 1, today) } else { none },
  }
}

fn entry(game: Game, viewer: Side?, slot: Size, today: Date) -> Entry {
  Entry {
    slot,
    date: game.dates.get(slot),
    earlier: game.corrections.filter(it => it.slot == slot).map(it => it.from),
    is_disputed: game.outcome is none and game.is_disputed(slot),
    is_settled: game.is_settled(slot),
    may_correct: viewer == side_at(slot) and game.correction_refusal(slot) is none,
    may_question: viewer is some(side) and game.question_refusal(side, slot, today) is none,
  }
}
