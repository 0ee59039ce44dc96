// How a saved game may change. `State.rules` asks these about every change, whichever mutation
// makes it. They work out for themselves whose date is whose, so a slip in the code that they check
// isn't repeated here.
import time { Date, days_between }
import ../share/sides { Side }
import ./case { Case, Words }
import ./clock
import ./game { Game }

pub fn keeps_pairing(was: Game, now: Game) -> Bool {
  now.tournament_id == was.tournament_id
    and now.white_id == was.white_id
    and now.black_id == was.black_id
    and now.allowance == was.allowance
    and now.dates[0] == was.dates[0]
}

pub fn only_own_dates(was: Game, now: Game, user_id: Str, is_directing: Bool) -> Bool {
  every slot in 0..now.dates.size {
    is_unchanged(was, now, slot)
      or (is_directing and is_in_dispute(was, slot))
      or (owner_id(was, slot) == user_id and not is_locked(was, slot))
  }
}

fn is_in_dispute(game: Game, slot: Int) -> Bool {
  game.cases.any(
    it => it.status is :open and it.matter is :date(question) and question.slot == slot
  )
}

// A player can always log a date that's missing, even if it has been asked about.
fn is_locked(game: Game, slot: Int) -> Bool {
  slot < game.dates.size and (is_in_dispute(game, slot) or game.cases.any(it => it.settles(slot)))
}

pub fn has_no_future_dates(was: Game, now: Game, white_today: Date, black_today: Date) -> Bool {
  every slot in 0..now.dates.size {
    is_unchanged(was, now, slot)
      or days_between(now.dates[slot], if is_whites(slot) { white_today } else { black_today }) >= 0
  }
}

pub fn records_each_change(was: Game, now: Game) -> Bool {
  now.dates.size >= was.dates.size
    and now.corrections.size >= was.corrections.size
    and (every i in 0..was.corrections.size { now.corrections[i] == was.corrections[i] })
    and (every slot in 0..was.dates.size {
      is_unchanged(was, now, slot) or is_recorded(was, now, slot)
    })
}

fn is_recorded(was: Game, now: Game, slot: Int) -> Bool {
  now.corrections.size > was.corrections.size
    and now.corrections.last() is some(latest)
    and latest.slot == slot
    and was.dates.get(slot) == latest.from
    and now.dates.get(slot) == latest.to
}

pub fn only_own_part_in_cases(was: Game, now: Game, user_id: Str, is_directing: Bool) -> Bool {
  now.cases.size >= was.cases.size and every i in 0..now.cases.size {
    saved = now.cases[i]
    is_raiser = was.player_id(saved.raised_by) == user_id
    is_opponent = was.player_id(saved.raised_by.other()) == user_id
    match was.cases.get(i) {
      some(earlier) =>
        saved == earlier or is_next_step(earlier, saved, is_raiser, is_opponent, is_directing)
      none => is_raiser
        and saved.status is :open
        and saved.words.answer is none
        and saved.words.reasons is none
    }
  }
}

fn is_next_step(
  was: Case,
  now: Case,
  is_raiser: Bool,
  is_opponent: Bool,
  is_directing: Bool,
) -> Bool {
  withdrawn = Case { ..was, status: :withdrawn }
  answered = Case { ..was, words: Words { ..was.words, answer: now.words.answer } }
  ruled = Case {
    ..was,
    status: now.status,
    words: Words { ..was.words, reasons: now.words.reasons },
  }

  was.status is :open and match now.status {
    :withdrawn => is_raiser and now == withdrawn
    :open => is_opponent and was.words.answer is none and now == answered
    :ruled(_) => is_directing and now == ruled
  }
}

pub fn has_only_fair_claims(was: Game, now: Game, today: Date) -> Bool {
  every i in was.cases.size..now.cases.size {
    late = now.cases[i].raised_by.other()
    now.cases[i].matter is not :time(claimed)
      or (claimed.move == clock.current_move(was.dates, late)
        and can_lose_on_time(was, late, claimed.move, today))
  }
}

pub fn may_note_move(game: Game, slot: Int, user_id: Str) -> Bool {
  game.outcome is none
    and slot % 2 == 1
    and slot < game.dates.size
    and owner_id(game, slot) == user_id
}

pub fn only_own_offer(was: Game, now: Game, user_id: Str) -> Bool {
  side = now.draw_offer else return true
  was.draw_offer == side or was.player_id(side) == user_id
}

pub fn ends_fairly(was: Game, now: Game, user_id: Str, today: Date, is_directing: Bool) -> Bool {
  outcome = now.outcome else return true
  now.dates == was.dates and match (outcome.ending, outcome.winner) {
    (:time, some(winner)) => is_directing and has_good_claim(was, winner, today)
    (:resignation, some(winner)) => was.player_id(winner.other()) == user_id
    (:agreement, none) => was.draw_offer is some(side) and was.player_id(side.other()) == user_id
    (:adjudication(_), _) => is_directing
    else => false
  }
}

fn has_good_claim(game: Game, side: Side, today: Date) -> Bool {
  game.cases.any(it => {
    it.status is :open
      and it.raised_by == side
      and it.matter is :time(claimed)
      and can_lose_on_time(game, side.other(), claimed.move, today)
  })
}

fn can_lose_on_time(game: Game, late: Side, move: Int, today: Date) -> Bool {
  clock.days_used(game.dates, late, move, today) > clock.days_allowed(game.allowance, move)
    and not game.cases.any(it => it.status is :open and it.matter is :date(_))
}

fn is_unchanged(was: Game, now: Game, slot: Int) -> Bool {
  was.dates.get(slot) == now.dates.get(slot)
}

fn is_whites(slot: Int) -> Bool { slot / 2 % 2 == 0 }

fn owner_id(game: Game, slot: Int) -> Str {
  if is_whites(slot) { game.white_id } else { game.black_id }
}
