// How a saved game may change. `State.rules` asks these about every change, whichever mutation
// makes it. They work out for themselves whose date is whose, so a slip in the code that they check
// isn't repeated here.
import time { Date, days_between }
import ./game { Game }

pub fn keeps_pairing(was: Game, now: Game) -> Bool {
  now.tournament_id == was.tournament_id
    and now.white_id == was.white_id
    and now.black_id == was.black_id
    and now.allowance == was.allowance
    and now.dates[0] == was.dates[0]
}

pub fn only_own_dates(was: Game, now: Game, user_id: Str) -> Bool {
  every slot in 0..now.dates.size {
    is_unchanged(was, now, slot) or owner_id(was, slot) == user_id
  }
}

pub fn has_no_future_dates(was: Game, now: Game, white_today: Date, black_today: Date) -> Bool {
  every slot in 0..now.dates.size {
    is_unchanged(was, now, slot)
      or days_between(now.dates[slot], if is_whites(slot) { white_today } else { black_today }) >= 0
  }
}

pub fn records_each_change(was: Game, now: Game) -> Bool {
  now.dates.size >= was.dates.size
    and now.corrections.size >= was.corrections.size
    and (every i in 0..was.corrections.size { now.corrections[i] == was.corrections[i] })
    and (every slot in 0..was.dates.size {
      is_unchanged(was, now, slot) or is_recorded(was, now, slot)
    })
}

fn is_recorded(was: Game, now: Game, slot: Int) -> Bool {
  now.corrections.size > was.corrections.size
    and now.corrections.last() is some(latest)
    and latest.slot == slot
    and was.dates.get(slot) == latest.from
    and now.dates.get(slot) == latest.to
}

fn is_unchanged(was: Game, now: Game, slot: Int) -> Bool {
  was.dates.get(slot) == now.dates.get(slot)
}

fn is_whites(slot: Int) -> Bool { slot / 2 % 2 == 0 }

fn owner_id(game: Game, slot: Int) -> Str {
  if is_whites(slot) { game.white_id } else { game.black_id }
}
