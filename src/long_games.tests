// Steps that are drawn blindly are mostly refused, and never get to move 11. These games are drawn
// with the model in view, and the last test makes sure that they reach the states that matter.
import random { Rng }
import server/scenarios
import ./helpers/drawn_games { draw, small, subject, unreached }
import ./model { Few, Model, Player, Step, allowed, owner }
import ./played { play_both }

const steps_per_game = 400
const fixed_games = 24
const fixed_close_games = 40

test "the server agrees with the model over long games" with scenarios {
  set_time_limit(5m)
  play_both(long_game(each(0..fixed_games)))
}

test "the server agrees with the model over other long games" (seed: u32) with scenarios {
  set_time_limit(5m)
  play_both(long_game(seed))
}

test "the server agrees with the model over close games" with scenarios {
  set_time_limit(5m)
  play_both(close_game(each(0..fixed_close_games)))
}

test "the server agrees with the model over other close games" (seed: u32) with scenarios {
  set_time_limit(5m)
  play_both(close_game(seed))
}

fn long_game(seed: Int) -> List<Step> {
  var rng = random.new(seed), model = Model {}, steps = List<Step>(), steps_since_end = 0

  // A game isn't ended before it has this many dates. Move 11 takes 43, and move 21 takes 83.
  least_dates = [12, 43, 43, 83][rng.below(4)]
  while steps.size < steps_per_game and steps_since_end < 10 {
    step = draw(edit rng, model)
    var next = copy model
    _ = next.try_step(step)
    if next.end is not none and model.days.size < least_dates { continue }
    model = next
    steps.push(step)
    if model.end is not none { steps_since_end += 1 }
  }

  steps
}

// In a long game, a player who is late is soon over every later allowance too. Here they stay
// within the next one, and the game hurries through all but the moves around 10 and 20.
fn close_game(seed: Int) -> List<Step> {
  var rng = random.new(seed), model = Model {}, steps = List<Step>()

  // From move 10, someone keeps a date in dispute until the game has this many dates.
  stalled_until = [0, 0, 43, 79, 83][rng.below(5)]
  while steps.size < steps_per_game and model.end is none and model.days.size < 88 {
    step = draw_close(edit rng, model, is_stalling: 38 <= model.days.size < stalled_until)
    var next = copy model
    _ = next.try_step(step)
    most_days = allowed(if model.days.size < 77 { 11 } else { 21 })
    if Player.all.any(player => next.charged(player, 30) > most_days) { continue }
    if next.end is not none and model.days.size < 84 { continue }
    model = next
    steps.push(step)
  }

  steps
}

fn draw_close(edit rng: Rng, model: Model, is_stalling: Bool) -> Step {
  (size, is_disputed) = (model.days.size, not model.disputes().is_empty())
  if model.pleas.get(model.pleas.size - 5)?.stage == :open { return :dismiss(4) }
  if is_stalling and not is_disputed and model.may_question(owner(size - 1).rival(), size - 1) {
    return :question(owner(size - 1).rival(), 1)
  }

  if is_disputed and not is_stalling and rng.chance(0.3) { return :dismiss(Few(rng.below(5))) }
  if size < 37 or 45 <= size < 77 { return :log(0) }

  (player, back, days_ago) = (Player.all[rng.below(2)], Few(rng.below(5)), Few(4 * rng.below(2)))
  match rng.below(32) {
    0..=3 => :pass(4)
    4..=9 => :correct(back, days_ago)
    10 => :question(player, back)
    11..=16 => :claim(player)
    17..=20 => :withdraw(player, small(edit rng))
    21..=23 => :uphold(small(edit rng), days_ago)
    else => :log(days_ago)
  }
}

type Situation =
  | move_11
  | move_21
  | saved_by_next_allowance
  | claim_after_move_10
  | claim_on_whites_earlier_overstep
  | claim_on_blacks_earlier_overstep
  | claim_on_overstep_two_allowances_ago
  | claim_with_several_oversteps
  | claim_on_overstep_given_up
  | overstep_kept_by_dispute
  | overstep_shown_by_changed_date
  | overstep_given_up_at_later_move
  | overstep_given_up_during_claim
  | two_oversteps_given_up
  | claim_held_off_by_dispute
  | play_during_claim
  | correction_during_claim
  | claim_upheld
  | claim_upheld_in_next_ten_moves
  | upholding_held_off_by_dispute
  | upholding_undone_by_dates
  | two_disputes
  | question_withdrawn
  | claim_withdrawn
  | missing_arrival_set
  | missing_arrival_dismissed
  | missing_arrival_logged_in_dispute
  | date_changed_by_ruling
  | correction_after_reading
  | correction_after_reading_removed_note
  | correction_up_to_reading
  | ruling_after_reading
  | recipient_is_a_day_behind
  | claim_while_days_differ
  | draw_agreed
  | resigned

// Whether `step`, which took the model from `was` to `now`, is an example of this situation.
fn Situation.is_in(self, was: Model, step: Step, now: Model) -> Bool {
  (is_taken, is_dated) = (now != was, now.days != was.days)
  (about, is_upholding) = (subject(was, step), step is :uphold(_, _))
  is_given_up = now.given_up != was.given_up
  was.end is none and match self {
    :move_11 => now.move_of(:bo) == 11
    :move_21 => now.move_of(:bo) == 21
    :saved_by_next_allowance =>
      step is :claim(by) and was.is_late(by.rival(), 10) and was.oversteps(by.rival()).is_empty()
    :claim_after_move_10 => step is :claim(by) and is_taken and was.move_of(by.rival()) > 10
    :claim_on_whites_earlier_overstep =>
      step == :claim(:bo) and is_taken and moves_ago(was, :ann) > 0
    :claim_on_blacks_earlier_overstep =>
      step == :claim(:ann) and is_taken and moves_ago(was, :bo) > 0
    :claim_on_overstep_two_allowances_ago =>
      step is :claim(by) and is_taken and moves_ago(was, by.rival()) > 10
    :claim_with_several_oversteps =>
      step is :claim(by) and is_taken and was.oversteps(by.rival()).size > 1
    :claim_on_overstep_given_up =>
      step is :claim(by) and is_taken and was.given_up.has((by.rival(), was.move_of(by.rival())))
    :overstep_kept_by_dispute =>
      step is :log(_) and Player.all.any(late => moves_ago(now, late) > moves_ago(was, late))
    :overstep_shown_by_changed_date => step is not :log(_)
      and Player.all.any(late => was.oversteps(late).is_empty() and moves_ago(now, late) > 0)
    :overstep_given_up_at_later_move =>
      is_given_up and moves_ago(was, owner(was.days.size).rival()) > 0
    :overstep_given_up_during_claim => is_given_up and was.has_claim()
    :two_oversteps_given_up => now.given_up.size == was.given_up.size + 2
    :claim_held_off_by_dispute => step is :claim(by)
      and was.is_late(by.rival(), was.move_of(by.rival()))
      and not was.disputes().is_empty()
    :play_during_claim => step is :log(_) and is_taken and was.has_claim()
    :correction_during_claim => step is :correct(_, _) and was.has_claim()
    :claim_upheld => is_upholding and now.end is not none
    :claim_upheld_in_next_ten_moves => now.end?.winner is some(winner)
      and about is some(:time(move))
      and allowed(move) < allowed(was.move_of(winner.rival()))
    :upholding_held_off_by_dispute =>
      is_upholding and about is some(:time(_)) and not was.disputes().is_empty()
    :upholding_undone_by_dates =>
      is_upholding and about is some(:time(_)) and was.disputes().is_empty() and not is_taken
    :two_disputes => now.disputes().size >= 2
    :question_withdrawn => step is :withdraw(_, _) and is_taken and about is some(:date(_))
    :claim_withdrawn => step is :withdraw(_, _) and is_taken and about is some(:time(_))
    :missing_arrival_set => is_upholding and now.days.size > was.days.size
    :missing_arrival_dismissed => step is :dismiss(_) and about == :missing(was.days.size)
    :missing_arrival_logged_in_dispute =>
      step is :log(_) and is_taken and was.disputes().has(was.days.size)
    :date_changed_by_ruling => is_dated and about is some(:date(_))
    :correction_after_reading => held_by_reading(was, step) is not none
    :correction_after_reading_removed_note =>
      held_by_reading(was, step) is some(slot) and not was.noted.has(slot - 1)
    :correction_up_to_reading => step is :correct(_, _)
      and was.read_on.any((slot, day) => was.days[slot] < day and now.days[slot] == day)
    :ruling_after_reading => now.read_on.any((slot, day) => now.days[slot] > day)
    :recipient_is_a_day_behind => step is :log(_) and was.today() < was.days[was.days.size - 1]
    :claim_while_days_differ =>
      step is :claim(_) and is_taken and was.today_for(:ann) != was.today_for(:bo)
    :draw_agreed => step is :accept_draw(_) and is_taken
    :resigned => step is :resign(_)
  }
}

// How many moves a player has begun since their latest overstep, or 0 if none stands.
fn moves_ago(model: Model, late: Player) -> Int {
  model.oversteps(late).max().map(move => model.move_of(late) - move) else 0
}

// The slot that a step would correct, if only the reading of its move stands in the way.
fn held_by_reading(model: Model, step: Step) -> Int? {
  :correct(back, days_ago) = step else return none
  slot = model.slot_at(back + 1)
  date = model.date_at(slot, days_ago)
  is_held =
    model.may_correct(slot) and model.fits(slot, date) and model.is_after_reading(slot, date)
  if is_held { slot } else { none }
}

test "the long games reach every situation" {
  games = List.filled_by(fixed_games, long_game) + List.filled_by(fixed_close_games, close_game)
  expect unreached(Situation.all, games, Situation.is_in) == []
}
