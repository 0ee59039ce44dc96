// Games with leave in them, which are drawn and played as those in src/long_games.tests are.
import random { Rng }
import server/scenarios
import ./helpers/drawn_games { draw, small, subject, unreached }
import ./model { Few, Home, Model, Player, Step, owner }
import ./played { play_both }

const steps_per_game = 200
const fixed_games = 24

test "the server agrees with the model over games with leave" with scenarios {
  set_time_limit(5m)
  play_both(game_with_leave(each(0..fixed_games)))
}

test "the server agrees with the model over other games with leave" (seed: u32) with scenarios {
  set_time_limit(5m)
  play_both(game_with_leave(seed))
}

fn game_with_leave(seed: Int) -> List<Step> {
  var rng = random.new(seed), model = Model {}, steps = List<Step>()
  var planned = opening(edit rng).reversed()
  while steps.size < steps_per_game {
    step = planned.pop()
      else if rng.chance(0.4) { draw_leave(edit rng) } else { draw(edit rng, model) }
    var next = copy model
    _ = next.try_step(step)
    if next.end is not none and steps.size < steps_per_game - 40 { continue }
    model = next
    steps.push(step)
  }

  steps
}

// Most games begin by leading up to something that chance would seldom bring about.
fn opening(edit rng: Rng) -> List<Step> {
  (days_ago, more_days) = (Few(rng.below(5)), Few(rng.below(5)))
  match rng.below(6) {
    0 => List.filled(36, Step.log(0))
      + [:pass(4), :log(0), :claim(:bo), :grant_past(:ann, days_ago, more_days), :uphold(0, 0)]
    1 | 2 => [
      :book(:ann, 1, 1),
      :pass(Few(1 + rng.below(3))),
      :log(0),
      :move_house(:ann, :west),
      :cancel_leave(:ann, 0, false),
      :end_leave(:ann, 0, false),
      :book(:ann, 1, more_days),
    ]
    3 => List.filled(38, Step.log(0))
    4 => [:pass(4), :claim(:bo), :move_house(:ann, :west), :book(:ann, 1, more_days)]
    else => []
  }
}

fn draw_leave(edit rng: Rng) -> Step {
  (player, some_days, is_by_director) =
    (Player.all[rng.below(2)], Few(rng.below(5)), rng.chance(0.3))
  match rng.below(20) {
    0..=4 => :book(player, Few(rng.below(3)), some_days)
    5..=6 => :grant_past(player, some_days, Few(rng.below(5)))
    7 => :grant_ahead(player, small(edit rng), some_days)
    8..=10 => :cancel_leave(player, small(edit rng), is_by_director)
    11..=13 => :end_leave(player, small(edit rng), is_by_director)
    14..=17 => :move_house(player, Home.all[rng.below(3)])
    else => :pass(1)
  }
}

type Situation =
  | year_used_up
  | booking_held_by_clock
  | booking_held_by_claim
  | booking_during_claim
  | cancelling_held_by_clock
  | ending_held_by_clock
  | canceled_by_director
  | ended_by_director
  | leave_follows_leave
  | postmark_on_leave
  | grant_during_claim
  | upholding_undone_by_leave
  | overstep_undone_by_grant
  | grant_after_the_end
  | question_held_by_leave

// Whether `step`, which took the model from `was` to `now`, is an example of this situation.
fn Situation.is_in(self, was: Model, step: Step, now: Model) -> Bool {
  (is_taken, without_leave) = (now != was, Model { ..was, holidays: [] })
  match self {
    :year_used_up => step is :book(of, _, more_days) and was.leave_left(of) <= more_days
    :booking_held_by_clock => step is :book(_, _, _) and is_held_by_clock(was, step)
    :booking_held_by_claim =>
      step is :book(_, _, _) and not is_taken and is_allowed(Model { ..was, pleas: [] }, step)
    :booking_during_claim =>
      step is :book(of, _, _) and is_taken and not was.claims_against(of).is_empty()
    :cancelling_held_by_clock => step is :cancel_leave(_, _, _) and is_held_by_clock(was, step)
    :ending_held_by_clock => step is :end_leave(_, _, _) and is_held_by_clock(was, step)
    :canceled_by_director => step is :cancel_leave(_, _, true) and is_taken
    :ended_by_director => step is :end_leave(_, _, true) and is_taken
    :leave_follows_leave => now.holidays.any(it => {
      it.first <= now.today_for(it.of) <= it.last and now.away_until(it.of) != it.last
    }) and now.end is none
    :postmark_on_leave => step is :log(_)
      and is_taken
      and was.days.size % 2 == 1
      and was.away_until(owner(was.days.size)) is not none
    :grant_during_claim =>
      was.has_claim() and was.holidays != now.holidays and was.clocks() != now.clocks()
    :upholding_undone_by_leave => step is :uphold(_, _)
      and subject(was, step) is some(:time(_))
      and not is_taken
      and is_allowed(without_leave, step)
    :overstep_undone_by_grant =>
      step is :grant_past(of, _, _) and was.oversteps(of).has(10) and not now.oversteps(of).has(10)
    :grant_after_the_end => step is :grant_past(_, _, _)
      and was.end is some(end)
      and is_taken
      and was.asked_for(step).first < end.on
    :question_held_by_leave => Player.all.any(by => {
      was.end is none
        and not was.may_question(by, was.days.size)
        and without_leave.may_question(by, was.days.size)
    })
  }
}

// Whether a step is refused, but wouldn't be if no date had been logged.
fn is_held_by_clock(model: Model, step: Step) -> Bool {
  not is_allowed(model, step) and is_allowed(Model { ..model, days: [0, 0] }, step)
}

fn is_allowed(model: Model, step: Step) -> Bool {
  var next = copy model
  next.try_step(step) is :taken
}

test "the games with leave reach every situation" {
  games = List.filled_by(fixed_games, game_with_leave)
  expect unreached(Situation.all, games, Situation.is_in) == []
}

// This is the harm, worded without the rule that prevents it.
test "no booking takes off a day that an open claim counted" (seed: u32) {
  var model = Model {}, counted = List<(Int, Int, Int)>()  // a case, its move and a day
  for step in game_with_leave(seed) {
    if model.try_step(step) is not :taken { continue }
    if step is :claim(by) and model.pleas.last()?.about is some(:time(move)) {
      for date in model.days_held(by.rival(), move) {
        if not model.is_away(by.rival(), date) { counted.push((model.pleas.size - 1, move, date)) }
      }
    }

    for (number, move, date) in counted {
      plea = model.pleas[number]
      if model.end is not none or plea.stage is not :open { continue }
      booked = model.holidays.filter(it => it.of != plea.by and not it.is_special)
      is_held = model.days_held(plea.by.rival(), move).has(date)
      expect not (is_held and booked.any(it => it.first <= date <= it.last))
    }
  }
}
