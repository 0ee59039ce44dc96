// Drawing a game's steps with the model in view, and finding out what they reach.
import random { Rng }
import ../model { About, Few, Home, Model, Player, Step, owner }

pub fn draw(edit rng: Rng, model: Model) -> Step {
  // Otherwise this case would soon be out of a step's reach, and stay open for good.
  if model.pleas.get(model.pleas.size - 5)?.stage == :open { return :dismiss(4) }

  (sender, is_in_mail) = (owner(model.days.size).rival(), model.days.size % 2 == 0)
  if model.may_question(sender, model.days.size) and rng.chance(0.5) { return :question(sender, 0) }

  (player, back, days_ago) = (Player.all[rng.below(2)], small(edit rng), small(edit rng))
  match rng.below(132) {
    0..=7 => :pass_hours(Few(1 + rng.below(4)))
    8..=11 => :pass(back)
    12..=13 if is_in_mail => :pass_fortnight
    14..=16 => :move_house(player, Home.all[rng.below(3)])
    17..=26 => :correct(back, Few(rng.below(3)))
    27..=32 => :question(player, back)
    33..=42 => :claim(player)
    43..=45 => :answer(player, back)
    46..=49 => :withdraw(player, back)
    50..=61 => :uphold(back, days_ago)
    62..=67 => :dismiss(back)
    68..=70 => :offer_draw(player)
    71 => :decline_draw(player)
    72..=73 => :accept_draw(player)
    74 => :resign(player)
    75..=86 => :toggle_note(back)
    else => :log(days_ago)
  }
}

pub fn small(edit rng: Rng) -> Few { Few(min(rng.below(5), rng.below(3))) }

// What the case that a step would close is about, if it's open.
pub fn subject(model: Model, step: Step) -> About? {
  :withdraw(_, back) | :uphold(back, _) | :dismiss(back) = step else return none
  plea = try model.pleas.get(model.plea_at(back))
  if plea.stage is :open { plea.about } else { none }
}

// The situations that no step of these games is an example of. `is_in` is given the model as it was
// before the step, and as it is after it.
pub fn unreached<Situation: Copy>(
  situations: [Situation],
  games: [List<Step>],
  is_in: fn(Situation, Model, Step, Model) -> Bool,
) -> List<Situation> {
  var unseen = List<Situation>()
  unseen.extend(situations)
  for steps in games {
    var model = Model {}
    for step in steps {
      was = copy model
      _ = model.try_step(step)
      unseen.retain(situation => not is_in(situation, was, step, model))
    }
  }

  unseen
}
