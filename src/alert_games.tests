// Games in which most letters are noted, and the players turn their emails off and on. They're
// drawn and played as those in src/long_games.tests are.
import random
import server/scenarios
import ./helpers/drawn_games { draw }
import ./model { Model, Player, Step }
import ./played { play_both }

const fixed_games = 8

test "the server sends the emails that the model does" with scenarios {
  set_time_limit(5m)
  play_both(noted_game(each(0..fixed_games)))
}

test "the server sends the emails that the model does in other games" (seed: u32) with scenarios {
  set_time_limit(5m)
  play_both(noted_game(seed))
}

fn noted_game(seed: Int) -> List<Step> {
  var rng = random.new(seed), model = Model {}, steps = List<Step>()
  while steps.size < 80 and model.end is none {
    step: Step = match rng.below(10) {
      0 => :set_alerts(Player.all[rng.below(2)], rng.chance(0.6))
      1..=3 => draw(edit rng, model)
      else => if model.days.size % 2 == 1 { :log_with_note } else { :log(0) }
    }

    _ = model.try_step(step)
    steps.push(step)
  }

  steps
}

test "those games have long lines of moves, lines that stop at a gap, and letters with no email" {
  played = List.filled_by(fixed_games, seed => {
    var model = Model {}
    for step in noted_game(seed) { _ = model.try_step(step) }
    model
  })

  expect played.any(it => it.emails.any(email => email.notes >= 10))
  expect played.any(it => it.emails.any(email => 1 <= email.notes < 2 * email.move - 2))
  expect played.any(it => it.emails.size < it.days.size / 2)
}
