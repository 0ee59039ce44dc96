// Where the director rules on a case.
import calls { Seen }
import time { Date }
import ../../src/cases { CaseFile }
import ../../src/games { Summary }
import ../../src/questions
import ../../src/saved_case { Remark, Verdict }
import ../../src/time_claims
import ./layout { Field }
import ./result_controls { confirm_ending }
import ./summaries

pub view RulingForm(game: Summary, seen: Seen<CaseFile>) {
  live file = seen.value
  live is_held_off = @file.matter is :time(_) and game.is_disputed
  var is_upholding = false

  fn give(verdict: Verdict, date: Date?, reasons: Remark) {
    question = "{summaries.name(game, @file.raised_by.other())} loses on time?"
    if @file.matter is :date(_) {
      await Server.questions.rule(seen, verdict, date, reasons)
    } else if verdict is :dismissed or await confirm_ending(question, "End the game") {
      await Server.time_claims.rule(seen, verdict, reasons)
    }
  }

  <form class="ruling" on.submit={await give(form)}>
    if @is_held_off {
      <p class="alert warning">
        "A date in this game is in dispute. Settle it first, since nobody can win on time until then."
      </p>
    }
    <fieldset name="verdict">
      <legend>"Your ruling"</legend>
      for verdict in [Verdict.dismissed, Verdict.upheld] key verdict {
        if verdict is :upheld and @is_held_off { continue }
        <label>
          <input
            type="radio"
            name="verdict"
            value={verdict}
            required
            on.change={@is_upholding = verdict is :upheld}
          />
          {choice(game, @file, verdict)}
        </label>
      }
    </fieldset>
    if @is_upholding and @file.matter is :date(_) {
      <Field label="The right date" name="date" type="date" required/>
    }
    <label>"Your reasons" <textarea name="reasons" required></textarea></label>
    <button class="primary">"Give the ruling"</button>
  </form>
}

fn choice(game: Summary, file: CaseFile, verdict: Verdict) -> Text {
  match (file.matter, file.date_now, verdict) {
    (:time(_), _, :upheld) => "{summaries.name(game, file.raised_by)} wins on time"
    (:time(_), _, :dismissed) => "Play goes on"
    (:date(_), some(_), :upheld) => "Change the date"
    (:date(_), some(_), :dismissed) => "The date stands"
    (:date(_), none, :upheld) => "Set the day that it arrived"
    (:date(_), none, :dismissed) => "It's still in the mail"
  }
}
