// Tells a player that their opponent is over time, and lets them claim.
import widgets/dialog
import ../../share/reading { Reading }
import ../../share/sides { Side }
import ../../src/games { Summary }
import ../../src/time_claims
import ./layout { DialogButtons }
import ./summaries
import ./wording

// `clock` is what a claim would quote, and `refusal` is why the server wouldn't take one just now.
pub view ClaimBanner(game: Summary, late: Side, clock: Reading, refusal: Text?) {
  var is_claiming = false

  if clock.is_exceeded() {
    <div class="alert warning banner claim">
      <p>"{overstep(game, late, clock)} {refusal else grounds(clock)}"</p>
      if refusal is none {
        <button on.click={@is_claiming = true}>"Claim a win on time"</button>
      }
    </div>
  }
  if @is_claiming {
    <ClaimDialog game={game} late={late} on.close={@is_claiming = false}/>
  }
}

fn overstep(game: Summary, late: Side, clock: Reading) -> Text {
  (who, over) = (summaries.name(game, late), summaries.time_left(clock))
  if clock.move == summaries.seat(game, late).clock.move {
    "{who} is {over} the allowance."
  } else {
    "{who} was {over} the allowance at move {clock.move}."
  }
}

fn grounds(clock: Reading) -> Text {
  "Your claim would quote {clock.used} of {wording.days(clock.allowed)} by move {clock.move}."
}

view ClaimDialog(game: Summary, late: Side, on.close) {
  <dialog.Dialog aria-label="Claim a win on time" on.close={on.close()}>
    <form
      on.submit={
        await Server.time_claims.raise(game.id, form)
        await on.close()
      }
    >
      <h2>"Claim a win on time"</h2>
      <p class="muted">
        "{summaries.name(game, late)} can answer, and then the director rules. The clocks go on meanwhile."
      </p>
      <label>"Anything to add? (optional)" <textarea name="statement" autofocus></textarea></label>
      <DialogButtons accept="Send the claim" on.cancel={on.close()}/>
    </form>
  </dialog.Dialog>
}
