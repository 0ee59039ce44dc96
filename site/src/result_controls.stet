// Resigning, agreeing a draw, and adjudicating.
import calls
import icons { Icon }
import widgets/dialog
import ../../share/sides { Side }
import ../../src/games { Summary }
import ../../src/results { Award }
import ./layout { DialogButtons }
import ./summaries

pub view PlayerButtons(game: Summary) {
  if game.draw_offer is none {
    <button class="ghost" on.click={await Server.results.offer_draw(game.id)}>
      <Icon name={icons.handshake}/>
      "Offer a draw"
    </button>
  }
  <button
    class="ghost"
    on.click={
      if await confirm_ending("Resign this game?", "Yes, resign") {
        await Server.results.resign(game.id)
      }
    }
  >
    <Icon name={icons.flag}/>
    "Resign"
  </button>
}

pub fn confirm_ending(question: Text, accept: Text) -> Bool {
  await dialog.confirm(
    question,
    detail: "This ends the game, and can't be undone.",
    accept: accept,
    is_destructive: true,
  )
}

pub view DrawOffer(game: Summary, offered_by: Side) {
  <div class="alert primary banner offer">
    if game.my_side == offered_by {
      <p>"You've offered a draw. It stands until your opponent logs their next postmark."</p>
      <button on.click={await Server.results.drop_offer(game.id, offered_by)}>
        "Take it back"
      </button>
    } else {
      <p>"{summaries.name(game, offered_by)} offers a draw."</p>
      <div class="row">
        <button
          on.click={
            if await confirm_ending("Agree to a draw?", "Yes, draw") {
              await Server.results.accept_draw(game.id)
            }
          }
        >
          "Accept"
        </button>
        <button on.click={await Server.results.drop_offer(game.id, offered_by)}>"Decline"</button>
      </div>
    }
  </div>
}

pub view AdjudicateButton(game: Summary) {
  live decision = calls.deciding_on(game.next_slot)
  var is_open = false

  <button class="ghost" on.click={@is_open = true}><Icon name={icons.gavel}/>"Adjudicate"</button>
  if @is_open {
    <dialog.Dialog aria-label="Adjudicate" on.close={@is_open = false}>
      <form on.submit={await Server.results.adjudicate(game.id, @decision.seen, form)}>
        <h2>"Adjudicate this game"</h2>
        <p class="muted">"This is for a game that the players can't finish. It can't be undone."</p>
        <fieldset name="award">
          <legend>"Result"</legend>
          for award in Award.all key award {
            <label>
              <input type="radio" name="award" value={award} required/>{award_label(game, award)}
            </label>
          }
        </fieldset>
        <label>
          "Your reasons, which everyone can read" <textarea name="reasons" required></textarea>
        </label>
        <DialogButtons accept="End the game" on.cancel={@is_open = false}/>
      </form>
    </dialog.Dialog>
  }
}

fn award_label(game: Summary, award: Award) -> Text {
  match award {
    :white => "{summaries.name(game, :white)} (White) wins"
    :black => "{summaries.name(game, :black)} (Black) wins"
    :draw => "A draw"
  }
}
