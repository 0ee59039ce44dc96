// What a player can do about a date that's in the ledger.
import editing { Draft }
import time { Date }
import widgets/dialog
import ../../src/dates
import ../../src/games { Summary }
import ./layout { DialogButtons, Field }
import ./summaries

pub view CorrectionDialog(game: Summary, slot: Size, date: Date, on.close) {
  var draft = Draft.of(date)

  <dialog.Dialog aria-label="Correct a date" on.close={on.close()}>
    <form
      edits={edit @draft}
      key={slot}
      on.submit={
        await Server.dates.correct(game.id, slot, form)
        await on.close()
      }
    >
      <h2>"Correct {summaries.date_name(game, slot)}"</h2>
      <p class="muted">"The old date stays on the record, where your opponent can see it."</p>
      <Field label="The right date" type="date" value={edit @draft} required autofocus/>
      <DialogButtons accept="Correct it" on.cancel={on.close()}/>
    </form>
  </dialog.Dialog>
}
