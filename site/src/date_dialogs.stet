// What a player can do about a date or a move that's in the ledger.
import calls { Seen }
import editing { Draft }
import locale
import time { Date }
import widgets/dialog
import ../../src/dates
import ../../src/games { Summary }
import ../../src/ledger { Turn }
import ../../src/moves
import ../../src/questions
import ../../src/saved_case { Question }
import ./layout { DialogButtons, Field }
import ./summaries

pub view CorrectionDialog(game: Summary, slot: Size, date: Date, on.close) {
  var draft = Draft.of(date)

  <dialog.Dialog aria-label="Correct a date" on.close={on.close()}>
    <form
      edits={edit @draft}
      key={slot}
      on.submit={
        await Server.dates.correct(game.id, slot, form)
        await on.close()
      }
    >
      <h2>"Correct {summaries.date_name(game, slot)}"</h2>
      <p class="muted">"The old date stays on the record, where your opponent can see it."</p>
      <Field label="The right date" type="date" value={edit @draft} required autofocus/>
      <DialogButtons accept="Correct it" on.cancel={on.close()}/>
    </form>
  </dialog.Dialog>
}

pub view QuestionDialog(game: Summary, seen: Seen<Question>, on.close) {
  <dialog.Dialog aria-label="Question a date" on.close={on.close()}>
    <form
      on.submit={
        await Server.questions.raise(game.id, seen, form)
        await on.close()
      }
    >
      <h2>"Question {summaries.date_name(game, seen.value.slot)}"</h2>
      <p class="muted">
        match seen.value.logged {
          some(date) => "It's logged as {locale.date(date)}. "
          none => "No arrival has been logged. "
        }
        "Play goes on, but neither of you can claim on time until this is settled."
      </p>
      <label>"What's wrong?" <textarea name="statement" required autofocus></textarea></label>
      <DialogButtons accept="Send it to the director" on.cancel={on.close()}/>
    </form>
  </dialog.Dialog>
}

pub view NoteDialog(game: Summary, turn: Turn, on.close) {
  var draft = Draft.of(turn.noted)

  <dialog.Dialog aria-label="Note a move" on.close={on.close()}>
    <form
      edits={edit @draft}
      key={turn.move}
      on.submit={
        await Server.moves.note(game.id, turn.postmark.slot, form)
        await on.close()
      }
    >
      <h2>"Your move {turn.move}"</h2>
      <p class="muted">
        "This is only a note. The move that you wrote in your letter is the one that counts."
      </p>
      <Field
        label="Move"
        class="typed"
        value={edit @draft}
        autocapitalize="off"
        spellcheck="false"
        autofocus
      />
      <DialogButtons accept="Save the note" on.cancel={on.close()}/>
    </form>
  </dialog.Dialog>
}
