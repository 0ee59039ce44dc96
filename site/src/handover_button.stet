// Where an admin gives a tournament to another director.
import widgets/dialog
import ../../src/handover
import ./layout { DialogButtons }
import ./wording

pub view HandoverButton(tournament_id: Text) {
  var is_open = false

  <button class="ghost" on.click={@is_open = true}>"Change director"</button>
  if @is_open {
    <HandoverDialog tournament_id={tournament_id} on.close={@is_open = false}/>
  }
}

view HandoverDialog(tournament_id: Text, on.close) {
  live candidates = Server.handover.candidates(tournament_id)

  <dialog.Dialog aria-label="Change director" on.close={on.close()}>
    <form
      on.submit={
        await Server.handover.give(tournament_id, form)
        await on.close()
      }
    >
      <h2>"Change director"</h2>
      <p class="muted">
        "Only a director who isn't playing in it can take over. Appoint one under People."
      </p>
      <label>
        "New director"
        <select name="director_id" required>
          <option value="">"Choose…"</option>
          for candidate in @candidates else [] {
            <option value={candidate.id}>{wording.contact(candidate)}</option>
          }
        </select>
      </label>
      <DialogButtons accept="Hand it over" on.cancel={on.close()}/>
    </form>
  </dialog.Dialog>
}
