// The list of tournaments, and the form in which a director opens one.
import locale
import router
import widgets/dialog
import ../../src/account
import ../../src/tournaments { Listing }
import ./layout { DialogButtons, Field, Shell }
import ./wording

view TournamentsScreen() at "/" in Shell {
  live me = await Server.account.me()
  live listings = await Server.tournaments.list()
  var is_opening = false

  <title>"Tournaments"</title>
  <header>
    <h1>"Tournaments"</h1>
    if @me.is_director {
      <button class="primary" on.click={@is_opening = true}>"New tournament"</button>
    }
  </header>
  if @listings.is_empty() {
    <p class="empty">"There are no tournaments yet. A director opens each one."</p>
  }
  <ul class="cards">
    for listing in @listings { <TournamentCard listing={listing}/> }
  </ul>
  if @is_opening { <NewTournament on.close={@is_opening = false}/> }
}

view TournamentCard(listing: Listing) {
  <li class="card stack">
    <h3><a href="/tournaments/{listing.id}">{listing.terms.name}</a></h3>
    <p>{wording.terms(listing.terms)}</p>
    <small class="muted">"Directed by {listing.director}"</small>
    <div class="row">
      match listing.start {
        some(start) => <span class="badge">
          "{listing.entrants.size} players, from {locale.date(start)}"
        </span>
        none => <span class="badge primary">{wording.places(listing)}</span>
      }
      if listing.is_entered { <span class="badge success">"You're in"</span> }
    </div>
  </li>
}

view NewTournament(on.close) {
  <dialog.Dialog aria-label="Open a tournament" on.close={on.close()}>
    <form
      on.submit={
        id = await Server.tournaments.open(form)
        router.push("/tournaments/{id}")
      }
    >
      <h2>"Open a tournament"</h2>
      <Field label="Name" name="name" required autofocus autocomplete="off"/>
      <Field
        label="Days for every ten moves"
        hint="Unused days carry over, and time in the mail isn't counted."
        name="allowance"
        inputmode="numeric"
        value="30"
      />
      <Field label="Places" name="places" inputmode="numeric" value="7"/>
      <label>
        "Each pair plays"
        <select name="format" value="single">
          <option value="single">"One game"</option>
          <option value="double">"Two games, one with each color"</option>
        </select>
      </label>
      <DialogButtons accept="Open for entries" on.cancel={on.close()}/>
    </form>
  </dialog.Dialog>
}
