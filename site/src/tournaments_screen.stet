// The list of tournaments, and the form in which a director opens one.
import locale
import router
import widgets/dialog
import ../../src/account
import ../../src/tournaments { Listing }
import ./layout { DialogButtons, Field, Shell }
import ./wording

view TournamentsScreen() at "/tournaments" in Shell {
  live me = await Server.account.me()
  live listings = await Server.tournaments.list()
  var is_opening = false

  <title>"Tournaments"</title>
  <header>
    <h1>"Tournaments"</h1>
    if @me.is_director {
      <button class="primary" on.click={@is_opening = true}>"New tournament"</button>
    }
  </header>
  if @listings.is_empty() {
    <p class="empty">"There are no tournaments yet. A director opens each one."</p>
  }
  <TournamentCards listings={@listings}/>
  if @is_opening { <NewTournament on.close={@is_opening = false}/> }
}

pub view TournamentCards(listings: List<Listing>) {
  <ul class="cards">
    for listing in listings { <TournamentCard listing={listing}/> }
  </ul>
}

view TournamentCard(listing: Listing) {
  <li class="card stack tournament">
    <div class="row">
      if listing.start is none {
        <span class="badge primary">"Taking entries"</span>
      } else if listing.games_in_play > 0 {
        <span class="badge success">
          "{listing.games_in_play.with_noun("game", "games")} in play"
        </span>
      } else {
        <span class="badge">"Finished"</span>
      }
      if listing.is_entered { <small class="muted end">"You're in this one"</small> }
    </div>
    <h3><a href="/tournaments/{listing.id}">{listing.terms.name}</a></h3>
    <p>{wording.terms(listing.terms)}</p>
    <small class="muted">
      match listing.start {
        some(start) => "{listing.entrants.size} players, from {locale.date(start)}"
        none => "{wording.places(listing)}"
      }
      " · Directed by {listing.director}"
    </small>
  </li>
}

view NewTournament(on.close) {
  <dialog.Dialog aria-label="Open a tournament" on.close={on.close()}>
    <form
      on.submit={
        id = await Server.tournaments.open(form)
        router.push("/tournaments/{id}")
      }
    >
      <h2>"Open a tournament"</h2>
      <Field label="Name" name="name" required autofocus autocomplete="off"/>
      <Field
        label="Days for every ten moves"
        hint="Unused days carry over, and time in the mail isn't counted."
        name="allowance"
        inputmode="numeric"
        value="30"
      />
      <Field
        label="Days of leave a year"
        hint="Each player can book this many in each calendar year, and isn't charged for them."
        name="leave_days"
        inputmode="numeric"
        value="30"
        required
      />
      <Field label="Places" name="places" inputmode="numeric" value="7"/>
      <label>
        "Each pair plays"
        <select name="format" value="single">
          <option value="single">"One game"</option>
          <option value="double">"Two games, one with each color"</option>
        </select>
      </label>
      <DialogButtons accept="Open for entries" on.cancel={on.close()}/>
    </form>
  </dialog.Dialog>
}
