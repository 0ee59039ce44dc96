// One tournament.
import ../../src/tournaments
import ./entries { Entries }
import ./layout { Shell }
import ./wording

view TournamentScreen(id: Text) at "/tournaments/{id}" in Shell {
  live listing = await Server.tournaments.one(id)

  <title>{@listing.terms.name}</title>
  <header>
    <hgroup>
      <h1>{@listing.terms.name}</h1>
      <p>"{wording.terms(@listing.terms)} · Directed by {@listing.director}"</p>
    </hgroup>
  </header>
  <Entries listing={@listing}/>
}
