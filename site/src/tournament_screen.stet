// One tournament.
import ../../src/games
import ../../src/tournaments
import ./entries { Entries }
import ./games_table { GamesTable }
import ./layout { Shell }
import ./wording

view TournamentScreen(id: Text) at "/tournaments/{id}" in Shell {
  live listing = await Server.tournaments.one(id)
  live games = await Server.games.of_tournament(id)

  <title>{@listing.terms.name}</title>
  <header>
    <hgroup>
      <h1>{@listing.terms.name}</h1>
      <p>"{wording.terms(@listing.terms)} · Directed by {@listing.director}"</p>
    </hgroup>
  </header>
  if @listing.start is none {
    <Entries listing={@listing}/>
  } else {
    <section>
      <h2>"Games"</h2>
      <GamesTable games={@games}/>
    </section>
  }
}
