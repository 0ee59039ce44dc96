// One tournament: its entries until it starts, and then its table and its games.
import icons { Icon }
import locale
import ../../src/games { Summary }
import ../../src/leaves
import ../../src/standings { Standing }
import ../../src/tournaments
import ./crosstable { Crosstable }
import ./entries { Entries }
import ./games_table { GamesTable }
import ./handover_button { HandoverButton }
import ./layout { Shell }
import ./leave_section { LeaveSection }
import ./wording

view TournamentScreen(id: Text) at "/tournaments/{id}" in Shell {
  live listing = await Server.tournaments.one(id)
  live games = await Server.games.of_tournament(id)
  live standings = await Server.standings.of_tournament(id)
  live roster = await Server.leaves.of_tournament(id)
  live contacts = await Server.tournaments.contacts(id)

  <title>{@listing.terms.name}</title>
  <header>
    <hgroup>
      <h1>{@listing.terms.name}</h1>
      <p>"{wording.terms(@listing.terms)} · Directed by {@listing.director}"</p>
    </hgroup>
    if @listing.may_hand_over { <HandoverButton tournament_id={id}/> }
  </header>
  if @listing.start is none {
    <Entries listing={@listing} contacts={@contacts}/>
    return
  }
  if @listing.games_in_play == 0 { <Winners standings={@standings} games={@games}/> }
  <section>
    <h2>"Table"</h2>
    <Crosstable standings={@standings} games={@games}/>
  </section>
  <section>
    <h2>"Games"</h2>
    <GamesTable games={@games}/>
  </section>
  <LeaveSection tournament_id={id} roster={@roster} contacts={@contacts}/>
}

view Winners(standings: List<Standing>, games: List<Summary>) {
  leader = standings.first() else return
  names = standings.filter(it => it.rank == 1).map(it => it.name)
  verb = if names.size > 1 { "shared first place" } else { "won the tournament" }
  games_each = games.size * 2 / standings.size

  <p class="winner with-icon">
    <Icon name={icons.trophy}/>
    "{locale.list(names)} {verb}, with {wording.points(leader.quarter_points)} out of {games_each}."
  </p>
}
