// The first screen: the letters and the cases that are waiting for this user.
import ../../share/sides { Side }
import ../../src/account
import ../../src/desk
import ../../src/games { Summary }
import ../../src/tournaments { Listing }
import ./clocks { Gauge, SideMark, urgency }
import ./envelope { Envelope }
import ./games_table { CaseBadges, LeaveBadges }
import ./layout { Shell }
import ./summaries
import ./tournaments_screen { TournamentCards }

type Tray = to_write | arriving | to_claim | waiting | finished

fn tray(game: Summary) -> Tray {
  if game.outcome is not none { return :finished }
  if not summaries.is_my_turn(game) {
    return if game.may_claim { :to_claim } else { :waiting }
  }

  if summaries.is_in_mail(game) { :arriving } else { :to_write }
}

view DeskScreen() at "/" in Shell {
  live games = await Server.desk.my_games()
  live docket = await Server.desk.docket()
  live listings = await Server.tournaments.list()

  <title>"Your desk"</title>
  <h1>"Your desk"</h1>
  if @games.is_empty() and @docket.is_empty() {
    <div class="empty">
      <p>
        "No letters are waiting for you. Your games will be here once a tournament that you've entered starts."
      </p>
      <a class="button" href="/tournaments">"See the tournaments"</a>
    </div>
  }
  <GameList heading="For your ruling" name="docket" games={@docket}/>
  <GameList
    heading="Yours to claim"
    name="to-claim"
    games={@games.filter(it => tray(it) is :to_claim)}
  />
  <Envelopes
    heading="Your move"
    name="to-write"
    games={@games.filter(it => tray(it) is :to_write).sorted_by(summaries.deadline)}
  />
  <Envelopes
    heading="On their way to you"
    name="arriving"
    games={@games.filter(it => tray(it) is :arriving).sorted_by(it => it.since)}
  />
  <GameList
    heading="Nothing to do for now"
    name="waiting"
    games={@games.filter(it => tray(it) is :waiting)}
  />
  <Tournaments heading="Your tournaments" listings={@listings.filter(is_my_current)}/>
  <Tournaments heading="Taking entries" listings={@listings.filter(it => it.may_enter)}/>
  <GameList
    heading="Finished"
    name="finished"
    games={@games.filter(it => tray(it) is :finished).reversed()}
  />
}

fn is_my_current(listing: Listing) -> Bool {
  (listing.is_entered or listing.is_directing)
    and (listing.start is none or listing.games_in_play > 0)
}

view Tournaments(heading: Str, listings: List<Listing>) {
  if listings.is_empty() { return }
  <section><h2>{heading}</h2><TournamentCards listings={listings}/></section>
}

view Envelopes(heading: Str, name: HtmlName, games: List<Summary>) {
  if games.is_empty() { return }
  <section id={name}>
    <h2>{heading}</h2>
    <ul class="cards envelopes">
      for game in games {
        side = game.my_side else continue
        <li><Envelope game={game}><Opponent game={game} side={side}/></Envelope></li>
      }
    </ul>
  </section>
}

// `side` is the viewer's.
view Opponent(game: Summary, side: Side) {
  live clock = summaries.seat(game, side).clock

  <div class="opponent">
    <p class="row">
      <a class="with-icon" href="/games/{game.id}">
        <SideMark side={side}/>"{side.title()} against {summaries.name(game, side.other())}"
      </a>
      <b class="end {urgency(@clock)}">{summaries.time_left(@clock)}</b>
    </p>
    <Gauge clock={@clock}/>
    <p class="row"><small class="muted">{game.tournament}</small><GameBadges game={game}/></p>
  </div>
}

view GameList(heading: Str, name: HtmlName, games: List<Summary>) {
  if games.is_empty() { return }
  <section id={name}>
    <h2>{heading}</h2>
    <ul class="list card roomy">
      for game in games {
        <li>
          <div>
            <a href="/games/{game.id}">{summaries.title(game)}</a>
            <small>"{summaries.status(game)} · {game.tournament}"</small>
          </div>
          <GameBadges game={game}/>
          if game.outcome is some(outcome) { <b>{summaries.score(outcome)}</b> }
        </li>
      }
    </ul>
  </section>
}

// Whatever in a game needs a look, apart from its next date.
view GameBadges(game: Summary) {
  <CaseBadges game={game}/>
  <LeaveBadges game={game}/>
  if game.outcome is not none { return }

  opponent = game.my_side?.other() else return
  clock = summaries.seat(game, opponent).clock

  if game.draw_offer == opponent { <span class="badge primary">"Draw offered"</span> }
  if clock.is_exceeded() { <span class="badge warning">"Opponent is over time"</span> }
  if game.may_claim {
    <span class="badge primary">"You can claim a win on time"</span>
  }
}
