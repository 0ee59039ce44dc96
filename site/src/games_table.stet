// A tournament's games, with whose letter each one is waiting for.
import fields
import icons { Icon }
import locale
import extra/data_table
import ../../share/reading { Reading }
import ../../share/sides { Side }
import ../../src/games { Summary }
import ./clocks { urgency }
import ./list_controls { PageButtons, SearchBox }
import ./summaries
import ./wording

// What a game can be sorted or searched by. `index` is its place in the list of summaries.
pub data GameRow { index: Int, players: Text, status: Text, days_waiting: Int? }

pub GameRow is fields.Fields

fn game_row(index: Int, game: Summary) -> GameRow {
  days_waiting = if game.outcome is none { summaries.days_waiting(game) } else { none }
  GameRow { index, players: summaries.title(game), status: summaries.status(game), days_waiting }
}

pub view GamesTable(games: List<Summary>) {
  live columns = [
    data_table.column("players", "Game", cell_class: "wrap"),
    data_table.column("status", "Where it stands", cell_class: "wrap"),
    data_table.column("days_waiting", "Waiting for"),
    data_table.column("white", "White", numeric: true, has_data: false),
    data_table.column("black", "Black", numeric: true, has_data: false),
  ]
  live rows = List.filled_by(games.size, i => game_row(i, games[i]))
  live table = data_table.table(@rows, row => "{row.index}", @columns)

  <SearchBox table={@table}/>
  <data_table.Table table={@table} label="Games" class="games">
    view cell(row, field) {
      game = games.get(row.index) else return
      match field {
        "players" => <a class="row-link" href="/games/{game.id}">{row.players}</a>
        "status" => <Status game={game}/>
        "days_waiting" => "{row.days_waiting.map(wording.days) else "–"}"
        _ if game.outcome is not none => "–"
        "white" => <TimeLeft clock={game.white.clock}/>
        else => <TimeLeft clock={game.black.clock}/>
      }
    }
  </data_table.Table>
  <PageButtons table={@table}/>
}

view Status(game: Summary) {
  <span class="with-icon">
    if game.outcome is some(outcome) {
      <b>{summaries.score(outcome)}</b>
    } else if summaries.is_in_mail(game) {
      <Icon name={icons.plane} class="posted"/>
    } else if summaries.is_on_leave(game, summaries.writer(game)) {
      <Icon name={icons.tree_palm} class="resting"/>
    } else {
      <Icon name={icons.hourglass} class="thinking"/>
    }
    <span class="status-text">{summaries.status(game)}</span>
    <CaseBadges game={game}/>
    <LeaveBadges game={game}/>
  </span>
}

pub view CaseBadges(game: Summary) {
  if game.is_disputed { <span class="badge warning">"In dispute"</span> }
  if game.is_claimed { <span class="badge danger">"Claim on time"</span> }
}

pub view LeaveBadges(game: Summary) {
  for side in Side.all {
    last_day = summaries.seat(game, side).on_leave_until else continue
    who = if game.my_side == side { "You're" } else { "{summaries.name(game, side)} is" }
    <span class="badge away">"{who} on leave until {locale.date(last_day)}"</span>
  }
}

view TimeLeft(clock: Reading) {
  <span class={urgency(clock)}>{summaries.time_left(clock)}</span>
}
