// A tournament's games, with whose letter each one is waiting for.
import fields
import icons { Icon }
import extra/data_table
import ../../src/games { Summary }
import ./summaries
import ./wording

pub data GameRow {
  id: Text,
  players: Text,
  status: Text,
  days_waiting: Int,
  white_time: Text,
  black_time: Text,
  is_in_mail: Bool,
}

pub GameRow is fields.Fields

fn game_row(game: Summary) -> GameRow {
  GameRow {
    id: game.id,
    players: summaries.title(game),
    status: summaries.status(game),
    days_waiting: summaries.days_waiting(game),
    white_time: summaries.time_left(game.white.clock),
    black_time: summaries.time_left(game.black.clock),
    is_in_mail: summaries.is_in_mail(game),
  }
}

pub view GamesTable(games: List<Summary>) {
  live columns = [
    data_table.column("players", "Game"),
    data_table.column("status", "Waiting for"),
    data_table.column("days_waiting", "So far"),
    data_table.column("white_time", "White", sortable: false, searchable: false),
    data_table.column("black_time", "Black", sortable: false, searchable: false),
  ]
  live table = data_table.table(games.map(game_row), row => row.id, @columns)

  <data_table.Table table={@table} label="Games" class="games">
    view cell(row, field) {
      match field {
        "players" => <a class="row-link" href="/games/{row.id}">{row.players}</a>
        "status" => <span class="with-icon">
          <Icon name={if row.is_in_mail { icons.plane } else { icons.hourglass }}/>
          {row.status}
        </span>
        "days_waiting" => "{wording.days(row.days_waiting)}"
        else => "{@table.cell_text(row, field)}"
      }
    }
  </data_table.Table>
  if games.size > 25 { <data_table.Footer table={@table}/> }
}
