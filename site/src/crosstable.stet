// The tournament table: a row for each player, with their games against each of the others.
import icons { Icon }
import time { Date }
import extra/data_table { Column }
import ../../share/sides { Side }
import ../../src/games { Summary }
import ../../src/standings { Standing }
import ./summaries
import ./wording

pub view Crosstable(standings: List<Standing>, games: List<Summary>) {
  live columns = columns_for(standings)
  live table = data_table.table(standings, row => row.player_id, @columns)

  <data_table.Table
    table={@table}
    label="Tournament table"
    cards={false}
    class="crosstable pin-first"
  >
    view cell(row, field) {
      match field {
        "name" => <span class="entrant">
          <span class="rank">"{row.rank}"</span>
          <span class="row">
            <b>{row.name}</b>
            if on_leave_until(games, row.player_id) is some(last_day) {
              <span class="badge away">{wording.on_leave(last_day)}</span>
            }
          </span>
        </span>
        "quarter_points" => <b class="points">{wording.points(row.quarter_points)}</b>
        "quarter_tiebreak" => <span class="muted">{wording.points(row.quarter_tiebreak)}</span>
        else => <Meetings player_id={row.player_id} opponent_id={field} games={games}/>
      }
    }
  </data_table.Table>
  <p class="row legend muted">
    <span class="with-icon"><Icon name={icons.hourglass} class="thinking"/>"Thinking"</span>
    <span class="with-icon">
      <Icon name={icons.plane} class="posted"/>"Their letter is in the mail"
    </span>
    if games.any(game => Side.all.any(side => summaries.is_on_leave(game, side))) {
      <span class="with-icon"><Icon name={icons.tree_palm} class="resting"/>"On leave"</span>
    }
    <span class="with-icon"><Icon name={icons.ellipsis}/>"Waiting for the opponent's letter"</span>
  </p>
}

fn on_leave_until(games: [Summary], player_id: Str) -> Date? {
  for game in games {
    for side in Side.all {
      seat = summaries.seat(game, side)
      if seat.player.id == player_id and seat.on_leave_until is some(last_day) { return last_day }
    }
  }

  none
}

// An opponent's column has their id for its field.
fn columns_for(standings: [Standing]) -> List<Column> {
  opponents = standings.map(it => {
    data_table.column(it.player_id, short_name(it.name), cell_class: "meetings", has_data: false)
  })

  // The scores come first, so that a phone shows them without scrolling.
  scores = [
    data_table.column("name", "Player", sortable: false),
    data_table.column("quarter_points", "Points", sortable: false),
    data_table.column("quarter_tiebreak", "Tiebreak", sortable: false),
  ]

  scores + opponents
}

// "Ann Lee" becomes "Ann L."
fn short_name(name: Str) -> Text {
  words = name.words().list()
  first = (words.first() else name).first_bytes(12)
  if words.size < 2 { return first }
  initial = words[words.size - 1].chars.first() else return first
  "{first} {initial}."
}

view Meetings(player_id: Text, opponent_id: Text, games: List<Summary>) {
  if player_id == opponent_id {
    <span class="self"></span>
    return
  }
  for side in Side.all {
    for game in games
        if summaries.seat(game, side).player.id == player_id
          and summaries.seat(game, side.other()).player.id == opponent_id {
      label = "{summaries.title(game)}: {summaries.status(game)}"
      <a href="/games/{game.id}" aria-label={label} data-tip={label}>
        <Mark game={game} side={side}/>
      </a>
    }
  }
}

view Mark(game: Summary, side: Side) {
  if game.outcome is some(outcome) {
    <b>
      {if outcome.winner is none { "½" } else if outcome.winner == side { "1" } else { "0" }}
    </b>
  } else if summaries.writer(game) != side {
    <Icon name={icons.ellipsis} class="waiting"/>
  } else if summaries.is_in_mail(game) {
    <Icon name={icons.plane} class="posted"/>
  } else if summaries.is_on_leave(game, side) {
    <Icon name={icons.tree_palm} class="resting"/>
  } else {
    <Icon name={icons.hourglass} class="thinking"/>
  }
}
