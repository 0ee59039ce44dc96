// A game's dates, with a row for each move.
import calls
import fields
import icons { Icon }
import locale
import extra/data_table
import ../../src/case { Question }
import ../../src/games { Summary }
import ../../src/ledger { Entry, Turn }
import ./clocks { SideMark }
import ./date_dialogs { CorrectionDialog, QuestionDialog }
import ./summaries

// The table only needs to tell its rows apart, since every cell is drawn from the turn.
pub data TurnRow { index: Int }

pub TurnRow is fields.Fields

pub view LedgerTable(game: Summary, turns: List<Turn>) {
  live columns = [
    data_table.column("index", "Move", cell_class: "move"),
    data_table.column("arrival", "Received", has_data: false),
    data_table.column("postmark", "Posted", has_data: false),
    data_table.column("thinking", "Days thinking", numeric: true, has_data: false),
    data_table.column("total", "Total", numeric: true, has_data: false),
    data_table.column("mail", "Days in the mail", numeric: true, has_data: false),
  ]
  live rows = List.filled_by(turns.size, index => TurnRow { index })
  live table = data_table.table(@rows, row => "{row.index}", @columns, default_sort: "-index")

  <data_table.Table table={@table} label="Dates" class="ledger">
    view cell(row, field) {
      turn = turns.get(row.index) else return
      match field {
        "index" => <span class="with-icon">
          <SideMark side={turn.side}/>
          "{turn.move}. {summaries.name(game, turn.side)}"
        </span>
        "arrival" => <DateCell game={game} entry={turn.arrival}/>
        "postmark" => <DateCell game={game} entry={turn.postmark}/>
        "thinking" => <b>{count(turn.thinking_days)}</b>
        "total" => "{count(turn.total)}"
        else => <span class="muted">{count(turn.mail_days)}</span>
      }
    }
  </data_table.Table>
  if turns.size > 25 { <data_table.Footer table={@table}/> }
}

fn count(days: Int?) -> Text { days.map(number => "{number}") else "–" }

view DateCell(game: Summary, entry: Entry) {
  live subject = summaries.date_name(game, entry.slot)
  live decision = calls.deciding_on(Question { slot: entry.slot, logged: entry.date })
  var is_correcting = false
  var is_questioning = false

  <span class="date">
    for i, date in entry.earlier key i { <del>{locale.date(date, :month_and_day)}</del> }
    match entry.date {
      some(date) => <span>{locale.date(date)}</span>
      none => <span class="muted">"–"</span>
    }
    if entry.is_disputed { <span class="badge warning">"In dispute"</span> }
    if entry.is_settled { <span class="badge">"Ruled"</span> }
    if entry.may_question {
      <button
        class="ghost icon small"
        aria-label="Question {@subject}"
        data-tip="Question this date"
        on.click={@is_questioning = true}
      >
        <Icon name={icons.message_circle_question_mark}/>
      </button>
    }
    if entry.may_correct {
      <button
        class="ghost icon small"
        aria-label="Correct {@subject}"
        data-tip="Correct this date"
        on.click={@is_correcting = true}
      >
        <Icon name={icons.pencil}/>
      </button>
    }
  </span>
  if @is_questioning {
    <QuestionDialog game={game} seen={@decision.seen} on.close={@is_questioning = false}/>
  }
  if @is_correcting and entry.date is some(date) {
    <CorrectionDialog game={game} slot={entry.slot} date={date} on.close={@is_correcting = false}/>
  }
}
