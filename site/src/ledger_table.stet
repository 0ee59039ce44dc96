// A game's dates, with a row for each move, newest first.
import calls
import fields
import icons { Icon }
import locale
import extra/data_table
import ../../share/sides { start_slot }
import ../../src/games { Summary }
import ../../src/ledger { LedgerDate, Turn }
import ../../src/saved_case { Question }
import ./clocks { SideMark }
import ./date_dialogs { CorrectionDialog, NoteDialog, QuestionDialog }
import ./list_controls { PageButtons }
import ./summaries

// The table only needs to tell its rows apart, since every cell is drawn from the turn.
pub data TurnRow { index: Int }

pub TurnRow is fields.Fields

pub view LedgerTable(game: Summary, turns: List<Turn>) {
  live has_leave = turns.any(turn => turn.leave_days is some(days) and days > 0)
  live columns = [
    data_table.column("turn", "Turn", cell_class: "wrap", has_data: false),
    data_table.column("noted", "Move", cell_class: "card-top", has_data: false),
    data_table.column("arrival", "Received", has_data: false),
    data_table.column("postmark", "Posted", has_data: false),
    data_table.column("leave", "Days of leave", numeric: true, has_data: false),
    data_table.column("thinking", "Days thinking", numeric: true, has_data: false),
    data_table.column("total", "Total", numeric: true, cell_class: "wide-only", has_data: false),
    data_table.column("mail", "Days in the mail", numeric: true, has_data: false),
  ].filter(column => column.field != "leave" or @has_leave)
  live rows = List.filled_by(turns.size, index => TurnRow { index }).reversed()
  live table = data_table.table(@rows, row => "{row.index}", @columns)

  <data_table.Table table={@table} label="Dates" class="ledger">
    view cell(row, field) {
      turn = turns.get(row.index) else return
      match field {
        "turn" => <span class="with-icon">
          <SideMark side={turn.side}/>
          "{turn.move}. {summaries.name(game, turn.side)}"
        </span>
        "noted" => <MoveCell game={game} turn={turn}/>
        "arrival" => <DateCell game={game} shown={turn.arrival}/>
        "postmark" => <DateCell game={game} shown={turn.postmark}/>
        "leave" => <span class="muted">{count(turn.leave_days)}</span>
        "thinking" => <b>{count(turn.thinking_days)}</b>
        "total" => "{count(turn.total)}"
        else => <span class="muted">{count(turn.mail_days)}</span>
      }
    }
  </data_table.Table>
  <PageButtons table={@table}/>
}

fn count(days: Int?) -> Text { days.map(number => "{number}") else "–" }

view MoveCell(game: Summary, turn: Turn) {
  var is_noting = false

  <span class="entry">
    if turn.noted is some(text) {
      <b class="typed noted">{text}</b>
    } else if turn.is_sealed {
      <span class="with-icon muted"><Icon name={icons.mail}/>"Sealed"</span>
    } else {
      <span class="muted">"–"</span>
    }
    if turn.may_note {
      <IconButton
        icon={icons.pencil}
        label="Edit the note of move {turn.move}"
        on.click={@is_noting = true}
      />
    }
  </span>
  if @is_noting {
    <NoteDialog game={game} turn={turn} on.close={@is_noting = false}/>
  }
}

view DateCell(game: Summary, shown: LedgerDate) {
  live subject = summaries.date_name(game, shown.slot)
  live decision = calls.deciding_on(Question { slot: shown.slot, logged: shown.date })
  var is_correcting = false
  var is_questioning = false

  <span class="entry">
    for i, date in shown.earlier key i { <del>{locale.date(date, :month_and_day)}</del> }
    match shown.date {
      some(date) => <span>{locale.date(date)}</span>
      none if shown.slot == game.next_slot and game.outcome is none => <span class="muted">
        "Not yet"
      </span>
      none => <span class="muted">"–"</span>
    }
    if shown.slot == start_slot { <small class="muted">"(the start)"</small> }
    if shown.is_disputed { <span class="badge warning">"In dispute"</span> }
    if shown.is_settled { <span class="badge">"Ruled"</span> }
    if shown.may_question {
      <IconButton
        icon={icons.message_circle_question_mark}
        label="Question {@subject}"
        on.click={@is_questioning = true}
      />
    }
    if shown.may_correct {
      <IconButton icon={icons.pencil} label="Correct {@subject}" on.click={@is_correcting = true}/>
    }
  </span>
  if @is_questioning {
    <QuestionDialog game={game} seen={@decision.seen} on.close={@is_questioning = false}/>
  }
  if @is_correcting and shown.date is some(date) {
    <CorrectionDialog game={game} slot={shown.slot} date={date} on.close={@is_correcting = false}/>
  }
}

view IconButton(icon: icons.Drawing, label: Text, ...button) {
  <button class="ghost icon small" aria-label={label} data-tip={label} ...>
    <Icon name={icon}/>
  </button>
}
