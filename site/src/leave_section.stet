// A tournament's leave: who has taken which days, and what the viewer can do about it.
import calls
import fields
import icons { Icon }
import locale
import time { Date, days_between }
import extra/data_table
import widgets/dialog
import ../../src/account { Contact, Player }
import ../../src/leaves { Absence, Balance, Roster }
import ../../src/saved_case { Remark }
import ./contact_list
import ./layout { DialogButtons, Field }
import ./list_controls { PageButtons, SearchBox }
import ./wording

pub view LeaveSection(tournament_id: Text, roster: Roster, contacts: List<Contact>) {
  var is_booking = false
  var is_granting = false

  <section id="leave">
    <div class="row">
      <h2>"Leave"</h2>
      if roster.may_book {
        <button class="end" on.click={@is_booking = true}>
          <Icon name={icons.tree_palm}/>"Book leave"
        </button>
      }
      if not roster.may_grant_to.is_empty() {
        <button class="end" on.click={@is_granting = true}>"Grant special leave"</button>
      }
    </div>
    if not roster.balances.is_empty() { <p class="balance muted">{days_left(roster.balances)}</p> }
    if roster.absences.is_empty() {
      <p class="empty">"Nobody has any leave in this tournament."</p>
    } else {
      <LeaveTable tournament_id={tournament_id} absences={roster.absences} contacts={contacts}/>
    }
  </section>
  if @is_booking {
    <BookingDialog
      tournament_id={tournament_id}
      balances={roster.balances}
      on.close={@is_booking = false}
    />
  }
  if @is_granting {
    <GrantDialog
      tournament_id={tournament_id}
      players={roster.may_grant_to}
      contacts={contacts}
      on.close={@is_granting = false}
    />
  }
}

fn days_left(balances: [Balance]) -> Text {
  "You have {locale.list(balances.map(it => "{wording.days(it.days_left)} left for {it.year}"))}."
}

// What leave can be sorted or searched by. `index` is its place in the list of absences.
pub data LeaveRow { id: Text, index: Int, player: Text, email: Text?, first_day: Date, days: Int }

pub LeaveRow is fields.Fields

fn leave_row(index: Int, absence: Absence, contacts: [Contact]) -> LeaveRow {
  (player, period) = (absence.player, absence.period)
  LeaveRow {
    id: "{player.id} {period.first_day}",
    index,
    player: player.name,
    email: contact_list.email_of(player, contacts),
    first_day: period.first_day,
    days: days_between(period.first_day, period.last_day) + 1,
  }
}

view LeaveTable(tournament_id: Text, absences: List<Absence>, contacts: List<Contact>) {
  live columns = [
    data_table.column("player", "Player", cell_class: "wrap", also_shows: ["email"]),
    data_table.column("first_day", "Dates"),
    data_table.column("days", "Days"),
    data_table.column("kind", "Kind", has_data: false),
    data_table.actions_column("Changes", width: 112),
  ]
  live rows = List.filled_by(absences.size, i => leave_row(i, absences[i], contacts))
  live table = data_table.table(@rows, row => row.id, @columns)

  <SearchBox table={@table} label="Search the leave"/>
  <data_table.Table table={@table} label="Leave" class="leave">
    view cell(row, field) {
      absence = absences.get(row.index) else return
      match field {
        "player" => <div>
          <b>{row.player}</b>
          if row.email is some(email) { <small class="email muted">{email}</small> }
        </div>
        "first_day" => "{span(absence.period.first_day, absence.period.last_day)}"
        "days" => "{row.days}"
        "kind" => <Kind absence={absence}/>
        else => <GiveBackButton
          tournament_id={tournament_id}
          absence={absence}
          contacts={contacts}
        />
      }
    }
  </data_table.Table>
  <PageButtons table={@table}/>
}

fn span(first_day: Date, last_day: Date) -> Text {
  "{locale.date(first_day)} to {locale.date(last_day)}"
}

view Kind(absence: Absence) {
  if absence.period.is_special { <span class="badge primary">"Special"</span> } else { "Booked" }
  if absence.reason is some(reason) { <small class="reason muted">{reason}</small> }
}

view GiveBackButton(tournament_id: Text, absence: Absence, contacts: List<Contact>) {
  live decision = calls.deciding_on(absence.period)
  live whose = if contact_list.email_of(absence.player, contacts) is none {
    "{absence.player.name}'s leave"
  } else {
    "the leave of {contact_list.label(absence.player, contacts)}"
  }

  live subject = "{@whose} from {span(absence.period.first_day, absence.period.last_day)}"

  if absence.may_cancel {
    <button
      class="ghost small"
      aria-label="Cancel {@subject}"
      on.click={
        if await dialog.confirm("Cancel {@subject}?", accept: "Cancel it", decline: "Keep it") {
          await Server.leaves.cancel(tournament_id, absence.player.id, @decision.seen)
        }
      }
    >
      "Cancel"
    </button>
  }
  if absence.may_end {
    <button
      class="ghost small"
      aria-label="End {@subject}"
      on.click={
        detail = "Today becomes its last day, and days are charged again from tomorrow."
        if await dialog.confirm(
          "End {@subject} early?",
          detail: detail,
          accept: "End it today",
          decline: "Keep it",
        ) {
          await Server.leaves.end(tournament_id, absence.player.id, @decision.seen)
        }
      }
    >
      "End early"
    </button>
  }
}

view DayFields() {
  <Field label="First day" name="first_day" type="date" required/>
  <Field label="Last day" name="last_day" type="date" required/>
}

view BookingDialog(tournament_id: Text, balances: List<Balance>, on.close) {
  <dialog.Dialog aria-label="Book leave" on.close={on.close()}>
    <form
      on.submit={
        await Server.leaves.book(tournament_id, form)
        await on.close()
      }
    >
      <h2>"Book leave"</h2>
      <p class="muted">
        "It covers all your games in this tournament, from tomorrow at the earliest, and includes both days. {days_left(balances)}"
      </p>
      <DayFields/>
      <DialogButtons accept="Book these days" on.cancel={on.close()}/>
    </form>
  </dialog.Dialog>
}

view GrantDialog(tournament_id: Text, players: List<Player>, contacts: List<Contact>, on.close) {
  fn grant(player_id: Text, first_day: Date, last_day: Date, reason: Remark) {
    name = players.first_where(it => it.id == player_id).map(it => contact_list.label(it, contacts))
      else "this player"
    is_sure = await dialog.confirm(
      "Grant {name} leave from {span(first_day, last_day)}?",
      detail: "Any of those days that have come are taken off their clocks in the games that are in play. That can't be undone.",
      accept: "Yes, grant it",
    )
    if not is_sure { return }
    await Server.leaves.grant(tournament_id, player_id, first_day, last_day, reason)
    await on.close()
  }

  <dialog.Dialog aria-label="Grant special leave" on.close={on.close()}>
    <form on.submit={await grant(form)}>
      <h2>"Grant special leave"</h2>
      <p class="muted">
        "It doesn't count against the player's own days, and may begin in the past."
      </p>
      <label>
        "Player"
        <select name="player_id" required>
          <option value="">"Choose…"</option>
          for player in players {
            <option value={player.id}>{contact_list.label(player, contacts)}</option>
          }
        </select>
      </label>
      <DayFields/>
      <label>
        "The reason, which only you and the player can read"
        <textarea name="reason" required data-never-store=""></textarea>
      </label>
      <DialogButtons accept="Grant these days" on.cancel={on.close()}/>
    </form>
  </dialog.Dialog>
}
