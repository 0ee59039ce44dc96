// The letter that a game is waiting for, drawn as an envelope. If its next date is the viewer's,
// they log it here. `on.note` is told of a move as it's typed.
import locale
import widgets/toasts
import ../../share/sides { move_at, side_at }
import ../../src/dates
import ../../src/games { Summary }
import ./layout { Field }
import ./summaries
import ./wording

pub view Envelope(game: Summary, on.note: Text, children: view()) {
  live is_mine = summaries.is_my_turn(game)

  <div class="envelope" class.mine={@is_mine}>
    <Postmark game={game}/>
    <h2>{headline(game)}</h2>
    <p class="muted story">{story(game)}</p>
    children()
    if @is_mine and summaries.is_in_mail(game) {
      <ArrivalForm game={game} key={game.next_slot}/>
    } else if @is_mine {
      <PostmarkForm game={game} on.note={on.note(value)} key={game.next_slot}/>
    }
  </div>
}

fn headline(game: Summary) -> Text {
  (writer, move) = (summaries.writer(game), move_at(game.next_slot - 1))
  if game.my_side != writer or game.outcome is not none or summaries.is_upcoming(game) {
    return summaries.status(game)
  }

  opponent = summaries.name(game, writer.other())
  if summaries.is_in_mail(game) {
    "Your move {move} is on its way to {opponent}"
  } else {
    "{opponent} awaits your move {move}"
  }
}

fn story(game: Summary) -> Text {
  if game.outcome is some(outcome) { return "The game ended on {locale.date(outcome.ended_on)}." }
  if summaries.is_upcoming(game) { return "No clock runs until then." }
  when = wording.days_ago(summaries.days_waiting(game))
  if summaries.is_in_mail(game) { return "It was posted {when}. Neither clock is running." }

  began = if game.next_slot == 1 {
    "The game began {when}."
  } else {
    "The last letter arrived {when}."
  }

  deadline = summaries.deadline(game)
  if deadline < game.since { return "{began} Time had already run out." }
  "{began} The last day to post {if deadline < game.today { "was" } else { "is" }} {locale.date(deadline)}."
}

view Postmark(game: Summary) {
  live label = if summaries.is_in_mail(game) {
    "Posted"
  } else if game.next_slot == 1 {
    "Start"
  } else {
    "Received"
  }

  if game.outcome is some(outcome) {
    <div class="postmark score"><b>{summaries.score(outcome)}</b></div>
    return
  }
  <div class="postmark" class.posted={summaries.is_in_mail(game)}>
    <small>{@label}</small>
    <b>{locale.date(game.since, :month_and_day)}</b>
    <small>"{game.since.year}"</small>
  </div>
}

view ArrivalForm(game: Summary) {
  // allow(unchecked-edit): it adds a date, and only suggests today's.
  <form
    class="log"
    on.submit={
      is_on_leave = summaries.is_on_leave(game, side_at(game.next_slot))
      await Server.dates.log(game.id, game.next_slot, form, warnings: copy game.warnings)
      toasts.show(
        if is_on_leave {
          "Arrival logged. Your clock will run once your leave is over."
        } else {
          "Arrival logged. Your clock is running."
        }
      )
    }
  >
    <Field label="It reached me on" name="date" type="date" value={game.today} required/>
    <input type="hidden" name="move"/>
    <button class="primary">"Log arrival"</button>
  </form>
}

view PostmarkForm(game: Summary, on.note: Text) {
  // allow(unchecked-edit): it adds a date, and only suggests today's.
  <form
    class="log"
    on.submit={
      await Server.dates.log(game.id, game.next_slot, form, warnings: copy game.warnings)
      toasts.show("Postmark logged. Your clock has stopped.")
    }
  >
    if warning(game) is some(text) { <p class="alert warning" role="status">{text}</p> }
    <Field label="I posted it on" name="date" type="date" value={game.today} required/>
    <Field
      label="Move (optional)"
      name="move"
      class="typed"
      autocomplete="off"
      autocapitalize="off"
      spellcheck="false"
      on.input={on.note(value)}
    />
    <button class="primary">"Log postmark"</button>
  </form>
}

// What logging the postmark would give up.
fn warning(game: Summary) -> Text? {
  latest = try game.warnings.last()
  late = summaries.seat(game, latest.late)
  moves = game.warnings.map(it => "move {it.move}").join(" and ")
  cost =
    "Logging this postmark gives up your claim that {late.player.name} was over time at {moves}."
  if latest.move < late.clock.move { return cost }
  "{cost} You can still claim until this letter's arrival is logged, but not after."
}
