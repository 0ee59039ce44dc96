// A player's clock.
import ../../share/reading { Reading }
import ../../share/sides { Side }
import ../../src/games { Summary }
import ./summaries
import ./wording

pub view ClockCard(game: Summary, side: Side, allowance: Int) {
  live clock = summaries.seat(game, side).clock
  live period_end = (@clock.move + 9) / 10 * 10

  <div class="card clock {side.name}">
    <div class="row">
      <SideMark side={side}/>
      <b class="name">{summaries.name(game, side)}</b>
      if summaries.is_running(game, side) { <span class="badge primary end">"Running"</span> }
    </div>
    <p class="time-left {urgency(@clock)}">{summaries.time_left(@clock)}</p>
    <Gauge clock={@clock}/>
    <small class="muted">
      "{@clock.used} of {wording.days(@clock.allowed)} used for moves 1–{@period_end}. "
      if game.outcome is none { "Move {@period_end + 1} adds {allowance} more." }
    </small>
    if summaries.seat(game, side).on_leave_until is some(last_day) {
      <span class="badge away">{wording.on_leave(last_day)}</span>
    }
  </div>
}

pub view Gauge(clock: Reading) {
  <div class="gauge {urgency(clock)}" aria-hidden="true">
    <div style.width="{min(100, clock.used * 100 / clock.allowed)}%"></div>
  </div>
}

pub view SideMark(side: Side) {
  <span class="side-mark {side.name}" role="img" aria-label={side.title()}></span>
}

pub fn urgency(clock: Reading) -> Literal {
  if clock.is_exceeded() { "danger" } else if clock.days_left() <= 5 { "warning" } else { "calm" }
}
