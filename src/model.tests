// Plays generated games against the server, beside a plain model of the brief's rules that shares
// no code with it.
import calls { Edit }
import server/scenarios { TestClient }
import ./clock { day }
import ./club { Club, started_club, wait_days }
import ./dates
import ./main { play }
import ./questions { question, rule_on_date }
import ./time_claims { claim_win, rule_on_claim }

type Few = Int where 0 <= it <= 4

// A date is given by how many days ago it was, and a slot by how far it is from the last.
type Step =
  | pass(Few)
  | log(days_ago: Few)
  | correct(back: Few, days_ago: Few)
  | question(back: Few)
  | rule(days_ago: Few?)
  | claim(is_white: Bool)

const allowance = 3

// `days` are the game's dates. `locked` are the slots that can't be changed by their players.
data Model {
  today: Int = 0,
  days: List<Int> = [0],
  disputed: Int? = none,
  locked: List<Int> = [0],
  corrected: List<Int> = [],
}

// Walks the calendar, and charges each day to whoever was holding the letter.
fn Model.charged(self, is_white: Bool) -> Int {
  List
    .filled_by(@today, date => @days.count(logged => logged <= date) % 4)
    .count(phase => phase == if is_white { 1 } else { 3 })
}

fn Model.is_over_time(self, is_white: Bool) -> Bool {
  moves_begun = (@days.size + if is_white { 3 } else { 1 }) / 4
  @charged(is_white) > allowance * max(1, moves_begun.ceil_div(10))
}

fn Model.fits(self, slot: Int, date: Int) -> Bool {
  @days[slot - 1] <= date <= (@days.get(slot + 1) else @today)
}

fn owner(club: Club, slot: Int) -> TestClient {
  if slot % 4 < 2 { club.ann } else { club.bo }
}

// Whether the server took a call. It may only refuse one as a mistake, and never by failing itself.
fn is_taken(send: fn() fails calls.CallError) -> Bool {
  send() catch refusal {
    expect refusal.kind is :invalid
    return false
  }

  true
}

fn take_step(club: Club, edit model: Model, step: Step) {
  match step {
    :pass(count) => {
      wait_days(count)
      model.today += count
    }
    :log(days_ago) => {
      date = model.today - days_ago
      fits = model.fits(model.days.size, date)
      expect is_taken(() => club.log([date])) == fits
      if fits { model.days.push(date) }
    }
    :correct(back, days_ago) =>
      correct(club, edit model, max(0, model.days.size - 1 - back), model.today - days_ago)
    :question(back) => dispute(club, edit model, max(0, model.days.size - 1 - back))
    :rule(days_ago) => rule(club, edit model, days_ago.map(count => model.today - count))
    :claim(is_white) => claim_on_time(club, edit model, is_white)
  }
}

fn correct(club: Club, edit model: Model, slot: Int, date: Int) {
  if date == model.days[slot] { return }
  may = not model.locked.has(slot)
    and model.corrected.count(it => it == slot) < 3
    and model.fits(slot, date)
  call = Server.dates.correct(club.game_id, slot, Edit.of(day(model.days[slot]), day(date)))
  expect is_taken(() => _ = owner(club, slot).send(call)) == may
  if not may { return }
  model.days[slot] = date
  model.corrected.push(slot)
}

fn dispute(club: Club, edit model: Model, slot: Int) {
  if model.disputed is not none { return }
  may = not model.locked.has(slot)
  expect is_taken(() => question(club, owner(club, slot + 2), slot)) == may
  if not may { return }
  model.disputed = slot
  model.locked.push(slot)
}

fn rule(club: Club, edit model: Model, date: Int?) {
  slot = model.disputed else return
  may = date is not some(changed) or (changed != model.days[slot] and model.fits(slot, changed))
  expect is_taken(() => rule_on_date(club, date.map(day))) == may
  if not may { return }
  model.days[slot] = date else model.days[slot]
  model.disputed = none
}

// A claim that's taken is dismissed, and a day passes, so that the game can go on.
fn claim_on_time(club: Club, edit model: Model, is_white: Bool) {
  may = model.is_over_time(not is_white) and model.disputed is none
  expect is_taken(() => claim_win(club, if is_white { club.ann } else { club.bo })) == may
  if not may { return }
  rule_on_claim(club, :dismissed)
  take_step(club, edit model, :pass(1))
}

test "the server takes just the dates and claims that the rules allow" (steps: [Step; 25])
    with scenarios {
  set_time_limit(5m)
  play(() => {
    club = started_club(allowance)
    var model = Model {}
    for step in steps {
      take_step(club, edit model, step)
      expect club.days_used() == (model.charged(is_white: true), model.charged(is_white: false))
    }
  })
}
