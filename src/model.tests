// A plain model of one game, written from NOTES.md. It shares no code with the server, and
// src/played.tests plays the two side by side. A date is a number of days from the start.

pub const allowance = 3

// A game here is over within its first calendar year.
pub const leave_days = 12

// Ann has White.
pub type Player = ann | bo

pub fn Player.rival(self) -> Player {
  if self is :ann { :bo } else { :ann }
}

pub fn owner(slot: Int) -> Player {
  if slot % 4 < 2 { :ann } else { :bo }
}

// None of these has daylight saving time.
pub table Home | zone: Str            | hours_ahead: Int {
  middle       | "UTC"                | 0
  west         | "Pacific/Honolulu"   | -10
  east         | "Pacific/Kiritimati" | 14
}

pub type Few = Int where 0 <= it <= 4

// A date is given by how many days ago it was for its player. A slot or a case is given by how far
// it is from the last, except that a question counts from the slot that's still to be logged.
// Leave has its first day that far from its player's today, and `more_days` after that.
pub type Step =
  | pass(days: Few)
  | pass_hours(quarter_days: Few)
  | pass_fortnight
  | move_house(Player, Home)
  | log(days_ago: Few)
  | log_with_note
  | set_alerts(Player, is_on: Bool)
  | correct(back: Few, days_ago: Few)
  | toggle_note(back: Few)
  | question(Player, back: Few)
  | claim(Player)
  | answer(Player, back: Few)
  | withdraw(Player, back: Few)
  | uphold(back: Few, days_ago: Few)
  | dismiss(back: Few)
  | offer_draw(Player)
  | decline_draw(Player)
  | accept_draw(Player)
  | resign(Player)
  | book(Player, days_ahead: Few, more_days: Few)
  | grant_past(Player, days_ago: Few, more_days: Few)
  | grant_ahead(Player, days_ahead: Few, more_days: Few)
  | cancel_leave(Player, back: Few, is_by_director: Bool)
  | end_leave(Player, back: Few, is_by_director: Bool)

// `skipped` is for a step that names something which isn't there.
pub type Answer = taken | invalid | forbidden | skipped

pub type About = date(slot: Int) | missing(slot: Int) | time(move: Int)
pub type Stage = open | withdrawn | upheld | dismissed
pub data Plea { by: Player, about: About, on: Int, stage: Stage = :open, is_answered: Bool = false }

pub fn Plea.slot(self) -> Int? {
  match @about {
    :date(slot) | :missing(slot) => slot
    :time(_) => none
  }
}

pub data Holiday { of: Player, first: Int, last: Int, is_special: Bool }

// The email about a postmark, which gives the notes of the game's first `notes` letters.
pub data Email { to: Player, move: Int, posted_on: Int, notes: Int }

// A finished game goes by the leave as it was then.
pub data End { winner: Player?, on: Int, holidays: List<Holiday> }

// `hour` counts from midnight in UTC on day 0. `corrected` has a slot for each correction, and
// `given_up` the late player and the move of each overstep that their rival has let pass.
// `noted` has the slot of each postmark with a note, and `read_on` the day that each was opened, by
// its arrival's slot.
pub data Model {
  hour: Int = 9,
  homes: List<Home> = [:middle, :middle],
  days: List<Int> = [0],
  corrected: List<Int> = [],
  settled: List<Int> = [],
  noted: List<Int> = [],
  read_on: Map<Int, Int> = Map(),
  pleas: List<Plea> = [],
  given_up: List<(Player, Int)> = [],
  holidays: List<Holiday> = [],
  alerts_off: List<Player> = [],
  emails: List<Email> = [],
  offered_by: Player? = none,
  end: End? = none,
}

// ## Clocks

pub fn Model.today_for(self, player: Player) -> Int {
  (@hour + @homes[Int(player)].hours_ahead).floor_div(24)
}

pub fn Model.today(self) -> Int { @end?.on else @today_for(owner(@days.size)) }

// The letters that have reached a player, or for White the start.
pub fn Model.move_of(self, player: Player) -> Int {
  slots = List.filled_by(@days.size, slot => slot)
  max(1, slots.count(slot => slot % 2 == 0 and owner(slot) == player))
}

// Walks the calendar, and finds each day that began with this player holding the letter.
pub fn Model.days_held(self, player: Player, last_move: Int) -> List<Int> {
  last_day = max(@today(), @days[@days.size - 1])
  List.filled_by(last_day, date => date + 1).filter(date => {
    logged = @days.count(it => it < date)
    logged % 4 == (if player is :ann { 1 } else { 3 }) and logged < 4 * last_move
  })
}

pub fn Model.charged(self, player: Player, last_move: Int) -> Int {
  @days_held(player, last_move).count(date => not @is_away(player, date))
}

pub fn Model.is_away(self, player: Player, date: Int) -> Bool {
  (@end?.holidays else @holidays).any(it => it.of == player and it.first <= date <= it.last)
}

pub fn Model.away_until(self, player: Player) -> Int? {
  var date = @today_for(player)
  if @end is not none or not @is_away(player, date) { return none }
  while @is_away(player, date + 1) { date += 1 }
  date
}

// The latest postmark that would be in time, if someone is thinking and there is such a day.
pub fn Model.last_day_to_post(self) -> Int? {
  if @end is not none or @days.size % 2 == 0 { return none }
  player = owner(@days.size)
  var date = @days[@days.size - 1], latest: Int? = none
  while not Model { ..self, days: @days + [date] }.is_late(player, @move_of(player)) {
    latest = date
    date += 1
  }

  latest
}

pub fn allowed(move: Int) -> Int { allowance * move.ceil_div(10) }

// ## What may be done

pub fn Model.disputes(self) -> List<Int> {
  @pleas.filter(plea => plea.stage is :open).filter_map(plea => plea.slot())
}

pub fn Model.has_claim(self) -> Bool {
  @pleas.any(plea => plea.stage is :open and plea.about is :time(_))
}

// Those that are open. A claim lapses when the game ends.
pub fn Model.claims_against(self, late: Player) -> List<Plea> {
  @pleas.filter(plea => {
    @end is none and plea.stage is :open and plea.about is :time(_) and plea.by != late
  })
}

pub fn Model.is_late(self, player: Player, move: Int) -> Bool {
  @charged(player, move) > allowed(move)
}

// The moves that a claim against this player could be about, earliest first.
pub fn Model.oversteps(self, late: Player) -> List<Int> {
  reached = @move_of(late)
  List
    .filled_by(reached, i => i + 1)
    .filter(move => move == reached or (move % 10 == 0 and not @given_up.has((late, move))))
    .filter(move => @is_late(late, move))
}

// The oversteps that a player would give up by logging the game's next date.
pub fn Model.at_stake(self, player: Player) -> List<Int> {
  is_replying = @end is none and owner(@days.size) == player and @days.size % 2 == 1
  if not is_replying or not @disputes().is_empty() { return [] }
  @oversteps(player.rival()).filter(move => move % 10 == 0)
}

pub fn Model.may_claim(self, player: Player) -> Bool {
  own = @pleas.filter(plea => plea.by == player and plea.about is :time(_))
  @end is none
    and own.all(plea => plea.stage is not :open and plea.on < @today())
    and not @oversteps(player.rival()).is_empty()
    and @disputes().is_empty()
}

pub fn Model.may_correct(self, slot: Int) -> Bool {
  @is_unlocked(slot) and slot < @days.size and not @has_claim() and @corrections_of(slot) < 3
}

pub fn Model.may_question(self, player: Player, slot: Int) -> Bool {
  if owner(slot) == player or slot > @days.size or not @is_unlocked(slot) { return false }
  if slot < @days.size {
    return @pleas.count(plea => plea.about == :date(slot)) <= @corrections_of(slot)
  }

  asked_on = @pleas.filter(plea => plea.about == :missing(slot)).map(plea => plea.on)
  since = asked_on.max() else @days[slot - 1]
  waited = List.filled_by(max(0, @today() - since), i => since + i + 1)
  slot % 2 == 0 and waited.count(date => not @is_away(owner(slot), date)) >= 14
}

fn Model.is_unlocked(self, slot: Int) -> Bool {
  @end is none and slot > 0 and not @disputes().has(slot) and not @settled.has(slot)
}

pub fn Model.corrections_of(self, slot: Int) -> Int { @corrected.count(it => it == slot) }

pub fn Model.is_after_reading(self, slot: Int, date: Int) -> Bool {
  @read_on.get(slot) is some(day) and date > day
}

pub fn Model.fits(self, slot: Int, date: Int) -> Bool {
  @days[slot - 1] <= date <= min(@days.get(slot + 1) else date, @today_for(owner(slot)))
}

// ## Steps

pub fn Model.slot_at(self, back: Int) -> Int { max(0, @days.size - back) }
pub fn Model.date_at(self, slot: Int, days_ago: Int) -> Int { @today_for(owner(slot)) - days_ago }
pub fn Model.plea_at(self, back: Int) -> Int { max(0, @pleas.size - 1 - back) }

// A sign-in lasts 180 days.
const last_hour = 24 * 175

// Takes a step if it's allowed, and returns what the server should answer.
pub fn Model.try_step(edit self, step: Step) -> Answer {
  match step {
    :pass(days) => @pass(24 * days)
    :pass_hours(quarter_days) => @pass(6 * quarter_days)
    :pass_fortnight => @pass(24 * 14)
    :move_house(player, home) => {
      @homes[Int(player)] = home
      :taken
    }
    :set_alerts(player, is_on) => {
      @alerts_off.retain(it => it != player)
      if not is_on { @alerts_off.push(player) }
      :taken
    }
    :answer(_, back) | :withdraw(_, back) | :uphold(back, _) | :dismiss(back) =>
      @advance(@plea_at(back), step)
    :book(_, _, _) | :grant_past(_, _, _) | :grant_ahead(_, _, _) => @take_leave(@asked_for(step))
    :cancel_leave(_, _, _) | :end_leave(_, _, _) => @give_back(step)
    else => if @end is none and @play(step) { :taken } else { :invalid }
  }
}

fn Model.pass(edit self, hours: Int) -> Answer {
  if @hour + hours > last_hour { return :skipped }
  @hour += hours
  :taken
}

fn Model.play(edit self, step: Step) -> Bool {
  match step {
    :log(days_ago) => {
      slot = @days.size
      date = @date_at(slot, days_ago)
      if not @fits(slot, date) { return false }
      for move in @at_stake(owner(slot)) { @given_up.push((owner(slot).rival(), move)) }
      if @noted.has(slot - 1) { @read_on[slot] = @today_for(owner(slot)) }
      if slot % 2 == 1 { @email(owner(slot), date) }
      @days.push(date)
      if slot % 2 == 1 and @offered_by == owner(slot).rival() { @offered_by = none }
    }
    :log_with_note => return @days.size % 2 == 1 and @play(:log(0)) and @play(:toggle_note(0))
    :correct(back, days_ago) => {
      slot = @slot_at(back + 1)
      date = @date_at(slot, days_ago)
      if not @may_correct(slot) { return false }
      if @is_after_reading(slot, date) { return false }
      return date == @days[slot] or @set_date(slot, date)
    }
    :toggle_note(back) => {
      slot = @slot_at(back + 1)
      if slot % 2 == 0 { return false }
      if @noted.has(slot) { @noted.retain(it => it != slot) } else { @noted.push(slot) }
    }
    :question(by, back) => {
      slot = @slot_at(back)
      if not @may_question(by, slot) { return false }
      about: About = if slot < @days.size { :date(slot) } else { :missing(slot) }
      @pleas.push(Plea { by, about, on: @today() })
    }
    :claim(by) => {
      if not @may_claim(by) { return false }
      latest = @oversteps(by.rival()).max() else never
      @pleas.push(Plea { by, about: :time(latest), on: @today() })
      if @offered_by == by { @offered_by = none }
    }
    :offer_draw(by) => {
      if @offered_by == by.rival() { return false }
      @offered_by = by
    }
    :decline_draw(by) => if @offered_by == by.rival() { @offered_by = none }
    :accept_draw(by) => {
      if @offered_by != by.rival() { return false }
      @end = End { winner: none, on: @today(), holidays: @holidays }
    }
    :resign(by) => @end = End { winner: by.rival(), on: @today(), holidays: @holidays }
    else => never
  }

  true
}

// The letter that's being posted isn't among the game's yet.
fn Model.email(edit self, sender: Player, posted_on: Int) {
  if @alerts_off.has(sender.rival()) { return }
  var notes = 0
  while @noted.has(2 * notes + 1) { notes += 1 }
  @emails.push(Email { to: sender.rival(), move: @move_of(sender), posted_on, notes })
}

fn Model.set_date(edit self, slot: Int, date: Int) -> Bool {
  if @days.get(slot) == date or not @fits(slot, date) { return false }
  if slot == @days.size {
    @days.push(date)
  } else {
    @days[slot] = date
    @corrected.push(slot)
  }

  true
}

fn Model.advance(edit self, number: Int, step: Step) -> Answer {
  plea = copy @pleas.get(number) else return :skipped
  if @end is not none or plea.stage is not :open { return :invalid }
  match step {
    :answer(by, _) => {
      if by == plea.by { return :forbidden }
      if plea.is_answered { return :invalid }
      @pleas[number].is_answered = true
    }
    :withdraw(by, _) => {
      if by != plea.by { return :forbidden }
      @pleas[number].stage = :withdrawn
    }
    :uphold(_, days_ago) => {
      if not @grant(plea, days_ago) { return :invalid }
      @close(number, :upheld)
    }
    else => @close(number, :dismissed)
  }

  :taken
}

fn Model.grant(edit self, plea: Plea, days_ago: Int) -> Bool {
  match plea.about {
    :date(slot) | :missing(slot) => @set_date(slot, @date_at(slot, days_ago))
    :time(move) => {
      is_won = @is_late(plea.by.rival(), move) and @disputes().is_empty()
      if is_won {
        @end = End { winner: plea.by, on: @today(), holidays: @holidays }
      }

      is_won
    }
  }
}

fn Model.close(edit self, number: Int, stage: Stage) {
  @pleas[number].stage = stage
  if @pleas[number].slot() is some(slot) and slot < @days.size { @settled.push(slot) }
}

// ## Leave
// Both players have a game against Cy too, so they can take leave once this one is over.

pub fn Model.leave_left(self, player: Player) -> Int {
  own = @holidays.filter(it => it.of == player and not it.is_special)
  leave_days - own.sum(it => it.last - it.first + 1)
}

pub fn Model.asked_for(self, step: Step) -> Holiday {
  (of, from_today, more_days) = match step {
    :book(of, ahead, more) | :grant_ahead(of, ahead, more) => (of, Int(ahead), more)
    :grant_past(of, ago, more) => (of, -ago, more)
    else => never
  }

  first = @today_for(of) + from_today
  Holiday { of, first, last: first + more_days, is_special: step is not :book(_, _, _) }
}

// The leave that's this far from the last that a player asked for.
pub fn Model.holiday_at(self, player: Player, back: Int) -> Holiday? {
  @holidays.filter(it => it.of == player).reversed().get(back)
}

fn Model.take_leave(edit self, wanted: Holiday) -> Answer {
  next = Model { ..self, holidays: @holidays + [wanted] }
  is_apart =
    @holidays.all(it => it.of != wanted.of or it.last < wanted.first or wanted.last < it.first)
  may_book = wanted.first > @today_for(wanted.of)
    and next.leave_left(wanted.of) >= 0
    and next.clocks() == @clocks()
    and @claims_against(wanted.of).all(plea => plea.on < wanted.first)
  if wanted.first < 0 or not is_apart or not (wanted.is_special or may_book) { return :invalid }
  @holidays = next.holidays
  :taken
}

fn Model.give_back(edit self, step: Step) -> Answer {
  :cancel_leave(of, back, is_by_director) | :end_leave(of, back, is_by_director) = step else never
  (holiday, today) = (@holiday_at(of, back) else return :skipped, @today_for(of))
  if is_by_director and not holiday.is_special { return :forbidden }

  var next = copy self
  place = @holidays.find(holiday) else never
  if step is :cancel_leave(_, _, _) {
    if holiday.first <= today { return :invalid }
    _ = next.holidays.remove(place)
  } else {
    if not holiday.first <= today < holiday.last { return :invalid }
    next.holidays[place].last = today
  }

  if next.clocks() != @clocks() { return :invalid }
  @holidays = next.holidays
  :taken
}

pub fn Model.clocks(self) -> List<Int> { Player.all.map(it => @charged(it, @move_of(it))) }
