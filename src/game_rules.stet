// How a saved game may change. `State.rules` asks these about every change, whichever mutation
// makes it. They work out for themselves whose date is whose and what's in dispute, so that a slip
// in the code that they check isn't repeated here.
import time { Date, days_between }
import ../share/sides { Side }
import ./case { Case, Matter, Ruling, Words }
import ./clock
import ./game { Game, Opening, Overstep }
import ./leave { Leave }

// One edit to a game, and who is making it.
pub data GameEdit {
  was: Game,
  now: Game,
  user_id: Text,
  is_director: Bool,      // of this game's tournament
  has_sealed_move: Bool,  // before the edit
}

// This also covers any field that a game is given later.
pub fn GameEdit.is_by_a_party(self) -> Bool { @is_by_a_player() or @is_director }

pub fn GameEdit.keeps_pairing(self) -> Bool {
  @now.tournament_id == @was.tournament_id
    and @now.white_id == @was.white_id
    and @now.black_id == @was.black_id
    and @now.allowance == @was.allowance
    and @keeps_date(0)
}

// ## Dates

pub fn GameEdit.has_only_own_dates(self) -> Bool {
  every slot in 0..@now.dates.size {
    @keeps_date(slot)
      or (@is_director and @upholds_question_about(slot))
      or (owner_id(@was, slot) == @user_id and not is_locked(@was, slot))
  }
}

fn GameEdit.upholds_question_about(self, slot: Int) -> Bool {
  any i in 0..@was.cases.size {
    @was.cases[i].matter is :date(asked) and asked.slot == slot and @upholds(i)
  }
}

pub fn GameEdit.has_no_future_dates(self, white_today: Date, black_today: Date) -> Bool {
  every slot in 0..@now.dates.size {
    @keeps_date(slot)
      or days_between(@now.dates[slot], if is_whites(slot) { white_today } else { black_today })
        >= 0
  }
}

pub fn GameEdit.records_each_change(self) -> Bool {
  @now.dates.size >= @was.dates.size
    and @now.corrections.size >= @was.corrections.size
    and (every i in 0..@was.corrections.size { @now.corrections[i] == @was.corrections[i] })
    and (every slot in 0..@was.dates.size { @keeps_date(slot) or @records_change(slot) })
}

fn GameEdit.records_change(self, slot: Int) -> Bool {
  @now.corrections.size > @was.corrections.size
    and @now.corrections.last() is some(latest)
    and latest.slot == slot
    and @was.dates.get(slot) == latest.from
    and @now.dates.get(slot) == latest.to
}

// A false entry would use up one of a date's corrections, and let it be questioned once more.
pub fn GameEdit.records_only_real_changes(self, users_today: Date) -> Bool {
  added = @now.corrections.get(@was.corrections.size) else return true
  @now.corrections.size == @was.corrections.size + 1
    and not @keeps_date(added.slot)
    and @was.dates.get(added.slot) == added.from
    and @now.dates.get(added.slot) == added.to
    and added.made_on == users_today
}

// A late player could otherwise answer a claim by moving their dates.
pub fn GameEdit.keeps_limits_on_corrections(self) -> Bool {
  added = @now.corrections.get(@was.corrections.size) else return true
  has_claim = @was.cases.any(it => it.status is :open and it.matter is :time(_))
  @is_director or (times_corrected(@was, added.slot) < 3 and not has_claim)
}

// An arrival that the director sets is settled, so there's no correction of it to limit.
pub fn GameEdit.records_each_opening(self, users_today: Date) -> Bool {
  opens_move = @has_sealed_move and @now.dates.size > @was.dates.size
  if @now.openings == @was.openings { return not opens_move or @is_director }
  opens_move
    and @now.openings == @was.openings + [Opening { slot: @was.dates.size, day: users_today }]
}

// A player could otherwise read a move, and think about it for free.
pub fn GameEdit.charges_from_opening(self) -> Bool {
  @is_director or @was.openings.all(it => {
    (some(logged), some(arrival)) =
      (@was.dates.get(it.slot), @now.dates.get(it.slot)) else return true
    arrival == logged or days_between(arrival, it.day) >= 0
  })
}

fn GameEdit.keeps_date(self, slot: Int) -> Bool { @was.dates.get(slot) == @now.dates.get(slot) }

fn is_whites(slot: Int) -> Bool { slot / 2 % 2 == 0 }

fn owner_id(game: Game, slot: Int) -> Str {
  if is_whites(slot) { game.white_id } else { game.black_id }
}

fn is_in_dispute(game: Game, slot: Int) -> Bool {
  game.cases.any(it => it.status is :open and it.matter is :date(asked) and asked.slot == slot)
}

// A player can always log a date that's missing, even if it has been asked about.
fn is_locked(game: Game, slot: Int) -> Bool {
  slot < game.dates.size and (is_in_dispute(game, slot) or is_ruled_on(game, slot))
}

fn is_ruled_on(game: Game, slot: Int) -> Bool {
  game.cases.any(it => {
    it.matter is :date(asked)
      and asked.slot == slot
      and it.status is :ruled(ruling)
      and ruling.date is not none
  })
}

pub fn may_note_move(game: Game, slot: Int, user_id: Str) -> Bool {
  game.outcome is none
    and slot % 2 == 1
    and slot < game.dates.size
    and owner_id(game, slot) == user_id
}

// Whether the postmark in `slot` has just been logged, and its letter is to this player.
pub fn may_alert(was: Game, now: Game, slot: Int, to_id: Str) -> Bool {
  slot % 2 == 1 and was.dates.size <= slot < now.dates.size and owner_id(was, slot + 1) == to_id
}

// ## Cases

pub fn GameEdit.has_only_own_part_in_cases(self) -> Bool {
  @was.cases.size <= @now.cases.size <= @was.cases.size + 1 and every i in 0..@now.cases.size {
    saved = @now.cases[i]
    match @was.cases.get(i) {
      some(earlier) => saved == earlier or @may_advance(earlier, saved)
      none => @may_raise(saved)
    }
  }
}

// The case that this edit raises. The rule above allows only one, so that each is judged with the
// earlier ones in view.
fn GameEdit.raised(self) -> read Case? { @now.cases.get(@was.cases.size) }

pub fn GameEdit.dates_its_case(self, today: Date) -> Bool {
  @raised() is not some(raised) or raised.raised_on == today
}

fn GameEdit.may_raise(self, raised: Case) -> Bool {
  @is_by(raised.raised_by)
    and raised.status is :open
    and raised.words == Words { statement: raised.words.statement }
}

fn GameEdit.may_advance(self, from: Case, to: Case) -> Bool {
  withdrawn = Case { ..from, status: :withdrawn }
  answered = Case { ..from, words: Words { ..from.words, answer: to.words.answer } }
  ruled = Case {
    ..from,
    status: to.status,
    words: Words { ..from.words, reasons: to.words.reasons },
  }

  from.status is :open and match to.status {
    :withdrawn => @is_by(from.raised_by) and to == withdrawn
    :open => @is_by(from.raised_by.other()) and from.words.answer is none and to == answered
    :ruled(ruling) => @is_director and to == ruled and @names_its_date(ruling, to.matter)
  }
}

// It's the date in a ruling that keeps that slot from being changed again.
fn GameEdit.names_its_date(self, ruling: Ruling, matter: Matter) -> Bool {
  match matter {
    :date(asked) => ruling.date == @now.dates.get(asked.slot)
    :time(_) => ruling.date is none
  }
}

pub fn GameEdit.has_only_true_verdicts(self) -> Bool {
  every i in 0..@was.cases.size {
    @ruling_on(i) is not some(ruling) or (ruling.verdict is :upheld) == @grants(@was.cases[i])
  }
}

pub fn GameEdit.signs_each_ruling(self, users_today: Date) -> Bool {
  every i in 0..@was.cases.size {
    @ruling_on(i) is not some(ruling)
      or (ruling.director_id == @user_id and ruling.made_on == users_today)
  }
}

// The ruling that this edit makes on a case that was open.
fn GameEdit.ruling_on(self, number: Int) -> Ruling? {
  if number >= @now.cases.size or @was.cases[number].status is not :open { return none }
  if @now.cases[number].status is :ruled(ruling) { copy ruling } else { none }
}

fn GameEdit.upholds(self, number: Int) -> Bool {
  @ruling_on(number) is some(ruling) and ruling.verdict is :upheld
}

// Whether this edit gives a player what they asked for.
fn GameEdit.grants(self, raised: Case) -> Bool {
  match raised.matter {
    :date(asked) => not @keeps_date(asked.slot)
    :time(_) => @now.outcome is some(end) and end.ending is :time and end.winner == raised.raised_by
  }
}

// A dispute holds off every claim on time, so it takes a date of the opponent's that's still open
// to doubt.
pub fn GameEdit.has_only_fair_questions(self) -> Bool {
  raised = @raised() else return true
  :date(asked) = raised.matter else return true
  asked.slot >= 1
    and is_whites(asked.slot) == (raised.raised_by is :black)
    and asked.logged == @was.dates.get(asked.slot)
    and (asked.slot < @was.dates.size or (asked.slot == @was.dates.size and asked.slot % 2 == 0))
    and not is_in_dispute(@was, asked.slot)
    and not is_ruled_on(@was, asked.slot)
}

pub fn GameEdit.keeps_limits_on_questions(self) -> Bool {
  raised = @raised() else return true
  :date(asked) = raised.matter else return true
  if asked.slot < @was.dates.size {
    return times_questioned(@was, asked.slot) <= times_corrected(@was, asked.slot)
  }

  earlier = @was.cases.last_where(it => it.matter is :date(other) and other.slot == asked.slot)
  since = earlier?.raised_on else @was.dates[@was.dates.size - 1]
  leave_of(@was, raised.raised_by.other()).days_outside(since, raised.raised_on) >= 14
}

// Asking after an arrival that's missing doesn't count.
fn times_questioned(game: Game, slot: Int) -> Int {
  game.cases.count(
    it => it.matter is :date(asked) and asked.slot == slot and asked.logged is not none
  )
}

fn times_corrected(game: Game, slot: Int) -> Int { game.corrections.count(it => it.slot == slot) }

pub fn GameEdit.has_only_fair_claims(self, today: Date) -> Bool {
  raised = @raised() else return true
  :time(claimed) = raised.matter else return true
  late = raised.raised_by.other()
  @stands(late, claimed.move, today)
    and (every move in claimed.move + 1..=clock.current_move(@was.dates, late) {
      not @stands(late, move, today)
    })
    and claimed.used == days_used(@was, late, claimed.move, today)
    and claimed.allowed == clock.days_allowed(@was.allowance, claimed.move)
    and @can_lose_on_time(late, claimed.move, today)
}

pub fn GameEdit.keeps_limits_on_claims(self) -> Bool {
  raised = @raised() else return true
  if raised.matter is not :time(_) { return true }
  earlier = @was.cases.last_where(it => it.raised_by == raised.raised_by and it.matter is :time(_))
    else return true
  earlier.status is not :open and days_between(earlier.raised_on, raised.raised_on) >= 1
}

// Whether there's an overstep by this move that hasn't lapsed.
fn GameEdit.stands(self, late: Side, move: Int, today: Date) -> Bool {
  reached = clock.current_move(@was.dates, late)
  is_kept = move % 10 == 0 and not @was.given_up.has(Overstep { late, move })
  (move == reached or (1 <= move < reached and is_kept)) and @is_over(late, move, today)
}

fn GameEdit.is_over(self, late: Side, move: Int, today: Date) -> Bool {
  days_used(@was, late, move, today) > clock.days_allowed(@was.allowance, move)
}

fn days_used(game: Game, side: Side, move: Int, today: Date) -> Int {
  clock.days_used(game.dates, leave_of(game, side), side, move, today)
}

fn leave_of(game: Game, side: Side) -> read Leave {
  if side is :white { game.white_leave } else { game.black_leave }
}

fn GameEdit.can_lose_on_time(self, late: Side, move: Int, today: Date) -> Bool {
  @is_over(late, move, today)
    and not @was.cases.any(it => it.status is :open and it.matter is :date(_))
}

// ## Oversteps

// A late player could otherwise escape, by holding off the claim until their next allowance came.
pub fn GameEdit.gives_up_only_by_playing_on(self, today: Date) -> Bool {
  @now.given_up.all(it => @was.given_up.has(it) or @plays_on_past(it.late, it.move, today))
}

// Nor should a claim hang over a player for the rest of the game.
pub fn GameEdit.gives_up_for_good(self, today: Date) -> Bool {
  late: Side = if is_whites(@was.dates.size) { :black } else { :white }
  @was.given_up.all(it => @now.given_up.has(it))
    and every move in 1..=clock.current_move(@was.dates, late) {
      not @plays_on_past(late, move, today) or @now.given_up.has(Overstep { late, move })
    }
}

// Whether the opponent is posting their reply to this move or a later one, when they could claim.
fn GameEdit.plays_on_past(self, late: Side, move: Int, today: Date) -> Bool {
  (slot, reply_slot) = (@was.dates.size, if late is :white { 4 * move - 1 } else { 4 * move + 1 })
  @now.dates.size > slot
    and @is_by(late.other())
    and move % 10 == 0
    and 1 <= move
    and slot >= reply_slot
    and (slot - reply_slot) % 4 == 0
    and @can_lose_on_time(late, move, today)
}

// ## Leave

pub fn GameEdit.has_only_own_leave(self) -> Bool {
  @is_director
    or ((@keeps_leave(:white) or @is_by(:white)) and (@keeps_leave(:black) or @is_by(:black)))
}

// `saved` is the leave that this side's player has in the tournament.
pub fn GameEdit.copies_leave(self, side: Side, saved: Leave) -> Bool {
  @keeps_leave(side) or leave_of(@now, side) == saved
}

// A late player could otherwise book the days that they've overstepped by.
pub fn GameEdit.keeps_charged_days(self, side: Side, today: Date) -> Bool {
  if @keeps_leave(side) { return true }
  move = clock.current_move(@was.dates, side)
  (charged, now_charged) = (days_used(@was, side, move, today), days_used(@now, side, move, today))
  now_charged == charged or (@is_director and now_charged < charged)
}

fn GameEdit.keeps_leave(self, side: Side) -> Bool { leave_of(@now, side) == leave_of(@was, side) }

// ## Results

pub fn GameEdit.has_only_own_offer(self) -> Bool {
  side = @now.draw_offer else return true
  @was.draw_offer == side or @is_by(side)
}

// Its maker may withdraw an offer, and their opponent may decline it.
pub fn GameEdit.drops_offer_fairly(self) -> Bool {
  side = @was.draw_offer else return true
  if @now.draw_offer != side { return @is_by_a_player() }
  not @posts_a_letter(side.other()) and not @claims_on_time(side)
}

fn GameEdit.posts_a_letter(self, side: Side) -> Bool {
  any slot in @was.dates.size..@now.dates.size {
    slot % 2 == 1 and is_whites(slot) == (side is :white)
  }
}

fn GameEdit.claims_on_time(self, side: Side) -> Bool {
  @raised() is some(raised) and raised.raised_by == side and raised.matter is :time(_)
}

// The day that a game ends on fixes its clocks for good.
pub fn GameEdit.ends_on(self, today: Date) -> Bool {
  @now.outcome is not some(outcome) or outcome.ended_on == today
}

pub fn GameEdit.ends_fairly(self, today: Date) -> Bool {
  outcome = @now.outcome else return true
  @now.dates == @was.dates and match (outcome.ending, outcome.winner) {
    (:time, some(winner)) => @is_director and @upholds_good_claim(winner, today)
    (:resignation, some(winner)) => @is_by(winner.other())
    (:agreement, none) => @was.draw_offer is some(side) and @is_by(side.other())
    (:adjudication(_), _) => @is_director
    else => false
  }
}

fn GameEdit.upholds_good_claim(self, side: Side, today: Date) -> Bool {
  any i in 0..@was.cases.size {
    @upholds(i)
      and @was.cases[i].raised_by == side
      and @was.cases[i].matter is :time(claimed)
      and @can_lose_on_time(side.other(), claimed.move, today)
  }
}

fn GameEdit.is_by(self, side: Side) -> Bool {
  @user_id == if side is :white { @was.white_id } else { @was.black_id }
}

fn GameEdit.is_by_a_player(self) -> Bool { @is_by(:white) or @is_by(:black) }

// ## What the rules add up to

// Whatever the rules let an opponent do, it doesn't change a player's time by a day.
pub proof fn opponent_cant_move_clock(change: GameEdit, side: Side, move: Int, today: Date) {
  require change.has_only_own_dates()
    and change.records_each_change()
    and change.has_only_own_leave()
  require not change.is_director and not change.is_by(side)
  claim days_used(change.now, side, move, today) == days_used(change.was, side, move, today)

  clock.only_own_dates_count(
    change.was.dates,
    change.now.dates,
    leave_of(change.was, side),
    side,
    move,
    today,
  )
}
