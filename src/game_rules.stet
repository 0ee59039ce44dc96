// How a saved game may change. `State.rules` enforces these on every change, and says how they're
// written. Each section begins with its rules, and their conditions follow. Those work out for
// themselves whose date is whose and what's in dispute, so that a slip in the code that they check
// isn't repeated here.
import time { Date, days_between }
import server/saved_state { Tx }
import ../share/sides { Side }
import ./clock
import ./saved_case { Case, Matter, Ruling, Words }
import ./saved_game { Game, Opening, Overstep }
import ./saved_leave { Leave }
import ./state { State }
import ./tournament_rules { is_directing }

pub fn enforce(before: State, after: State, edit tx: Tx) {
  only_parties_change_it = tx.keeps_rule(
    "only its players and its director change a game",
    all_edits(before, after, tx, it => it.is_by_a_party()),
  )
  proved require only_parties_change_it

  pairing_fixed = tx.keeps_rule(
    "a game keeps its players, its start and its allowance",
    all_edits(before, after, tx, it => it.keeps_pairing()),
  )
  proved require pairing_fixed

  enforce_dates(before, after, edit tx)
  enforce_cases(before, after, edit tx)
  enforce_oversteps(before, after, edit tx)
  enforce_results(before, after, edit tx)
  enforce_notes(before, after, edit tx)
}

// One edit to a game, and who is making it.
pub data GameEdit {
  was: Game,
  now: Game,
  user_id: Text,
  is_director: Bool,      // of this game's tournament
  has_sealed_move: Bool,  // before the edit
}

// Whether `rule` allows all that this change does to the games that were already there.
pub fn all_edits(before: State, after: State, tx: Tx, rule: fn(GameEdit) -> Bool) -> Bool {
  after.games.all_changes(before.games, (id, old_game, new_game) => {
    (some(was), some(now)) = (old_game, new_game) else return true
    rule(GameEdit {
      was,
      now,
      user_id: tx.user_id,
      is_director: is_directing(before, tx, was.tournament_id),
      has_sealed_move: was.dates.size % 2 == 0 and before.moves.has((id, was.dates.size - 1)),
    })
  })
}

// This also covers any field that a game is given later.
fn GameEdit.is_by_a_party(self) -> Bool { @is_by_a_player() or @is_director }

fn GameEdit.keeps_pairing(self) -> Bool {
  @now.tournament_id == @was.tournament_id
    and @now.white_id == @was.white_id
    and @now.black_id == @was.black_id
    and @now.allowance == @was.allowance
    and @keeps_date(0)
}

// ## Dates

fn enforce_dates(before: State, after: State, edit tx: Tx) {
  only_own_dates = tx.keeps_rule(
    "players enter only their own dates",
    all_edits(before, after, tx, it => it.has_only_own_dates()),
  )
  proved require only_own_dates

  no_future_dates = tx.keeps_rule(
    "nobody logs a day that hasn't come",
    all_edits(before, after, tx, it => {
      white_today = before.today_for(it.was.white_id, tx.now)
      it.has_no_future_dates(white_today, before.today_for(it.was.black_id, tx.now))
    }),
  )
  proved require no_future_dates

  changes_on_record = tx.keeps_rule(
    "no date is erased, and every change is on record",
    all_edits(before, after, tx, it => it.records_each_change()),
  )
  proved require changes_on_record

  record_is_true = tx.keeps_rule(
    "only a change that was made is on record",
    all_edits(before, after, tx, it => {
      it.records_only_real_changes(before.today_for(tx.user_id, tx.now))
    }),
  )
  proved require record_is_true

  corrections_limited = tx.keeps_rule(
    "a player corrects a date three times, and not during a claim",
    all_edits(before, after, tx, it => it.keeps_limits_on_corrections()),
  )
  proved require corrections_limited

  openings_on_record = tx.keeps_rule(
    "the day that a noted move is opened stays on record",
    all_edits(before, after, tx, it => {
      it.records_each_opening(before.today_for(tx.user_id, tx.now))
    }),
  )
  proved require openings_on_record

  no_arrival_after_opening = tx.keeps_rule(
    "a player can't put an arrival after the day that it opened a move",
    all_edits(before, after, tx, it => it.charges_from_opening()),
  )
  proved require no_arrival_after_opening
}

fn GameEdit.has_only_own_dates(self) -> Bool {
  every slot in 0..@now.dates.size {
    @keeps_date(slot)
      or (@is_director and @upholds_question_about(slot))
      or (owner_id(@was, slot) == @user_id and not is_locked(@was, slot))
  }
}

fn GameEdit.upholds_question_about(self, slot: Int) -> Bool {
  any i in 0..@was.cases.size {
    @was.cases[i].matter is :date(asked) and asked.slot == slot and @upholds(i)
  }
}

fn GameEdit.has_no_future_dates(self, white_today: Date, black_today: Date) -> Bool {
  every slot in 0..@now.dates.size {
    @keeps_date(slot)
      or days_between(@now.dates[slot], if is_whites(slot) { white_today } else { black_today })
        >= 0
  }
}

fn GameEdit.records_each_change(self) -> Bool {
  @now.dates.size >= @was.dates.size
    and @now.corrections.size >= @was.corrections.size
    and (every i in 0..@was.corrections.size { @now.corrections[i] == @was.corrections[i] })
    and (every slot in 0..@was.dates.size { @keeps_date(slot) or @records_change(slot) })
}

fn GameEdit.records_change(self, slot: Int) -> Bool {
  @now.corrections.size > @was.corrections.size
    and @now.corrections.last() is some(latest)
    and latest.slot == slot
    and @was.dates.get(slot) == latest.from
    and @now.dates.get(slot) == latest.to
}

// A false entry would use up one of a date's corrections, and let it be questioned once more.
fn GameEdit.records_only_real_changes(self, users_today: Date) -> Bool {
  added = @now.corrections.get(@was.corrections.size) else return true
  @now.corrections.size == @was.corrections.size + 1
    and not @keeps_date(added.slot)
    and @was.dates.get(added.slot) == added.from
    and @now.dates.get(added.slot) == added.to
    and added.made_on == users_today
}

// A late player could otherwise answer a claim by moving their dates.
fn GameEdit.keeps_limits_on_corrections(self) -> Bool {
  added = @now.corrections.get(@was.corrections.size) else return true
  has_claim = @was.cases.any(it => it.status is :open and it.matter is :time(_))
  @is_director or (times_corrected(@was, added.slot) < 3 and not has_claim)
}

// An arrival that the director sets is settled, so there's no correction of it to limit.
fn GameEdit.records_each_opening(self, users_today: Date) -> Bool {
  opens_move = @has_sealed_move and @now.dates.size > @was.dates.size
  if @now.openings == @was.openings { return not opens_move or @is_director }
  opens_move
    and @now.openings == @was.openings + [Opening { slot: @was.dates.size, day: users_today }]
}

// A player could otherwise read a move, and think about it for free.
fn GameEdit.charges_from_opening(self) -> Bool {
  @is_director or @was.openings.all(it => {
    (some(logged), some(arrival)) =
      (@was.dates.get(it.slot), @now.dates.get(it.slot)) else return true
    arrival == logged or days_between(arrival, it.day) >= 0
  })
}

fn GameEdit.keeps_date(self, slot: Int) -> Bool { @was.dates.get(slot) == @now.dates.get(slot) }

fn is_whites(slot: Int) -> Bool { slot / 2 % 2 == 0 }

pub fn owner_id(game: Game, slot: Int) -> Str {
  if is_whites(slot) { game.white_id } else { game.black_id }
}

fn is_in_dispute(game: Game, slot: Int) -> Bool {
  game.cases.any(it => it.status is :open and it.matter is :date(asked) and asked.slot == slot)
}

// A player can always log a date that's missing, even if it has been asked about.
fn is_locked(game: Game, slot: Int) -> Bool {
  slot < game.dates.size and (is_in_dispute(game, slot) or is_ruled_on(game, slot))
}

fn is_ruled_on(game: Game, slot: Int) -> Bool {
  game.cases.any(it => {
    it.matter is :date(asked)
      and asked.slot == slot
      and it.status is :ruled(ruling)
      and ruling.date is not none
  })
}

// ## Cases

fn enforce_cases(before: State, after: State, edit tx: Tx) {
  only_own_part = tx.keeps_rule(
    "a player raises a case, their opponent answers, and the director rules",
    all_edits(before, after, tx, it => it.has_only_own_part_in_cases()),
  )
  proved require only_own_part

  cases_dated_today = tx.keeps_rule(
    "a case is dated the day that it's raised",
    all_edits(before, after, tx, it => it.dates_its_case(before.today_in(it.was, tx.now))),
  )
  proved require cases_dated_today

  questions_fair = tx.keeps_rule(
    "a question is about an opponent's date that's open to doubt",
    all_edits(before, after, tx, it => it.has_only_fair_questions()),
  )
  proved require questions_fair

  questions_limited = tx.keeps_rule(
    "nothing is questioned over and over",
    all_edits(before, after, tx, it => it.keeps_limits_on_questions()),
  )
  proved require questions_limited

  verdicts_true = tx.keeps_rule(
    "a case is upheld just when it's granted",
    all_edits(before, after, tx, it => it.has_only_true_verdicts()),
  )
  proved require verdicts_true

  rulings_signed = tx.keeps_rule(
    "a ruling says who made it, and when",
    all_edits(before, after, tx, it => it.signs_each_ruling(before.today_for(tx.user_id, tx.now))),
  )
  proved require rulings_signed

  claims_fair = tx.keeps_rule(
    "a claim on time needs an overstep, and no date in dispute",
    all_edits(before, after, tx, it => it.has_only_fair_claims(before.today_in(it.was, tx.now))),
  )
  proved require claims_fair

  claims_limited = tx.keeps_rule(
    "a player has one claim open, and makes one a day",
    all_edits(before, after, tx, it => it.keeps_limits_on_claims()),
  )
  proved require claims_limited
}

fn GameEdit.has_only_own_part_in_cases(self) -> Bool {
  @was.cases.size <= @now.cases.size <= @was.cases.size + 1 and every i in 0..@now.cases.size {
    saved = @now.cases[i]
    match @was.cases.get(i) {
      some(earlier) => saved == earlier or @may_advance(earlier, saved)
      none => @may_raise(saved)
    }
  }
}

// The case that this edit raises. The rule above allows only one, so that each is judged with the
// earlier ones in view.
fn GameEdit.raised(self) -> read Case? { @now.cases.get(@was.cases.size) }

fn GameEdit.dates_its_case(self, today: Date) -> Bool {
  @raised() is not some(raised) or raised.raised_on == today
}

fn GameEdit.may_raise(self, raised: Case) -> Bool {
  @is_by(raised.raised_by)
    and raised.status is :open
    and raised.words == Words { statement: raised.words.statement }
}

fn GameEdit.may_advance(self, from: Case, to: Case) -> Bool {
  withdrawn = Case { ..from, status: :withdrawn }
  answered = Case { ..from, words: Words { ..from.words, answer: to.words.answer } }
  ruled = Case {
    ..from,
    status: to.status,
    words: Words { ..from.words, reasons: to.words.reasons },
  }

  from.status is :open and match to.status {
    :withdrawn => @is_by(from.raised_by) and to == withdrawn
    :open => @is_by(from.raised_by.other()) and from.words.answer is none and to == answered
    :ruled(ruling) => @is_director and to == ruled and @names_its_date(ruling, to.matter)
  }
}

// It's the date in a ruling that keeps that slot from being changed again.
fn GameEdit.names_its_date(self, ruling: Ruling, matter: Matter) -> Bool {
  match matter {
    :date(asked) => ruling.date == @now.dates.get(asked.slot)
    :time(_) => ruling.date is none
  }
}

fn GameEdit.has_only_true_verdicts(self) -> Bool {
  every i in 0..@was.cases.size {
    @ruling_on(i) is not some(ruling) or (ruling.verdict is :upheld) == @grants(@was.cases[i])
  }
}

fn GameEdit.signs_each_ruling(self, users_today: Date) -> Bool {
  every i in 0..@was.cases.size {
    @ruling_on(i) is not some(ruling)
      or (ruling.director_id == @user_id and ruling.made_on == users_today)
  }
}

// The ruling that this edit makes on a case that was open.
fn GameEdit.ruling_on(self, number: Int) -> Ruling? {
  if number >= @now.cases.size or @was.cases[number].status is not :open { return none }
  if @now.cases[number].status is :ruled(ruling) { copy ruling } else { none }
}

fn GameEdit.upholds(self, number: Int) -> Bool {
  @ruling_on(number) is some(ruling) and ruling.verdict is :upheld
}

// Whether this edit gives a player what they asked for.
fn GameEdit.grants(self, raised: Case) -> Bool {
  match raised.matter {
    :date(asked) => not @keeps_date(asked.slot)
    :time(_) => @now.outcome is some(end) and end.ending is :time and end.winner == raised.raised_by
  }
}

// A dispute holds off every claim on time, so it takes a date of the opponent's that's still open
// to doubt.
fn GameEdit.has_only_fair_questions(self) -> Bool {
  raised = @raised() else return true
  :date(asked) = raised.matter else return true
  asked.slot >= 1
    and is_whites(asked.slot) == (raised.raised_by is :black)
    and asked.logged == @was.dates.get(asked.slot)
    and (asked.slot < @was.dates.size or (asked.slot == @was.dates.size and asked.slot % 2 == 0))
    and not is_in_dispute(@was, asked.slot)
    and not is_ruled_on(@was, asked.slot)
}

fn GameEdit.keeps_limits_on_questions(self) -> Bool {
  raised = @raised() else return true
  :date(asked) = raised.matter else return true
  if asked.slot < @was.dates.size {
    return times_questioned(@was, asked.slot) <= times_corrected(@was, asked.slot)
  }

  earlier = @was.cases.last_where(it => it.matter is :date(other) and other.slot == asked.slot)
  since = earlier?.raised_on else @was.dates[@was.dates.size - 1]
  leave_of(@was, raised.raised_by.other()).days_outside(since, raised.raised_on) >= 14
}

// Asking after an arrival that's missing doesn't count.
fn times_questioned(game: Game, slot: Int) -> Int {
  game.cases.count(
    it => it.matter is :date(asked) and asked.slot == slot and asked.logged is not none
  )
}

fn times_corrected(game: Game, slot: Int) -> Int { game.corrections.count(it => it.slot == slot) }

fn GameEdit.has_only_fair_claims(self, today: Date) -> Bool {
  raised = @raised() else return true
  :time(claimed) = raised.matter else return true
  late = raised.raised_by.other()
  @stands(late, claimed.move, today)
    and (every move in claimed.move + 1..=clock.current_move(@was.dates, late) {
      not @stands(late, move, today)
    })
    and claimed.used == days_used(@was, late, claimed.move, today)
    and claimed.allowed == clock.days_allowed(@was.allowance, claimed.move)
    and @can_lose_on_time(late, claimed.move, today)
}

fn GameEdit.keeps_limits_on_claims(self) -> Bool {
  raised = @raised() else return true
  if raised.matter is not :time(_) { return true }
  earlier = @was.cases.last_where(it => it.raised_by == raised.raised_by and it.matter is :time(_))
    else return true
  earlier.status is not :open and days_between(earlier.raised_on, raised.raised_on) >= 1
}

// Whether there's an overstep by this move that hasn't lapsed.
fn GameEdit.stands(self, late: Side, move: Int, today: Date) -> Bool {
  reached = clock.current_move(@was.dates, late)
  is_kept = move % 10 == 0 and not @was.given_up.has(Overstep { late, move })
  (move == reached or (1 <= move < reached and is_kept)) and @is_over(late, move, today)
}

fn GameEdit.is_over(self, late: Side, move: Int, today: Date) -> Bool {
  days_used(@was, late, move, today) > clock.days_allowed(@was.allowance, move)
}

fn days_used(game: Game, side: Side, move: Int, today: Date) -> Int {
  clock.days_used(game.dates, leave_of(game, side), side, move, today)
}

fn leave_of(game: Game, side: Side) -> read Leave {
  if side is :white { game.white_leave } else { game.black_leave }
}

fn GameEdit.can_lose_on_time(self, late: Side, move: Int, today: Date) -> Bool {
  @is_over(late, move, today)
    and not @was.cases.any(it => it.status is :open and it.matter is :date(_))
}

// ## Oversteps

fn enforce_oversteps(before: State, after: State, edit tx: Tx) {
  given_up_only_by_playing_on = tx.keeps_rule(
    "an overstep is only given up by playing on instead of claiming",
    all_edits(before, after, tx, it => {
      it.gives_up_only_by_playing_on(before.today_in(it.was, tx.now))
    }),
  )
  proved require given_up_only_by_playing_on

  given_up_for_good = tx.keeps_rule(
    "playing on gives an overstep up for good",
    all_edits(before, after, tx, it => it.gives_up_for_good(before.today_in(it.was, tx.now))),
  )
  proved require given_up_for_good
}

// A late player could otherwise escape, by holding off the claim until their next allowance came.
fn GameEdit.gives_up_only_by_playing_on(self, today: Date) -> Bool {
  @now.given_up.all(it => @was.given_up.has(it) or @plays_on_past(it.late, it.move, today))
}

// Nor should a claim hang over a player for the rest of the game.
fn GameEdit.gives_up_for_good(self, today: Date) -> Bool {
  late: Side = if is_whites(@was.dates.size) { :black } else { :white }
  @was.given_up.all(it => @now.given_up.has(it))
    and every move in 1..=clock.current_move(@was.dates, late) {
      not @plays_on_past(late, move, today) or @now.given_up.has(Overstep { late, move })
    }
}

// Whether the opponent is posting their reply to this move or a later one, when they could claim.
fn GameEdit.plays_on_past(self, late: Side, move: Int, today: Date) -> Bool {
  (slot, reply_slot) = (@was.dates.size, if late is :white { 4 * move - 1 } else { 4 * move + 1 })
  @now.dates.size > slot
    and @is_by(late.other())
    and move % 10 == 0
    and 1 <= move
    and slot >= reply_slot
    and (slot - reply_slot) % 4 == 0
    and @can_lose_on_time(late, move, today)
}

// ## Results

fn enforce_results(before: State, after: State, edit tx: Tx) {
  only_own_offer = tx.keeps_rule(
    "nobody offers a draw for someone else",
    all_edits(before, after, tx, it => it.has_only_own_offer()),
  )
  proved require only_own_offer

  offer_dropped_fairly = tx.keeps_rule(
    "a draw offer stands until a player drops it or it lapses",
    all_edits(before, after, tx, it => it.drops_offer_fairly()),
  )
  proved require offer_dropped_fairly

  ending_fair = tx.keeps_rule(
    "a game only ends in a way that the rules allow",
    all_edits(before, after, tx, it => it.ends_fairly(before.today_in(it.was, tx.now))),
  )
  proved require ending_fair

  ending_dated_today = tx.keeps_rule(
    "a game ends on the day that its result is saved",
    all_edits(before, after, tx, it => it.ends_on(before.today_in(it.was, tx.now))),
  )
  proved require ending_dated_today

  finished_game_fixed = tx.keeps_rule(
    "a finished game never changes",
    after.games.all_old_rows(before.games, game => game.outcome is none),
  )
  proved require finished_game_fixed
}

fn GameEdit.has_only_own_offer(self) -> Bool {
  side = @now.draw_offer else return true
  @was.draw_offer == side or @is_by(side)
}

// Its maker may withdraw an offer, and their opponent may decline it.
fn GameEdit.drops_offer_fairly(self) -> Bool {
  side = @was.draw_offer else return true
  if @now.draw_offer != side { return @is_by_a_player() }
  not @posts_a_letter(side.other()) and not @claims_on_time(side)
}

fn GameEdit.posts_a_letter(self, side: Side) -> Bool {
  any slot in @was.dates.size..@now.dates.size {
    slot % 2 == 1 and is_whites(slot) == (side is :white)
  }
}

fn GameEdit.claims_on_time(self, side: Side) -> Bool {
  @raised() is some(raised) and raised.raised_by == side and raised.matter is :time(_)
}

// The day that a game ends on fixes its clocks for good.
fn GameEdit.ends_on(self, today: Date) -> Bool {
  @now.outcome is not some(outcome) or outcome.ended_on == today
}

fn GameEdit.ends_fairly(self, today: Date) -> Bool {
  outcome = @now.outcome else return true
  @now.dates == @was.dates and match (outcome.ending, outcome.winner) {
    (:time, some(winner)) => @is_director and @upholds_good_claim(winner, today)
    (:resignation, some(winner)) => @is_by(winner.other())
    (:agreement, none) => @was.draw_offer is some(side) and @is_by(side.other())
    (:adjudication(_), _) => @is_director
    else => false
  }
}

fn GameEdit.upholds_good_claim(self, side: Side, today: Date) -> Bool {
  any i in 0..@was.cases.size {
    @upholds(i)
      and @was.cases[i].raised_by == side
      and @was.cases[i].matter is :time(claimed)
      and @can_lose_on_time(side.other(), claimed.move, today)
  }
}

fn GameEdit.is_by(self, side: Side) -> Bool {
  @user_id == if side is :white { @was.white_id } else { @was.black_id }
}

fn GameEdit.is_by_a_player(self) -> Bool { @is_by(:white) or @is_by(:black) }

// ## Noted moves

fn enforce_notes(before: State, after: State, edit tx: Tx) {
  only_sender_notes = tx.keeps_rule(
    "only a letter's sender notes its move",
    after.moves.all_changes(before.moves, ((game_id, slot), _, _) => {
      after.games.get(game_id) is some(game) and may_note_move(game, slot, tx.user_id)
    }),
  )
  proved require only_sender_notes
}

fn may_note_move(game: Game, slot: Int, user_id: Str) -> Bool {
  game.outcome is none
    and slot % 2 == 1
    and slot < game.dates.size
    and owner_id(game, slot) == user_id
}

// ## A game's copy of leave
// These are conditions of the rules in src/leave_rules.stet.

pub fn GameEdit.has_only_own_leave(self) -> Bool {
  @is_director
    or ((@keeps_leave(:white) or @is_by(:white)) and (@keeps_leave(:black) or @is_by(:black)))
}

// `saved` is the leave that this side's player has in the tournament.
pub fn GameEdit.copies_leave(self, side: Side, saved: Leave) -> Bool {
  @keeps_leave(side) or leave_of(@now, side) == saved
}

// A late player could otherwise book the days that they've overstepped by.
pub fn GameEdit.keeps_charged_days(self, side: Side, today: Date) -> Bool {
  if @keeps_leave(side) { return true }
  move = clock.current_move(@was.dates, side)
  (charged, now_charged) = (days_used(@was, side, move, today), days_used(@now, side, move, today))
  now_charged == charged or (@is_director and now_charged < charged)
}

fn GameEdit.keeps_leave(self, side: Side) -> Bool { leave_of(@now, side) == leave_of(@was, side) }

// ## What the rules add up to

// Whatever the rules let an opponent do, it doesn't change a player's time by a day.
pub proof fn opponent_cant_move_clock(change: GameEdit, side: Side, move: Int, today: Date) {
  require change.has_only_own_dates()
    and change.records_each_change()
    and change.has_only_own_leave()
  require not change.is_director and not change.is_by(side)
  claim days_used(change.now, side, move, today) == days_used(change.was, side, move, today)

  clock.only_own_dates_count(
    change.was.dates,
    change.now.dates,
    leave_of(change.was, side),
    side,
    move,
    today,
  )
}
