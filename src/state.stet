// What the server saves, and the rules that it follows. Rows are held in memory, and each change is
// synced to a log on disk before the reply is sent.
import time { Date, days_between }
import tzdata
import server/members
import server/private_rows { Private }
import server/saved_state
import server/store
import ../share/sides { side_at }
import ./case { Remark }
import ./game { Game }
import ./game_rules { GameEdit }
import ./leave { Leave }
import ./leave_rules { LeaveEdit }
import ./roles { Role }
import ./tournament { Tournament }
import ./tournament_rules { TournamentEdit }

// A form shows the message that follows each `where`.
pub type UserName = Text
  where not it.is_blank() and it.char_count() <= 100, "Enter a name of up to 100 characters."

pub type Address = Text
  where not it.is_blank() and it.char_count() <= 300, "Enter an address of up to 300 characters."

pub type MoveText = Text
  where not it.is_blank() and it.char_count() <= 12, "Write just the move, as in Nf3."

pub type State {
  // By user id. Show these to others, and not email addresses.
  pub names: store.Table<Text, UserName> = store.Table(),
  pub addresses: store.Table<Text, Private<Address>> = store.Table(),  // by user id
  pub zones: store.Table<Text, Text> = store.Table(),  // the name of each user's time zone
  pub tournaments: store.Table<Text, Tournament> = store.Table(),  // by id
  pub games: store.Table<Text, Game, store.InMemory, GameIndexes> = store.Table(),  // by id

  // By the game's id, and the slot of the letter's postmark.
  pub moves: store.Table<(Text, Int), Private<MoveText>> = store.Table(),

  // By the tournament's id and the player's.
  pub leave: store.Table<(Text, Text), Leave> = store.Table(),

  // Why special leave was granted, by the same two ids and its first day. The player owns the row.
  pub leave_reasons: store.Table<(Text, Text, Date), Private<Remark>> = store.Table(),

  // By user id, for those who have chosen whether they're emailed about postmarks.
  pub alert_choices: store.Table<Text, Bool> = store.Table(),

  // The emails about postmarks that are still to be sent, by the same key as `moves`.
  pub alerts: store.Table<(Text, Int), Alert> = store.Table(),
}

// `may_have_gone` is set as it's handed to the mail relay, and it's not sent again while that's so.
pub data Alert { to_id: Text, may_have_gone: Bool = false }

pub data GameIndexes {
  tournament: store.Index<Text>,
  in_play: store.Index<Text>,   // by tournament
  has_case: store.Index<Text>,  // by tournament
  player: store.Index<Text>,
  playing: store.Index<(Text, Text)>,  // by tournament and player, while it's in play
}

pub GameIndexes is store.Indexes<Text, Game> {
  fn add_keys(edit self, _id: Text, game: Game) {
    @tournament.add(game.tournament_id)
    @player.add(game.white_id)
    @player.add(game.black_id)
    if game.outcome is not none { return }
    @in_play.add(game.tournament_id)
    @playing.add((game.tournament_id, game.white_id))
    @playing.add((game.tournament_id, game.black_id))
    if game.has_dispute() or game.has_claim() { @has_case.add(game.tournament_id) }
  }
}

pub State is store.Tables

// The date where this user lives, or in UTC if they haven't said where that is.
pub fn State.today_for(self, user_id: Str, now: Moment) -> Date {
  name = @zones.get(user_id) else return time.date(now)
  tzdata.load(name)?.to_local(now).date else time.date(now)
}

// A game goes by the calendar of the player who has its next date to log, since only their clock
// can be running. Its calendar stops on the day that it ends.
pub fn State.today_in(self, game: Game, now: Moment) -> Date {
  // The rules and the mutations both go by this, so they wouldn't disagree about a slip in it.
  claim result == match (game.outcome, game.dates.size % 4) {
    (some(outcome), _) => outcome.ended_on
    (none, 0 | 1) => @today_for(game.white_id, now)
    (none, _) => @today_for(game.black_id, now)
  }

  if game.outcome is some(outcome) { return outcome.ended_on }
  @today_for(game.player_id(side_at(game.dates.size)), now)
}

pub fn State.tournament_of(self, game: Game) -> Tournament {
  @tournaments.get(game.tournament_id) else panic("a tournament that has started is never removed")
}

// The White and the Black of each game in a tournament.
pub fn State.pairs_in(self, tournament_id: Str) -> List<(Text, Text)> {
  claim every id: Text {
    if @games.row(id) is some(game) and game.tournament_id == tournament_id {
      result.has((game.white_id, game.black_id))
    }
  }

  claim every pair in result {
    any id: Text {
      @games.row(id) is some(game)
        and game.tournament_id == tournament_id
        and pair == (game.white_id, game.black_id)
    }
  }

  found = @games.all_with_key(it => it.tournament, tournament_id).values()
  found.map(game => (game.white_id, game.black_id))
}

// Whether this user has a game that's in play.
pub fn State.is_playing(self, user_id: Str) -> Bool {
  claim result == any id: Text {
    @games.row(id) is some(game)
      and game.outcome is none
      and (game.white_id == user_id or game.black_id == user_id)
  }

  @games.all_with_key(it => it.player, user_id).values().any(game => game.outcome is none)
}

// The ids of a player's games in one tournament that are in play.
pub fn State.games_in_play(self, tournament_id: Str, player_id: Str) -> List<Text> {
  claim every id: Text {
    result.has(id) == (@games.row(id) is some(game) and game.is_played_by(tournament_id, player_id))
  }

  @games.all_with_key(it => it.playing, (tournament_id, player_id)).keys()
}

pub fn State.is_playing_in(self, tournament_id: Str, player_id: Str) -> Bool {
  not @games_in_play(tournament_id, player_id).is_empty()
}

// The day on which each claim on time that's open against a player in one tournament was made. A
// claim lapses when its game ends.
pub fn State.claim_days(self, tournament_id: Str, player_id: Str) -> List<Date> {
  claim every day: Date {
    result.has(day) == any id: Text {
      @games.row(id) is some(game)
        and game.is_played_by(tournament_id, player_id)
        and game.claim_days(player_id).has(day)
    }
  }

  var days = List<Date>()
  ids = @games_in_play(tournament_id, player_id)
  for done, id in ids {
    invariant every day: Date {
      days.has(day) == any seen in ids[..done] {
        @games.row(seen) is some(game) and game.claim_days(player_id).has(day)
      }
    }

    game = @games.get(id) else panic("it has just been found")
    days.append(game.claim_days(player_id))
  }

  days
}

pub fn State.leave_of(self, tournament_id: Str, player_id: Str) -> Leave {
  @leave.get((tournament_id, player_id)) else Leave {}
}

pub fn State.wants_alerts(self, user_id: Str) -> Bool { @alert_choices.get(user_id) else true }

pub const database = saved_state.Database<State>.new()

// Users sign in with an email address that they've shown is theirs. Their session is in a cookie.
pub const store_options: saved_state.Options = saved_state.Options {
  members: members.Options {
    token_transport: :cookie,
    names: :confirmed_emails,
    // Weeks can pass between letters, so the usual 30 days would mean a sign-in for most of them.
    lifetime: 24h * 180,
    idle_timeout: 24h * 90,
    // So that an admin who leaves can be removed by another. Any admin can then demote or disable
    // the rest.
    top_role: Role.admin.rank(),
  },
}

pub State is saved_state.Stored {
  keeps_members = true
  keeps_jobs = true
  staff_role = Role.director.rank()  // The lowest rank for an export that takes `Staff`.

  // This runs after every change, and if a rule is broken, nothing is saved. It's also proved that
  // no mutation can break a rule that's followed by `proved require`.
  fn rules(before: State, after: State, edit tx: saved_state.Tx) {
    State {
      names,
      addresses,
      zones,
      tournaments: _,
      games,
      moves,
      leave,
      leave_reasons,
      alert_choices,
      alerts,
    } = after

    own_name = names.all_changes(before.names, (id, _, _) => id == tx.user_id)
    tx.guard_rule(
      "only a director can set someone else's name",
      own_name or tx.role >= Role.director.rank(),
    )

    profiles = addresses.all_changes(before.addresses, (id, _, _) => id == tx.user_id)
      and zones.all_changes(before.zones, (id, _, _) => id == tx.user_id)
    kept_profiles = tx.keeps_rule("only its owner sets an address or a time zone", profiles)
    proved require kept_profiles

    // A row's owner decides who may read it, so one with the wrong owner would be shown to them.
    owners = addresses.all_changes(before.addresses, (_, _, now) => is_own(now, tx))
      and moves.all_changes(before.moves, (_, _, now) => is_own(now, tx))
    kept_owners = tx.keeps_rule("a private row belongs to whoever wrote it", owners)
    proved require kept_owners

    entries = tournament_edits(before, after, tx, it => it.has_only_own_entry())
    kept_entries = tx.keeps_rule("a player enters and withdraws only themselves", entries)
    proved require kept_entries

    field = tournament_edits(before, after, tx, it => it.keeps_terms_and_field())
    kept_field = tx.keeps_rule("terms are fixed, and so is a field once it starts", field)
    proved require kept_field

    director = tournament_edits(before, after, tx, it => it.has_right_director())
    kept_director = tx.keeps_rule("only an admin who isn't playing changes a director", director)
    proved require kept_director

    starts = tournament_edits(before, after, tx, it => it.starts_fairly())
    kept_starts = tx.keeps_rule("only its director starts a tournament, with two or more", starts)
    proved require kept_starts

    notice = tournament_edits(
      before,
      after,
      tx,
      it => it.gives_notice(before.today_for(tx.user_id, tx.now)),
    )
    kept_notice = tx.keeps_rule("the first day is from today to 90 days ahead", notice)
    proved require kept_notice

    is_paired = games.all_changes(before.games, (_, was, now) => {
      game = now else return false
      was is not none
        or TournamentEdit {
          was: before.tournaments.get(game.tournament_id),
          now: after.tournaments.get(game.tournament_id),
          user_id: tx.user_id,
          rank: tx.role,
        }.may_pair(game)
    })

    kept_games =
      tx.keeps_rule("a game is made by its director at the start, and never removed", is_paired)
    proved require kept_games

    everyone = starts_with(before, after, (id, started) => {
      tournament_rules.has_every_game(started, after.pairs_in(id))
    })

    kept_everyone = tx.keeps_rule("everyone is paired with everyone at the start", everyone)
    proved require kept_everyone

    no_extras = starts_with(before, after, (id, started) => {
      games.count_by(it => it.tournament, id) == tournament_rules.games_needed(started)
    })

    tx.guard_rule("nobody is paired more often than the format says", no_extras)

    // A start can't be corrected, and White's days may be ahead of the director's.
    fresh = new_games(before, after, game => {
      days_between(before.today_for(game.white_id, tx.now), game.dates[0]) >= 0
    })

    kept_fresh = tx.keeps_rule("a game begins with no days on White's clock", fresh)
    proved require kept_fresh

    // A player's clock runs even if they have nowhere to send their move.
    reachable = new_games(before, after, game => {
      addresses.has(game.white_id) and addresses.has(game.black_id)
    })

    kept_reachable = tx.keeps_rule("a game begins with an address for each player", reachable)
    proved require kept_reachable

    staying = addresses.all_changes(
      before.addresses,
      (id, _, now) => now is not none or not after.is_playing(id),
    )
    kept_staying =
      tx.keeps_rule("a player keeps an address while they have a game in play", staying)
    proved require kept_staying

    parties = game_edits(before, after, tx, it => it.is_by_a_party())
    kept_parties = tx.keeps_rule("only its players and its director change a game", parties)
    proved require kept_parties

    pairing = game_edits(before, after, tx, it => it.keeps_pairing())
    kept_pairing = tx.keeps_rule("a game keeps its players, its start and its allowance", pairing)
    proved require kept_pairing

    own_dates = game_edits(before, after, tx, it => it.has_only_own_dates())
    kept_own_dates = tx.keeps_rule("players enter only their own dates", own_dates)
    proved require kept_own_dates

    past_dates = game_edits(before, after, tx, it => {
      white_today = before.today_for(it.was.white_id, tx.now)
      it.has_no_future_dates(white_today, before.today_for(it.was.black_id, tx.now))
    })

    kept_past_dates = tx.keeps_rule("nobody logs a day that hasn't come", past_dates)
    proved require kept_past_dates

    record = game_edits(before, after, tx, it => it.records_each_change())
    kept_record = tx.keeps_rule("no date is erased, and every change is on record", record)
    proved require kept_record

    real_changes = game_edits(before, after, tx, it => {
      it.records_only_real_changes(before.today_for(tx.user_id, tx.now))
    })

    kept_real_changes = tx.keeps_rule("only a change that was made is on record", real_changes)
    proved require kept_real_changes

    correcting = game_edits(before, after, tx, it => it.keeps_limits_on_corrections())
    kept_correcting =
      tx.keeps_rule("a player corrects a date three times, and not during a claim", correcting)
    proved require kept_correcting

    openings = game_edits(before, after, tx, it => {
      it.records_each_opening(before.today_for(tx.user_id, tx.now))
    })

    kept_openings = tx.keeps_rule("the day that a noted move is opened stays on record", openings)
    proved require kept_openings

    charged = game_edits(before, after, tx, it => it.charges_from_opening())
    kept_charged =
      tx.keeps_rule("a player can't put an arrival after the day that it opened a move", charged)
    proved require kept_charged

    cases = game_edits(before, after, tx, it => it.has_only_own_part_in_cases())
    kept_cases =
      tx.keeps_rule("a player raises a case, their opponent answers, and the director rules", cases)
    proved require kept_cases

    dated = game_edits(before, after, tx, it => it.dates_its_case(before.today_in(it.was, tx.now)))
    kept_dated = tx.keeps_rule("a case is dated the day that it's raised", dated)
    proved require kept_dated

    questions = game_edits(before, after, tx, it => it.has_only_fair_questions())
    kept_questions =
      tx.keeps_rule("a question is about an opponent's date that's open to doubt", questions)
    proved require kept_questions

    asking = game_edits(before, after, tx, it => it.keeps_limits_on_questions())
    kept_asking = tx.keeps_rule("nothing is questioned over and over", asking)
    proved require kept_asking

    verdicts = game_edits(before, after, tx, it => it.has_only_true_verdicts())
    kept_verdicts = tx.keeps_rule("a case is upheld just when it's granted", verdicts)
    proved require kept_verdicts

    signed = game_edits(
      before,
      after,
      tx,
      it => it.signs_each_ruling(before.today_for(tx.user_id, tx.now)),
    )
    kept_signed = tx.keeps_rule("a ruling says who made it, and when", signed)
    proved require kept_signed

    claims =
      game_edits(before, after, tx, it => it.has_only_fair_claims(before.today_in(it.was, tx.now)))
    kept_claims = tx.keeps_rule("a claim on time needs an overstep, and no date in dispute", claims)
    proved require kept_claims

    claiming = game_edits(before, after, tx, it => it.keeps_limits_on_claims())
    kept_claiming = tx.keeps_rule("a player has one claim open, and makes one a day", claiming)
    proved require kept_claiming

    lapses = game_edits(before, after, tx, it => {
      it.gives_up_only_by_playing_on(before.today_in(it.was, tx.now))
    })

    kept_lapses =
      tx.keeps_rule("an overstep is only given up by playing on instead of claiming", lapses)
    proved require kept_lapses

    for_good =
      game_edits(before, after, tx, it => it.gives_up_for_good(before.today_in(it.was, tx.now)))
    kept_for_good = tx.keeps_rule("playing on gives an overstep up for good", for_good)
    proved require kept_for_good

    offers = game_edits(before, after, tx, it => it.has_only_own_offer())
    kept_offers = tx.keeps_rule("nobody offers a draw for someone else", offers)
    proved require kept_offers

    dropped = game_edits(before, after, tx, it => it.drops_offer_fairly())
    kept_dropped =
      tx.keeps_rule("a draw offer stands until a player drops it or it lapses", dropped)
    proved require kept_dropped

    endings = game_edits(before, after, tx, it => it.ends_fairly(before.today_in(it.was, tx.now)))
    kept_endings = tx.keeps_rule("a game only ends in a way that the rules allow", endings)
    proved require kept_endings

    last_days = game_edits(before, after, tx, it => it.ends_on(before.today_in(it.was, tx.now)))
    kept_last_days = tx.keeps_rule("a game ends on the day that its result is saved", last_days)
    proved require kept_last_days

    results = games.all_old_rows(before.games, game => game.outcome is none)
    kept_results = tx.keeps_rule("a finished game never changes", results)
    proved require kept_results

    notes = moves.all_changes(before.moves, ((game_id, slot), _, _) => {
      games.get(game_id) is some(game) and game_rules.may_note_move(game, slot, tx.user_id)
    })

    kept_notes = tx.keeps_rule("only a letter's sender notes its move", notes)
    proved require kept_notes

    choices = alert_choices.all_changes(before.alert_choices, (id, _, _) => id == tx.user_id)
    kept_choices = tx.keeps_rule("only a player turns their own alerts off or on", choices)
    proved require kept_choices

    wanted = alerts.all_changes(before.alerts, (_, was, now) => {
      was is not none or now is not some(alert) or before.alert_choices.get(alert.to_id) != false
    })

    kept_wanted = tx.keeps_rule("no alert is made for a player who has turned them off", wanted)
    proved require kept_wanted

    // No date is erased, so a postmark is only logged once.
    alerted = alerts.all_changes(before.alerts, ((game_id, slot), was, now) => {
      alert = now else return true
      if was is some(earlier) { return alert.to_id == earlier.to_id }
      (some(old_game), some(new_game)) =
        (before.games.get(game_id), games.get(game_id)) else return false
      game_rules.may_alert(old_game, new_game, slot, alert.to_id)
    })

    kept_alerted =
      tx.keeps_rule("an alert is made as its postmark is logged, for the other player", alerted)
    proved require kept_alerted

    own_leave = game_edits(before, after, tx, it => it.has_only_own_leave())
    kept_own_leave = tx.keeps_rule("a player changes only their own leave", own_leave)
    proved require kept_own_leave

    added = leave_edits(before, after, tx, (id, it) => it.adds_fairly(before.today_for(id, tx.now)))
    kept_added =
      tx.keeps_rule("leave is booked ahead by its player, or granted by their director", added)
    proved require kept_added

    after_claims = leave_edits(before, after, tx, (_, it) => it.books_only_after_claims())
    kept_after_claims =
      tx.keeps_rule("nobody books the day of an open claim, or an earlier one", after_claims)
    proved require kept_after_claims

    given_back = leave_edits(before, after, tx, (id, it) => {
      it.gives_back_only_days_to_come(before.today_for(id, tx.now))
    })

    kept_given_back =
      tx.keeps_rule("only days of leave that are still to come are given back", given_back)
    proved require kept_given_back

    years = leave_edits(before, after, tx, (_, it) => it.keeps_to_the_terms())
    kept_years = tx.keeps_rule("nobody books more leave in a year than the terms give", years)
    proved require kept_years

    clocks = game_edits(before, after, tx, it => {
      today = before.today_in(it.was, tx.now)
      it.keeps_charged_days(:white, today) and it.keeps_charged_days(:black, today)
    })

    kept_clocks = tx.keeps_rule("leave only changes a clock when the director grants it", clocks)
    proved require kept_clocks

    covered =
      leave.all_changes(before.leave, ((id, player_id), _, _) => after.covers_games(id, player_id))
    kept_covered = tx.keeps_rule("a player's leave covers all their games in play", covered)
    proved require kept_covered

    copied = game_edits(before, after, tx, it => {
      it.copies_leave(:white, after.leave_of(it.was.tournament_id, it.was.white_id))
        and it.copies_leave(:black, after.leave_of(it.was.tournament_id, it.was.black_id))
    })

    kept_copied = tx.keeps_rule("a game has only the leave that its players have", copied)
    proved require kept_copied

    reasons = leave_reasons.all_changes(before.leave_reasons, ((id, player_id, _), _, now) => {
      now is not some(row) or (row.owner == player_id and is_directing(before, tx, id))
    })

    kept_reasons = tx.keeps_rule("the director gives the reason for a player's leave", reasons)
    proved require kept_reasons
  }
}

fn is_own<T>(written: Private<T>?, tx: saved_state.Tx) -> Bool {
  written is not some(row) or row.owner == tx.user_id
}

fn is_directing(db: State, tx: saved_state.Tx, tournament_id: Str) -> Bool {
  db.tournaments.get(tournament_id)?.director_id == tx.user_id and tx.role >= Role.director.rank()
}

// Whether each game that a player has in play in this tournament has their leave as it's saved.
fn State.covers_games(self, tournament_id: Str, player_id: Str) -> Bool {
  claim result == every id: Text {
    if @games.row(id) is some(game) and game.is_played_by(tournament_id, player_id) {
      (if game.white_id == player_id { game.white_leave } else { game.black_leave })
        == @leave_of(tournament_id, player_id)
    }
  }

  saved = @leave_of(tournament_id, player_id)
  @games.all_with_key(it => it.playing, (tournament_id, player_id)).values().all(game => {
    if game.white_id == player_id { game.white_leave == saved } else { game.black_leave == saved }
  })
}

// Whether `rule` allows all that this change does to tournaments.
fn tournament_edits(
  before: State,
  after: State,
  tx: saved_state.Tx,
  rule: fn(TournamentEdit) -> Bool,
) -> Bool {
  after.tournaments.all_changes(before.tournaments, (_, was, now) => {
    rule(TournamentEdit { was, now, user_id: tx.user_id, rank: tx.role })
  })
}

// Whether `rule` is true of each tournament that this change starts.
fn starts_with(before: State, after: State, rule: fn(Str, Tournament) -> Bool) -> Bool {
  after.tournaments.all_changes(before.tournaments, (id, was, now) => {
    started = now else return true
    started.start is none or was?.start is not none or rule(id, started)
  })
}

// Whether `rule` is true of each game that this change adds.
fn new_games(before: State, after: State, rule: fn(Game) -> Bool) -> Bool {
  after.games.all_changes(before.games, (_, was, now) => {
    was is not none or now is not some(game) or rule(game)
  })
}

// Whether `rule` allows all that this change does to the games that were already there.
fn game_edits(before: State, after: State, tx: saved_state.Tx, rule: fn(GameEdit) -> Bool) -> Bool {
  after.games.all_changes(before.games, (id, old_game, new_game) => {
    (some(was), some(now)) = (old_game, new_game) else return true
    rule(GameEdit {
      was,
      now,
      user_id: tx.user_id,
      is_director: is_directing(before, tx, was.tournament_id),
      has_sealed_move: was.dates.size % 2 == 0 and before.moves.has((id, was.dates.size - 1)),
    })
  })
}

// Whether `rule` allows all that this change does to leave. It's given the player's id too.
fn leave_edits(
  before: State,
  after: State,
  tx: saved_state.Tx,
  rule: fn(Str, LeaveEdit) -> Bool,
) -> Bool {
  after.leave.all_changes(before.leave, ((id, player_id), was, now) => {
    rule(player_id, LeaveEdit {
      was: was else Leave {},
      now: now else Leave {},
      tournament: before.tournaments.get(id),
      claim_days: before.claim_days(id, player_id),
      is_by_player: player_id == tx.user_id,
      is_by_director: is_directing(before, tx, id),
    })
  })
}
