// What the server saves, and the rules that it follows. Rows are held in memory, and each change is
// synced to a log on disk before the reply is sent.
import time { Date }
import tzdata
import server/members
import server/private_rows { Private }
import server/saved_state
import server/store
import ../share/sides { side_at }
import ./game { Game }
import ./game_rules
import ./roles { Role }
import ./tournament { Tournament }
import ./tournament_rules

// A form shows the message that follows each `where`.
pub type UserName = Text
  where not it.is_blank() and it.char_count() <= 100, "Enter a name of up to 100 characters."

pub type Address = Text
  where not it.is_blank() and it.char_count() <= 300, "Enter an address of up to 300 characters."

pub type MoveText = Text
  where not it.is_blank() and it.char_count() <= 12, "Write just the move, as in Nf3."

pub type State {
  // By user id. Show these to others, and not email addresses.
  pub names: store.Table<Text, UserName> = store.Table(),
  pub addresses: store.Table<Text, Private<Address>> = store.Table(),  // by user id
  pub zones: store.Table<Text, Text> = store.Table(),  // the name of each user's time zone
  pub tournaments: store.Table<Text, Tournament> = store.Table(),  // by id
  pub games: store.Table<Text, Game, store.InMemory, GameIndexes> = store.Table(),  // by id

  // By the game's id, and the slot of the letter's postmark.
  pub moves: store.Table<(Text, Int), Private<MoveText>> = store.Table(),
}

pub data GameIndexes {
  tournament: store.Index<Text>,
  in_play: store.Index<Text>,   // by tournament
  has_case: store.Index<Text>,  // by tournament
  player: store.Index<Text>,
}

pub GameIndexes is store.Indexes<Text, Game> {
  fn add_keys(edit self, _id: Text, game: Game) {
    @tournament.add(game.tournament_id)
    if game.outcome is none { @in_play.add(game.tournament_id) }
    if game.outcome is none and (game.has_dispute() or game.has_claim()) {
      @has_case.add(game.tournament_id)
    }

    @player.add(game.white_id)
    @player.add(game.black_id)
  }
}

pub State is store.Tables

// The date where this user lives, or in UTC if they haven't said where that is.
pub fn State.today_for(self, user_id: Str, now: Moment) -> Date {
  name = @zones.get(user_id) else return time.date(now)
  tzdata.load(name)?.to_local(now).date else time.date(now)
}

// A game goes by the calendar of the player who has its next date to log, since only their clock
// can be running. Its calendar stops on the day that it ends.
pub fn State.today_in(self, game: Game, now: Moment) -> Date {
  if game.outcome is some(outcome) { return outcome.ended_on }
  @today_for(game.player_id(side_at(game.dates.size)), now)
}

pub fn State.tournament_of(self, game: Game) -> Tournament {
  @tournaments.get(game.tournament_id) else panic("a tournament that has started is never removed")
}

pub const database = saved_state.Database<State>.new()

// Users sign in with an email address that they've shown is theirs. Their session is in a cookie.
pub const store_options: saved_state.Options = saved_state.Options {
  members: members.Options {
    token_transport: :cookie,
    names: :confirmed_emails,
    // Weeks can pass between letters, so the usual 30 days would mean a sign-in for most of them.
    lifetime: 24h * 180,
    idle_timeout: 24h * 90,
    // So that an admin who leaves can be removed by another. Any admin can then demote or disable
    // the rest.
    top_role: Role.admin.rank(),
  },
}

pub State is saved_state.Stored {
  keeps_members = true
  keeps_jobs = true
  staff_role = Role.director.rank()  // The lowest rank for an export that takes `Staff`.

  // This runs after every change. If a rule is broken, nothing is saved.
  fn rules(before: State, after: State, edit tx: saved_state.Tx) {
    State { names, addresses, zones, tournaments, games, moves } = after
    is_director = tx.role >= Role.director.rank()

    only_own_name = names.all_changes(before.names, (member_id, _, _) => member_id == tx.user_id)
    tx.guard_rule("only a director can set someone else's name", only_own_name or is_director)

    only_own_profile = addresses.all_changes(before.addresses, (id, _, _) => id == tx.user_id)
      and zones.all_changes(before.zones, (id, _, _) => id == tx.user_id)
    kept_profiles = tx.keeps_rule("only its owner sets an address or a time zone", only_own_profile)
    proved require kept_profiles

    opened_by_director =
      tournaments.all_changes(before.tournaments, (_, was, _) => { was is not none or is_director })
    tx.guard_rule("only a director opens a tournament", opened_by_director)

    only_own_entry = tournaments.all_changes(before.tournaments, (_, was, now) => {
      tournament_rules.only_enters_self(was, now, tx.user_id)
        and tournament_rules.only_withdraws_self(was, now, tx.user_id)
    })

    kept_entries = tx.keeps_rule("a player enters and withdraws only themselves", only_own_entry)
    proved require kept_entries

    is_fixed = tournaments.all_changes(before.tournaments, (_, was, now) => {
      tournament_rules.keeps_terms_and_field(was, now)
    })

    kept_field =
      tx.keeps_rule("a tournament's terms are fixed, and so is its field once it starts", is_fixed)
    proved require kept_field

    same_director = tournaments.all_changes(before.tournaments, (_, was, now) => {
      tournament_rules.keeps_director(was, now, tx.user_id, is_admin: tx.role >= Role.admin.rank())
    })

    kept_director =
      tx.keeps_rule("only an admin who isn't playing changes a director", same_director)
    proved require kept_director

    is_paired = games.all_changes(before.games, (_, was, now) => {
      game = now else return true
      was is not none
        or tournament_rules.may_pair(before.tournaments.get(game.tournament_id), game, tx.user_id)
    })

    tx.guard_rule("only its director pairs a tournament's entrants, as it starts", is_paired)

    same_pairing = games.all_changes(before.games, (_, was, now) => {
      was is not some(earlier) or (now is some(game) and game_rules.keeps_pairing(earlier, game))
    })

    kept_pairing =
      tx.keeps_rule("a game keeps its players, its start and its allowance", same_pairing)
    proved require kept_pairing

    own_dates = all_edits(
      before,
      after,
      (was, now) => game_rules.only_own_dates(
        was,
        now,
        tx.user_id,
        is_directing: before.is_directing(tx, was),
      ),
    )
    kept_own_dates = tx.keeps_rule("players enter only their own dates", own_dates)
    proved require kept_own_dates

    past_dates = all_edits(before, after, (was, now) => {
      white_today = before.today_for(was.white_id, tx.now)
      game_rules.has_no_future_dates(was, now, white_today, before.today_for(was.black_id, tx.now))
    })

    kept_past_dates = tx.keeps_rule("nobody logs a day that hasn't come", past_dates)
    proved require kept_past_dates

    on_record = all_edits(before, after, (was, now) => game_rules.records_each_change(was, now))
    kept_record = tx.keeps_rule("no date is erased, and every change is on record", on_record)
    proved require kept_record

    fair_cases = all_edits(before, after, (was, now) => {
      game_rules.only_own_part_in_cases(
        was,
        now,
        tx.user_id,
        is_directing: before.is_directing(tx, was),
      )
    })

    kept_cases = tx.keeps_rule(
      "a player raises a case, their opponent answers, and the director rules",
      fair_cases,
    )
    proved require kept_cases

    fair_claims = all_edits(before, after, (was, now) => {
      game_rules.has_only_fair_claims(was, now, before.today_in(was, tx.now))
    })

    kept_claims =
      tx.keeps_rule("a claim on time needs an overstep, and no date in dispute", fair_claims)
    proved require kept_claims

    own_offer =
      all_edits(before, after, (was, now) => game_rules.only_own_offer(was, now, tx.user_id))
    kept_offers = tx.keeps_rule("nobody offers a draw for someone else", own_offer)
    proved require kept_offers

    fair_ending = all_edits(before, after, (was, now) => {
      today = before.today_in(was, tx.now)
      game_rules.ends_fairly(
        was,
        now,
        tx.user_id,
        today,
        is_directing: before.is_directing(tx, was),
      )
    })

    kept_ending = tx.keeps_rule("a game only ends in a way that the rules allow", fair_ending)
    proved require kept_ending

    is_final = games.all_old_rows(before.games, game => game.outcome is none)
    kept_results = tx.keeps_rule("a finished game never changes", is_final)
    proved require kept_results

    own_moves = moves.all_changes(before.moves, ((game_id, slot), _, _) => {
      games.get(game_id) is some(game) and game_rules.may_note_move(game, slot, tx.user_id)
    })

    kept_moves = tx.keeps_rule("only a letter's sender notes its move", own_moves)
    proved require kept_moves
  }
}

// Whether `rule` allows each edit to a game, given the game as it was and as it is now.
fn all_edits(before: State, after: State, rule: fn(Game, Game) -> Bool) -> Bool {
  after.games.all_changes(before.games, (_, was, now) => match (was, now) {
    (some(earlier), some(game)) => rule(earlier, game)
    else => true
  })
}

// Whether this change is being made by the game's director.
fn State.is_directing(self, tx: saved_state.Tx, game: Game) -> Bool {
  tx.role >= Role.director.rank()
    and @tournaments.get(game.tournament_id)?.director_id == tx.user_id
}
