// What the server saves. Rows are held in memory, and each change is synced to a log on disk before
// the reply is sent. The rules that every change passes are in the *_rules.stet files, by subject.
import time { Date }
import tzdata
import server/members
import server/private_rows { Private }
import server/saved_state
import server/store
import ../share/sides { side_at }
import ./game_rules
import ./leave_rules
import ./mail_rules
import ./profile_rules
import ./roles { Role }
import ./saved_case { Remark }
import ./saved_game { Game }
import ./saved_leave { Leave }
import ./saved_tournament { Tournament }
import ./tournament_rules

part state_lookups

// A form shows the message that follows each `where`.
pub type UserName = Text
  where not it.is_blank() and it.char_count() <= 100, "Enter a name of up to 100 characters."

pub type Address = Text
  where not it.is_blank() and it.char_count() <= 300, "Enter an address of up to 300 characters."

pub type MoveText = Text
  where not it.is_blank() and it.char_count() <= 12, "Write just the move, as in Nf3."

pub type State {
  // By user id. Show these to others, and not email addresses.
  pub names: store.Table<Text, UserName> = store.Table(),
  pub addresses: store.Table<Text, Private<Address>> = store.Table(),  // by user id
  pub zones: store.Table<Text, Text> = store.Table(),  // the name of each user's time zone
  pub tournaments: store.Table<Text, Tournament> = store.Table(),  // by id
  pub games: store.Table<Text, Game, store.InMemory, GameIndexes> = store.Table(),  // by id

  // By the game's id, and the slot of the letter's postmark.
  pub moves: store.Table<(Text, Int), Private<MoveText>> = store.Table(),

  // By the tournament's id and the player's.
  pub leave: store.Table<(Text, Text), Leave> = store.Table(),

  // Why special leave was granted, by the same two ids and its first day. The player owns the row.
  pub leave_reasons: store.Table<(Text, Text, Date), Private<Remark>> = store.Table(),

  // By user id, for those who have chosen whether they're emailed about postmarks.
  pub alert_choices: store.Table<Text, Bool> = store.Table(),

  // The emails about postmarks that are still to be sent, by the same key as `moves`.
  pub alerts: store.Table<(Text, Int), Alert> = store.Table(),
}

// `may_have_gone` is set as it's handed to the mail relay, and it's not sent again while that's so.
pub data Alert { to_id: Text, may_have_gone: Bool = false }

pub data GameIndexes {
  tournament: store.Index<Text>,
  in_play: store.Index<Text>,   // by tournament
  has_case: store.Index<Text>,  // by tournament
  player: store.Index<Text>,
  playing: store.Index<(Text, Text)>,  // by tournament and player, while it's in play
}

pub GameIndexes is store.Indexes<Text, Game> {
  fn add_keys(edit self, _id: Text, game: Game) {
    @tournament.add(game.tournament_id)
    @player.add(game.white_id)
    @player.add(game.black_id)
    if game.outcome is not none { return }
    @in_play.add(game.tournament_id)
    @playing.add((game.tournament_id, game.white_id))
    @playing.add((game.tournament_id, game.black_id))
    if game.has_dispute() or game.has_claim() { @has_case.add(game.tournament_id) }
  }
}

pub State is store.Tables

pub const database = saved_state.Database<State>.new()

// Users sign in with an email address that they've shown is theirs. Their session is in a cookie.
pub const store_options: saved_state.Options = saved_state.Options {
  members: members.Options {
    token_transport: :cookie,
    names: :confirmed_emails,
    // Weeks can pass between letters, so the usual 30 days would mean a sign-in for most of them.
    lifetime: 24h * 180,
    idle_timeout: 24h * 90,
    // So that an admin who leaves can be removed by another. Any admin can then demote or disable
    // the rest.
    top_role: Role.admin.rank(),
  },
}

pub State is saved_state.Stored {
  keeps_members = true
  keeps_jobs = true
  staff_role = Role.director.rank()  // The lowest rank for an export that takes `Staff`.

  // This runs after every change, and if a rule is broken, nothing is saved. A rule that calls
  // `keeps_rule` is also proved, so no mutation can break it. One that calls `guard_rule` is only
  // checked as it runs.
  //
  // Each proved rule is written out, with a name for its answer and a `proved require` of that on
  // the next line. Each such line is a proof of its own, so the prover's tasks stay small, and one
  // that fails points to its rule. A helper or a loop would make one line of them all.
  fn rules(before: State, after: State, edit tx: saved_state.Tx) {
    // A new table won't compile until it's listed here, so that its rules aren't forgotten.
    State {
      names: _,
      addresses,
      zones: _,
      tournaments: _,
      games: _,
      moves,
      leave: _,
      leave_reasons: _,
      alert_choices: _,
      alerts: _,
    } = after

    profile_rules.enforce(before, after, edit tx)

    // A row's owner decides who may read it, so one with the wrong owner would be shown to them.
    // Keep a proved rule here, since a function only passes on its helpers' proofs if it has one.
    writer_owns_row = tx.keeps_rule(
      "a private row belongs to whoever wrote it",
      addresses.all_changes(before.addresses, (_, _, now) => is_own(now, tx))
        and moves.all_changes(before.moves, (_, _, now) => is_own(now, tx)),
    )
    proved require writer_owns_row

    tournament_rules.enforce(before, after, edit tx)
    game_rules.enforce(before, after, edit tx)
    mail_rules.enforce(before, after, edit tx)
    leave_rules.enforce(before, after, edit tx)
  }
}

fn is_own<T>(written: Private<T>?, tx: saved_state.Tx) -> Bool {
  written is not some(row) or row.owner == tx.user_id
}
