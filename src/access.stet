// Who may see and do what. Queries and mutations get their rows from these functions, and don't
// test the user themselves.
import calls { Seen }
import time { Date }
import server/backend { User }
import server/private_rows
import ../share/sides { Side, side_at }
import ./roles { Role }
import ./saved_case { Case, Remark, Words }
import ./saved_game { Game }
import ./saved_leave { Period }
import ./saved_tournament { Tournament }
import ./state { Address, MoveText, State }

pub fn is_director(user: User) -> Bool { user.role >= Role.director.rank() }
pub fn is_admin(user: User) -> Bool { user.role >= Role.admin.rank() }

// ## Tournaments

// Someone who is no longer a director loses their tournaments too.
pub fn directs(user: User, saved: Tournament) -> Bool {
  saved.director_id == user.id and is_director(user)
}

// Everyone who is signed in may see every tournament.
pub fn tournament(db: State, id: Str) -> Tournament {
  db.tournaments.get(id)
    else fail calls.not_found("There's no such tournament. It may have been canceled.")
}

pub fn tournament_to_direct(db: State, user: User, id: Str) -> Tournament {
  saved = tournament(db, id)
  if not directs(user, saved) {
    fail calls.forbidden("Only this tournament's director can do that.")
  }

  saved
}

pub fn tournament_to_enter(db: State, user: User, id: Str) -> Tournament {
  saved = tournament(db, id)
  if saved.director_id == user.id {
    fail calls.forbidden("You can't play in a tournament that you direct.")
  }

  saved
}

pub fn tournament_to_withdraw_from(db: State, user: User, id: Str, player_id: Str) -> Tournament {
  if player_id == user.id { tournament(db, id) } else { tournament_to_direct(db, user, id) }
}

pub fn may_hand_over(user: User, saved: Tournament) -> Bool {
  is_admin(user) and not saved.entrants.has(user.id)
}

pub fn tournament_to_hand_over(db: State, user: User, id: Str) -> Tournament {
  saved = tournament(db, id)
  if not may_hand_over(user, saved) {
    fail calls.forbidden("Only an admin who isn't playing in a tournament can change its director.")
  }

  saved
}

// ## Leave

pub fn tournament_to_book_in(db: State, user: User, id: Str) -> Tournament {
  saved = tournament(db, id)
  if not db.is_playing_in(id, user.id) {
    fail calls.forbidden("Only a player with a game in play here can book leave.")
  }

  saved
}

// Whether this user may cancel or end a period of this player's leave.
pub fn may_change_leave(user: User, saved: Tournament, player_id: Str, period: Period) -> Bool {
  user.id == player_id or (period.is_special and directs(user, saved))
}

// Returns the place in a player's leave of the period that the user saw, if it's still just so.
pub fn period_to_change(
  db: State,
  user: User,
  id: Str,
  player_id: Str,
  seen: Seen<Period>,
) -> Size {
  periods = db.leave_of(id, player_id).periods
  place = periods.find_where(it => it.first_day == seen.value.first_day)
    else fail calls.not_found("There's no such leave. It may have been canceled.")
  if not may_change_leave(user, tournament(db, id), player_id, periods[place]) {
    fail calls.forbidden("That leave isn't yours to change.")
  }

  seen.check_unchanged(periods[place])
  place
}

// ## Games

// Everyone who is signed in may see every game's dates.
pub fn game(db: State, id: Str) -> Game {
  db.games.get(id) else fail calls.not_found("There's no such game.")
}

// Returns the game, and the user's side in it.
pub fn game_to_play(db: State, user: User, id: Str) -> (Game, Side) {
  saved = game(db, id)
  side = saved.side_of(user.id) else fail calls.forbidden("Only this game's players can do that.")
  check_in_play(saved)
  (saved, side)
}

pub fn game_to_date(db: State, user: User, id: Str, slot: Size) -> Game {
  (saved, side) = game_to_play(db, user, id)
  if side_at(slot) != side { fail calls.forbidden("You can only enter your own dates.") }
  saved
}

pub fn game_to_direct(db: State, user: User, id: Str) -> Game {
  saved = game(db, id)
  _ = tournament_to_direct(db, user, saved.tournament_id)
  check_in_play(saved)
  saved
}

fn check_in_play(saved: Game) {
  if saved.outcome is not none { fail calls.invalid("This game is over.") }
}

// Everyone sees that there's a case, and how it ended. What was written may be personal, such as
// why someone was away, so that's only for the players and their director.
pub fn words(db: State, user: User, played: Game, raised: Case) -> Words? {
  is_party = played.side_of(user.id) is not none or directs(user, db.tournament_of(played))
  if is_party { raised.words } else { none }
}

// ## Private rows
// These are the only functions that can look inside one, as src/main.stet claims.

pub fn own_address(db: State, user: User) -> Address? {
  claim before private_rows.read_as(owner_id) { owner_id == user.id }

  stored = try db.addresses.get(user.id)
  copy try stored.read(private_rows.read_as(user.id))
}

pub fn opponents_address(db: State, user: User, game_id: Str) -> Address? {
  // Only a game's players can read an address through it, and only each other's, until it's over.
  claim before private_rows.read_as(owner_id) {
    db.games.row(game_id) is some(played)
      and played.outcome is none
      and ((played.white_id == user.id and played.black_id == owner_id)
        or (played.black_id == user.id and played.white_id == owner_id))
  }

  saved = try db.games.get(game_id)
  if saved.outcome is not none { return none }
  opponent_id = saved.player_id((try saved.side_of(user.id)).other())
  stored = try db.addresses.get(opponent_id)
  copy try stored.read(private_rows.read_as(opponent_id))
}

// The move that's noted on the letter whose postmark is in `slot`, unless it's sealed.
pub fn noted_move(db: State, user: User, game_id: Str, slot: Size) -> MoveText? {
  // Nobody but its sender reads a move before its arrival is logged, while the game is in play.
  claim before private_rows.read_as(sender_id) {
    sender_id == user.id
      or (db.games.row(game_id) is some(played)
        and (played.dates.size >= slot + 2 or played.outcome is not none))
  }

  stored = try db.moves.get((game_id, slot))
  is_in_mail = try db.games.read(game_id, saved => saved.is_in_mail(slot))
  if is_in_mail and stored.owner != user.id { return none }
  copy try stored.read(private_rows.read_as(stored.owner))
}

// The move that's noted on a letter that has arrived, which anyone may read.
pub fn opened_move(db: State, game_id: Str, slot: Size) -> MoveText? {
  claim before private_rows.read_as(_) {
    db.games.row(game_id) is some(played) and played.dates.size >= slot + 2
  }

  stored = try db.moves.get((game_id, slot))
  has_arrived = try db.games.read(game_id, saved => slot + 1 < saved.dates.size)
  if not has_arrived { return none }
  copy try stored.read(private_rows.read_as(stored.owner))
}

// Why a player was granted the special leave that begins on `first_day`.
pub fn leave_reason(db: State, user: User, id: Str, player_id: Str, first_day: Date) -> Remark? {
  // Nobody reads it but that player, and the director of that tournament.
  claim before private_rows.read_as(owner_id) {
    owner_id == user.id
      or (db.tournaments.row(id)?.director_id == user.id and user.role >= Role.director.rank())
  }

  if user.id != player_id and not directs(user, try db.tournaments.get(id)) { return none }
  stored = try db.leave_reasons.get((id, player_id, first_day))
  copy try stored.read(private_rows.read_as(player_id))
}
