// Games as the page shows them.
import time { Date }
import server/backend { Now, User }
import ../share/reading { Reading }
import ../share/sides { Side }
import ./access
import ./account { Player }
import ./cases { CaseFile }
import ./ledger { Turn }
import ./roles { Role }
import ./saved_game { Game, Outcome, Overstep }
import ./state { State }

pub data Seat { player: Player, clock: Reading, on_leave_until: Date? }

// Where a game stands. It has been waiting since `since` for the date in `next_slot`.
pub data Summary {
  key id: Text,
  tournament_id: Text,
  tournament: Text,
  white: Seat,
  black: Seat,
  next_slot: Size,
  since: Date,
  today: Date,
  deadline: Date?,  // while a player is thinking
  is_disputed: Bool,
  is_claimed: Bool,
  outcome: Outcome?,
  my_side: Side?,
  draw_offer: Side?,  // Only the players are told of one.
  may_claim: Bool,
  warnings: List<Overstep>,  // of what the viewer's next postmark would give up
}

pub fn summary(db: State, user: User, now: Moment, id: Str, game: Game) -> Summary {
  claim if user.id != game.white_id and user.id != game.black_id { result.draw_offer is none }

  (today, my_side) = (db.today_in(game, now), game.side_of(user.id))
  Summary {
    id,
    tournament_id: game.tournament_id,
    tournament: db.tournament_of(game).terms.name,
    white: seat(db, now, game, :white, today),
    black: seat(db, now, game, :black, today),
    next_slot: game.dates.size,
    since: game.dates[game.dates.size - 1],
    today,
    deadline: game.deadline(),
    is_disputed: game.outcome is none and game.has_dispute(),
    is_claimed: game.outcome is none and game.has_claim(),
    outcome: game.outcome,
    my_side,
    draw_offer: if my_side is not none and game.outcome is none { game.draw_offer } else { none },
    may_claim: my_side is some(side) and game.claim_refusal(side, today) is none,
    warnings: if my_side is some(side) { game.to_warn_of(side, today) } else { [] },
  }
}

// `today` is by the game's calendar, and leave goes by its player's.
fn seat(db: State, now: Moment, game: Game, side: Side, today: Date) -> Seat {
  (player_id, leave) = (game.player_id(side), game.leave_of(side))
  has_leave = game.outcome is none and not leave.periods.is_empty()
  Seat {
    player: account.player(db, player_id),
    clock: game.reading(side, today),
    on_leave_until: if has_leave { leave.until(db.today_for(player_id, now)) } else { none },
  }
}

export query of_tournament(user: User, db: State, now: Now, id: Text) -> List<Summary> {
  rows = db.games.all_with_key(it => it.tournament, id)
  rows.map(row => summary(db, user, now, row.key(), row.value()))
}

pub data Detail {
  summary: Summary,
  director: Text,
  is_directing: Bool,
  allowance: Int,
  opponents_address: Text?,
  turns: List<Turn>,
  cases: List<CaseFile>,
  clock_to_claim: Reading?,  // what the viewer's claim on time would quote
  claim_refusal: Text?,
}

export query one(user: User, db: State, now: Now, id: Text) -> Detail {
  // What was written in a case is sent to the players and their director, and to nobody else.
  claim if succeeds and db.games.row(id) is some(saved) {
    every shown in result.cases { (shown.words is not none) == is_party(db, user, saved) }
  }

  game = access.game(db, id)
  shown = summary(db, user, now, id, game)
  Detail {
    summary: shown,
    director: account.name_of(db, db.tournament_of(game).director_id),
    is_directing: access.directs(user, db.tournament_of(game)),
    allowance: game.allowance,
    opponents_address: access.opponents_address(db, user, id),
    turns: ledger.turns(db, user, id, game, shown.today),
    cases: cases.files(db, user, now, id, game),
    clock_to_claim: shown.my_side.map(side => game.reading_to_claim(side.other(), shown.today)),
    claim_refusal: if shown.my_side is some(side) {
      game.claim_refusal(side, shown.today)
    } else {
      none
    },
  }
}

spec fn is_party(db: State, user: User, game: Game) -> Bool {
  user.id == game.white_id
    or user.id == game.black_id
    or (db.tournaments.row(game.tournament_id)?.director_id == user.id
      and user.role >= Role.director.rank())
}
