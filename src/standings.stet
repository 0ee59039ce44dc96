// The tournament table.
import fields
import server/backend { User }
import ./access
import ./account { Player }
import ./saved_game { Game }
import ./state { State }

// Scores are counted in quarters of a point, so a win is 4 and a draw is 2. The tiebreak is
// Sonneborn-Berger: the scores of the opponents that a player beat, and half of those they drew
// with.
data Score { points: Int, tiebreak: Int }

Score is Ordered

// Players whose points and tiebreak are both equal share a rank.
pub data Standing {
  rank: Int,
  player_id: Text,
  name: Text,
  quarter_points: Int,
  quarter_tiebreak: Int,
}

pub Standing is fields.Fields

export query of_tournament(_: User, db: State, id: Text) -> List<Standing> {
  entrants = access.tournament(db, id).entrants
  games = db.games.all_with_key(it => it.tournament, id).values()
  rank_players(entrants.map(entrant => account.player(db, entrant)), games)
}

fn rank_players(players: [Player], games: [Game]) -> List<Standing> {
  claim result.size == players.size
  claim every player in players { result.any(it => it.player_id == player.id) }
  claim every row in result {
    row.quarter_points == games.sum(game => worth(game, row.player_id))
  }

  // Nobody is listed below, or ranked level with, someone who has fewer points.
  claim every i in 1..result.size { result[i - 1].rank <= result[i].rank }
  claim every one in result {
    every other in result {
      if one.quarter_points > other.quarter_points { one.rank < other.rank }
    }
  }

  scores = players.map(player => score(player.id, games))
  var standings = List.filled_by(players.size, i => Standing {
    rank: 1 + scores.count(other => other > scores[i]),
    player_id: players[i].id,
    name: players[i].name,
    quarter_points: scores[i].points,
    quarter_tiebreak: scores[i].tiebreak,
  })

  standings.sort_by(standing => standing.rank)
  standings
}

fn score(player_id: Str, games: [Game]) -> Score {
  tiebreak = games.sum(game => {
    side = game.side_of(player_id) else return 0
    earned(player_id, game) * points(game.player_id(side.other()), games) / 4
  })

  Score { points: points(player_id, games), tiebreak }
}

fn points(player_id: Str, games: [Game]) -> Int { games.sum(game => earned(player_id, game)) }

fn earned(player_id: Str, game: Game) -> Int {
  side = game.side_of(player_id) else return 0
  outcome = game.outcome else return 0
  winner = outcome.winner else return 2
  if winner == side { 4 } else { 0 }
}

// What a game is worth to one person, in quarters of a point.
spec fn worth(game: Game, player_id: Str) -> Int {
  outcome = game.outcome else return 0
  match outcome.winner {
    some(:white) => if player_id == game.white_id { 4 } else { 0 }
    some(:black) => if player_id == game.black_id { 4 } else { 0 }
    none => if player_id == game.white_id or player_id == game.black_id { 2 } else { 0 }
  }
}
