// What's waiting for one user, across all tournaments.
import server/backend { Now, User }
import ./access
import ./games { Summary, summary }
import ./state { State }

export query my_games(user: User, db: State, now: Now) -> List<Summary> {
  rows = db.games.all_with_key(it => it.player, user.id)
  rows.map(row => summary(db, user, now, row.key(), row.value()))
}

// The games in which this director has a case to rule on.
export query docket(user: User, db: State, now: Now) -> List<Summary> {
  var found = List<Summary>()
  for row in db.games.all_by(it => it.has_case) {
    game = row.value()
    if access.directs(user, db.tournament_of(game)) {
      found.push(summary(db, user, now, row.key(), game))
    }
  }

  found
}
