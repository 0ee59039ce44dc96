// Opening tournaments, and listing them.
import server/backend { Staff, Tx, User }
import ./account
import ./state { State }
import ./tournament { Terms, Tournament }

pub data Listing { key id: Text, terms: Terms, director: Text }

// Gives the newest first.
export query list(_: User, db: State) -> List<Listing> {
  db.tournaments.all().reversed().map(row => listing(db, row.key(), row.value()))
}

fn listing(db: State, id: Str, saved: Tournament) -> Listing {
  Listing { id, terms: saved.terms, director: account.name_of(db, saved.director_id) }
}

// Whoever opens a tournament directs it.
export mutation open(director: Staff, edit db: State, edit tx: Tx, terms: Terms) -> Text {
  id = tx.new_id()
  db.tournaments.insert(id, Tournament { terms, director_id: director.id })
  id
}
