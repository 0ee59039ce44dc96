// Opening tournaments, and showing them.
import calls { Seen }
import time { Date }
import server/backend { Staff, Tx, User }
import ./access
import ./account { Contact, Player, name_of }
import ./roles { Role }
import ./saved_tournament { Terms, Tournament }
import ./state { State, database }

pub data Listing {
  key id: Text,
  terms: Terms,
  director: Text,
  entrants: List<Player>,
  start: Date?,
  games_in_play: Int,
  is_entered: Bool,
  is_directing: Bool,
  may_enter: Bool,
  may_hand_over: Bool,
}

// Gives the newest first.
export query list(user: User, db: State) -> List<Listing> {
  db.tournaments.all().reversed().map(row => listing(db, user, row.key(), row.value()))
}

export query one(user: User, db: State, id: Text) -> Listing {
  listing(db, user, id, access.tournament(db, id))
}

// The entrants, for their director. It's empty for anyone else.
export query contacts(user: User, id: Text) -> List<Contact> {
  // Nobody gets an email address here who can't see it under People.
  claim if succeeds { result.is_empty() or user.role >= Role.director.rank() }

  (db, accounts) = (database.state(), database.members())
  saved = access.tournament(db, id)
  if not access.directs(user, saved) { return [] }
  saved.entrants.map(entrant => {
    account.contact(db, accounts.get(entrant) else panic("only an invitee is ever removed"))
  })
}

fn listing(db: State, user: User, id: Str, saved: Tournament) -> Listing {
  is_entered = saved.entrants.has(user.id)
  has_room = saved.start is none and saved.entrants.size < saved.terms.places
  Listing {
    id,
    terms: saved.terms,
    director: name_of(db, saved.director_id),
    entrants: saved.entrants.map(entrant => account.player(db, entrant)),
    start: saved.start,
    games_in_play: db.games.count_by(it => it.in_play, id),
    is_entered,
    is_directing: access.directs(user, saved),
    may_enter: has_room and not is_entered and saved.director_id != user.id,
    may_hand_over: access.may_hand_over(user, saved),
  }
}

// Whoever opens a tournament directs it.
export mutation open(_: Staff, edit db: State, edit tx: Tx, terms: Terms) -> Text {
  id = tx.new_id()
  db.tournaments.insert(id, Tournament { terms, director_id: tx.user_id })
  id
}

export mutation cancel(user: User, edit db: State, seen: Seen<Listing>) {
  id = seen.value.id
  saved = access.tournament_to_direct(db, user, id)
  saved.check_not_started()
  seen.check_unchanged(listing(db, user, id, saved))
  db.tournaments.remove(id)
}
