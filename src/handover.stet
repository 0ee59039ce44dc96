// Giving a tournament to another director. One can last for years, and outlast whoever opened it.
import calls
import server/backend { Staff, Tx, User }
import server/members { Member }
import ./access
import ./account { Contact }
import ./roles { Role }
import ./saved_tournament { Tournament }
import ./state { State, database }

// The directors who could take this tournament over.
export query candidates(staff: Staff, id: Text) -> List<Contact> {
  db = database.state()
  saved = access.tournament_to_hand_over(db, User.of_staff(staff), id)
  able = database.members().list().items.filter(member => {
    is_able_to_direct(member)
      and member.id != saved.director_id
      and not saved.entrants.has(member.id)
  })

  able.map(member => account.contact(db, member))
}

export mutation give(user: User, edit db: State, edit tx: Tx, id: Text, director_id: Text) {
  saved = access.tournament_to_hand_over(db, user, id)
  is_able = tx.members.get(director_id) is some(member) and is_able_to_direct(member)
  if not is_able { fail calls.invalid("That person isn't a director.") }
  if saved.entrants.has(director_id) {
    fail calls.invalid("That director is playing in this tournament.")
  }

  db.tournaments.put(id, Tournament { ..saved, director_id })
}

fn is_able_to_direct(member: Member) -> Bool {
  member.role >= Role.director.rank() and not member.disabled and not member.invited
}
