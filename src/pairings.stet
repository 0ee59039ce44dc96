// Starting a tournament, which pairs everyone with everyone else.
import calls { Seen }
import time { Date, days_between }
import server/backend { Tx, User }
import ./access
import ./dates
import ./game { Game }
import ./news
import ./state { State }
import ./tournament { Format }
import ./tournaments { Listing }

// Returns each game's White and Black. Whoever entered first has White if an even number of people
// entered between them, which gives everyone as many of each color as can be.
pub fn pair(entrants: [Text], format: Format) -> List<(Text, Text)> {
  claim every (white, black) in result {
    white != black and entrants.has(white) and entrants.has(black)
  }

  var pairs = List<(Text, Text)>()
  for i, white in entrants {
    for j, black in entrants {
      has_white = (i < j) == ((i + j) % 2 == 1)
      if white != black and (has_white or format is :double) { pairs.push((white, black)) }
    }
  }

  pairs
}

// `seen` keeps the director from starting with a field that has changed under them.
export mutation start(
  user: User,
  edit db: State,
  edit tx: Tx,
  seen: Seen<Listing>,
  first_day: Date,
) {
  id = seen.value.id
  var saved = access.tournament_to_direct(db, user, id)
  saved.check_not_started()
  seen.check_unchanged(tournaments.one(user, db, id))
  if saved.entrants.size < 2 {
    fail calls.invalid("A tournament needs at least two players.")
  }

  check_first_day(first_day, db.today_for(user.id, tx.now))

  for (white_id, black_id) in pair(saved.entrants, saved.terms.format) {
    // The games that were already there are left alone.
    invariant every key: Text {
      if old db.games.row(key) is some(game) { db.games.row(key) == game }
    }

    allowance = saved.terms.allowance
    db.games.insert(tx.new_id(), Game {
      tournament_id: id,
      white_id,
      black_id,
      allowance,
      dates: [first_day],
    })
  }

  news.tell_of_start(edit tx, id, saved, dates.spelled(first_day))
  saved.start = first_day
  db.tournaments.put(id, saved)
}

// A start can't be changed, so a slip in the year would otherwise hold up every game for good.
fn check_first_day(first_day: Date, today: Date) {
  notice = days_between(today, first_day)
  if notice < 0 {
    fail calls.invalid(
      "That day has passed, and White would be charged for the days since.",
      field: "first_day",
    )
  }

  if notice > 90 {
    fail calls.invalid("Choose a day within the next 90.", field: "first_day")
  }
}
