// Starting a tournament, which pairs everyone with everyone else.
import calls { Seen }
import time { Date, days_between }
import server/backend { Tx, User }
import ./access
import ./account { name_of }
import ./news
import ./saved_game { Game }
import ./saved_tournament { Format }
import ./state { State }
import ./tournaments { Listing }
import ./wording { spelled }

// Returns each game's White and Black. Whoever entered first has White if an even number of people
// entered between them, which gives everyone as many of each color as can be.
pub fn pair(entrants: [Text], format: Format) -> List<(Text, Text)> {
  claim every (white, black) in result {
    white != black and entrants.has(white) and entrants.has(black)
  }

  claim every one in entrants {
    every other in entrants {
      one == other or result.has((one, other)) or (format is :single and result.has((other, one)))
    }
  }

  var pairs = List<(Text, Text)>()
  for i, white in entrants {
    invariant every row in 0..i { has_pairs(pairs, entrants, format, row, entrants.size) }

    for j, black in entrants {
      invariant every row in 0..i { has_pairs(pairs, entrants, format, row, entrants.size) }
      invariant has_pairs(pairs, entrants, format, i, j)

      if white != black and has_white(format, i, j) { pairs.push((white, black)) }
    }
  }

  pairs
}

fn has_white(format: Format, i: Size, j: Size) -> Bool {
  format is :double or (i < j) == ((i + j) % 2 == 1)
}

// Whether entrant `i` has all their games as White against the first `count` entrants.
spec fn has_pairs(
  pairs: [(Text, Text)],
  entrants: [Text],
  format: Format,
  i: Size,
  count: Int,
) -> Bool {
  every j in 0..count {
    if entrants[i] != entrants[j] and has_white(format, i, j) {
      pairs.has((entrants[i], entrants[j]))
    }
  }
}

// `seen` keeps the director from starting with a field that has changed under them.
export mutation start(
  user: User,
  edit db: State,
  edit tx: Tx,
  seen: Seen<Listing>,
  first_day: Date,
) {
  id = seen.value.id
  var saved = access.tournament_to_direct(db, user, id)
  saved.check_not_started()
  seen.check_unchanged(tournaments.one(user, db, id))
  if saved.entrants.size < 2 {
    fail calls.invalid("A tournament needs at least two players.")
  }

  check_first_day(first_day, db.today_for(user.id, tx.now))
  check_calendars(db, saved.entrants, first_day, tx.now)
  check_addresses(db, saved.entrants)

  pairs = pair(saved.entrants, saved.terms.format)
  for done, (white_id, black_id) in pairs {
    invariant every (white, black) in pairs[..done] { has_game(db, id, white, black) }

    // The games that were already there are left alone.
    invariant every key: Text {
      if old db.games.row(key) is some(game) { db.games.row(key) == game }
    }

    // The new ones are all between entrants, who have just been checked.
    invariant every key: Text {
      if old db.games.row(key) is none and db.games.row(key) is some(game) {
        saved.entrants.has(game.white_id)
          and saved.entrants.has(game.black_id)
          and game.dates == [first_day]
      }
    }

    allowance = saved.terms.allowance
    db.games.insert(tx.new_id(), Game {
      tournament_id: id,
      white_id,
      black_id,
      allowance,
      dates: [first_day],
    })
  }

  news.tell_of_start(edit tx, id, saved, spelled(first_day))
  saved.start = first_day
  db.tournaments.put(id, saved)
}

spec fn has_game(db: State, tournament_id: Str, white_id: Str, black_id: Str) -> Bool {
  any key: Text {
    db.games.row(key) is some(game)
      and game.tournament_id == tournament_id
      and game.white_id == white_id
      and game.black_id == black_id
  }
}

// A start can't be changed, so a slip in the year would otherwise hold up every game for good.
fn check_first_day(first_day: Date, today: Date) {
  notice = days_between(today, first_day)
  if notice < 0 {
    fail calls.invalid(
      "That day has passed, and White would be charged for the days since.",
      field: "first_day",
    )
  }

  if notice > 90 {
    fail calls.invalid("Choose a day within the next 90.", field: "first_day")
  }
}

// A player's clock goes by their own calendar, which can be up to two days ahead of the director's.
fn check_calendars(db: State, entrants: [Text], first_day: Date, now: Moment) {
  claim succeeds == every id in entrants { days_between(db.today_for(id, now), first_day) >= 0 }

  for id in entrants {
    today = db.today_for(id, now)
    if days_between(today, first_day) < 0 {
      fail calls.invalid(
        "It's already {spelled(today)} for {name_of(db, id)}, so choose that day or a later one.",
        field: "first_day",
      )
    }
  }
}

// Everyone had an address when they entered, but may have removed it since.
fn check_addresses(db: State, entrants: [Text]) {
  if entrants.first_where(id => not db.addresses.has(id)) is some(id) {
    fail calls.invalid(
      "{name_of(db, id)} has removed their postal address. Ask them for one, or turn their entry down."
    )
  }
}
