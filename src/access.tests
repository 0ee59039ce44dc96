import calls { Edit, Seen }
import time
import server/access_test { Customer }
import server/scenarios { TestClient, anonymous }
import server/two_worlds
import ./account { signed_in }
import ./case { Question }
import ./cases
import ./clock { day }
import ./club { started_club, wait_days }
import ./dates
import ./entries { own_id, player }
import ./games
import ./main { play }
import ./pairings { start_on }
import ./people { invited }
import ./profile { Profile, set_profile }
import ./questions
import ./results
import ./time_claims
import ./tournament { Terms }
import ./tournaments { spring_open }

with scenarios

// This finds each export by itself, and fails if a user can change a game that isn't theirs, see a
// profile that isn't, or use what's only for directors.
test "each route keeps users apart" {
  set_time_limit(5m)
  access_test.run(play, set_up_users, [
    :shared("/_calls/account/join"),
    :shared("/_calls/reset/*"),
    :shared("/_calls/profile/zones"),
    :shared("/_calls/tournaments/list"),
    :shared("/_calls/tournaments/one"),
    :shared("/_calls/entries/*"),
    :shared("/_calls/games/*"),
    :shared("/_calls/standings/*"),
    // The test takes a date for an id, but anyone may use any day of the calendar.
    :shared_input("POST /_calls/dates/correct", "was"),
  ])
}

// The tests below each play a scene twice, changing only a secret, and fail if any route then sends
// an outsider something different. They cover the routes that are `:shared` above.

test "only a director can tell what a player's email address is" {
  set_time_limit(5m)
  two_worlds.run(play, worlds => {
    (admin, (bo, _)) = (signed_in("admin"), invited("bo"))
    _ = worlds.secretly_either(
      owner: admin,
      outsiders: [bo, anonymous()],
      () => admin.post_call(Server.people.invite("Ann", "ann@example.com", :player)),
      () => admin.post_call(Server.people.invite("Ann", "amy@example.com", :player)),
    )
  })
}

test "only an opponent can tell what a player's postal address is" {
  set_time_limit(5m)
  two_worlds.run(play, worlds => {
    club = started_club()
    club.ann.send(Server.results.resign(club.game_id))
    saved = club.ann.send(Server.profile.mine())
    _ = worlds.secretly_either(
      owner: club.ann,
      outsiders: [club.bo, club.dora, player("Di"), anonymous()],
      () => club.ann.post_call(Server.profile.update(Edit.of(saved, Profile {
        ..saved,
        address: "4 Mill Lane",
      }))),
      () => club.ann.post_call(Server.profile.update(Edit.of(saved, Profile {
        ..saved,
        address: "9 Quay Road",
      }))),
    )
  })
}

test "only the players and their director can tell what was written in a case" {
  set_time_limit(5m)
  two_worlds.run(play, worlds => {
    (club, (ed, _)) = (started_club(), invited("Ed", :director))
    club.log([0])
    seen = Seen.of(Question { slot: 1, logged: day(0) })
    _ = worlds.secretly_either(
      owner: club.bo,
      outsiders: [club.cy, ed, anonymous()],
      () => club.bo.post_call(Server.questions.raise(club.game_id, seen, "It's smudged.")),
      () => club.bo.post_call(Server.questions.raise(club.game_id, seen, "She cheats.")),
    )
  })
}

// Logging its arrival is meant to open a letter, and so is ending the game.
test "only its sender can tell what move is in the mail" {
  set_time_limit(5m)
  opening = [
    "POST /_calls/dates/log",
    "POST /_calls/results/resign",
    "POST /_calls/results/adjudicate",
  ]
  two_worlds.run(play, worlds => {
    club = started_club()
    _ = worlds.secretly_either(
      owner: club.ann,
      outsiders: [club.bo, club.cy, club.dora, anonymous()],
      () => club.ann.post_call(Server.dates.log(club.game_id, 1, day(0), "e4")),
      () => club.ann.post_call(Server.dates.log(club.game_id, 1, day(0), "Nf3")),
    )
  }, except: opening)
}

// What a director may use is listed after `except`, so that a route that's added later is refused.
const only_for_admins = """
  /_calls/handover/* /_calls/people/* except /_calls/people/list /_calls/people/invite
  /_calls/people/withdraw
  """

const only_for_directors: List<Text> = [
  "/_calls/people/*",
  "/_calls/tournaments/open",
  "/_calls/tournaments/cancel",
  "/_calls/pairings/*",
  "/_calls/handover/*",
  "/_calls/questions/rule",
  "/_calls/time_claims/rule",
  "/_calls/results/adjudicate",
]

// This is called for each of two customers, on one server. A customer is a pair of opponents.
fn set_up_users(name: Str) -> Customer {
  (white, black, signed_out, admin) =
    (player(name), player("rival-{name}"), player("old-{name}"), signed_in("admin"))
  expect signed_out.post("/_calls/sign_out", "").status() == 204
  ((director, _), (leaver, leaver_id)) =
    (invited("clerk-{name}", :director), invited("left-{name}", :director))
  set_profile(white, "2 {name} Road", zone: "Europe/Oslo")
  play_a_little(director, white, black)
  Customer {
    people: [white, black],
    staff: [copy admin, copy director],
    staff_only: only_for_directors,
    refused: [(signed_out, "/_calls/account/me"), (director, only_for_admins)],
    leavers: [(leaver, admin.new_call(Server.people.set_disabled(leaver_id, true)))],
  }
}

// Passes through the states that the first test wouldn't reach by chance. It leaves one game with
// a question, a claim and a draw offer open, and the other with a letter in the mail.
fn play_a_little(director: TestClient, white: TestClient, black: TestClient) {
  id = director.send(Server.tournaments.open(Terms {
    ..spring_open,
    allowance: 1,
    format: :double,
  }))

  for entrant in [copy white, copy black] { entrant.send(Server.entries.enter(id)) }
  start = time.date(Clock.now())
  start_on(director, id, start)
  wait_days(2)

  [first, second] = white.send(Server.games.of_tournament(id)).map(game => game.id) else never
  today = time.date(Clock.now())
  black.send(Server.dates.log(second, 1, start, "e4"))
  _ = black.send(Server.dates.correct(second, 1, Edit.of(start, today)))
  white.send(Server.dates.log(first, 1, today, "d4"))
  black.send(Server.time_claims.raise(first, none))
  black.send(Server.questions.raise(first, Seen.of(Question { slot: 1, logged: today }), "Hm."))
  white.send(Server.cases.answer(first, 1, "It's right."))
  white.send(Server.questions.raise(second, Seen.of(Question { slot: 1, logged: today }), "Oh?"))
  white.send(Server.cases.withdraw(second, 0))
  white.send(Server.results.offer_draw(first))
}
