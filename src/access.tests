import calls { Edit, Seen }
import time
import server/access_test { Customer, Exception }
import server/scenarios { TestClient, anonymous, checkpoint }
import server/two_worlds
import ./cases
import ./dates
import ./entries
import ./games
import ./helpers/calendar { day, days_ahead, wait_days }
import ./helpers/club {
  Club, claim_win, opened, question, rule_on_claim, rule_on_date, start_on, started_club,
}
import ./helpers/rows { spring_open }
import ./helpers/users { invited, mailed_code, own_id, player, set_profile, signed_in }
import ./leaves
import ./main { play }
import ./moves
import ./pairings
import ./people
import ./profile { Profile }
import ./questions
import ./reset
import ./results
import ./saved_case { Question }
import ./saved_leave { Period }
import ./saved_tournament { Terms }
import ./time_claims
import ./tournaments

with scenarios

const shared_routes: List<Exception> = [
  :shared("/_calls/account/join"),
  :shared("/_calls/reset/*"),
  :shared("/_calls/profile/zones"),
  :shared("/_calls/tournaments/list"),
  :shared("/_calls/tournaments/one"),
  :shared("/_calls/entries/*"),
  :shared("/_calls/games/*"),
  :shared("/_calls/standings/*"),
  :shared("/_calls/leaves/of_tournament"),
  // Anyone may ask about any tournament, and only its director's answer has anything in it.
  :shared_input("POST /_calls/tournaments/contacts", "id"),
  // The test takes a date for an id, but anyone may use any day of the calendar.
  :shared_input("POST /_calls/dates/correct", "was"),
  :shared_input("POST /_calls/leaves/book", "first_day"),
  :shared_input("POST /_calls/leaves/book", "last_day"),
  :shared_input("POST /_calls/leaves/grant", "first_day"),
  :shared_input("POST /_calls/leaves/grant", "last_day"),
]

// This finds each export by itself, and fails if a user can change a game that isn't theirs, see a
// profile that isn't, or use what's only for directors.
test "each route keeps users apart" {
  set_time_limit(5m)
  access_test.run(play, set_up_users, shared_routes)
}

// Here each customer has a director, who mustn't reach into the other's tournaments. This tries the
// docket and the start, which the test above can't, and that one tries what's `:untested` here.
test "each route keeps directors apart" {
  set_time_limit(5m)
  access_test.run(
    play,
    set_up_director,
    shared_routes + [
      :shared("/_calls/people/*"),  // Directors all see the same list.
      :untested("/_calls/handover/*"),
      :untested("/_calls/desk/my_games"),
      :untested("/_calls/profile/update"),
    ],
  )
}

// The tests below each play a scene twice, changing only a secret, and fail if any route then sends
// an outsider something different. They cover the routes that are `:shared` above.

test "only a director can tell what a player's email address is" {
  set_time_limit(5m)
  two_worlds.run(play, worlds => {
    (admin, (bo, _)) = (signed_in("admin"), invited("bo"))
    id = admin.send(Server.tournaments.open(spring_open))
    _ = worlds.secretly_either(
      owner: admin,
      outsiders: [bo, anonymous()],
      () => admin.post_call(Server.people.invite("Ann", "ann@example.com", :player)),
      () => admin.post_call(Server.people.invite("Ann", "amy@example.com", :player)),
    )

    set_profile(bo, "1 Bo Street")
    bo.send(Server.entries.enter(id))

    // Whoever may use these routes may see the address, so all there is to compare is a refusal.
    seen = Seen.of(bo.send(Server.tournaments.one(id)))
    expect bo.post_call(Server.tournaments.open(spring_open)).status() == 403
    expect bo.post_call(Server.tournaments.cancel(seen)).status() == 403
    expect bo.post_call(Server.pairings.start(seen, day(0))).status() == 403
  })
}

// Bo would sign in with the password that the scene gives her, so that route is left out.
test "no other player can tell an entrant's email address, before the start or after it" {
  set_time_limit(5m)
  two_worlds.run(
    play,
    worlds => {
      ((dora, id), bo, since) = (opened(), player("Bo"), checkpoint())
      _ = worlds.secretly_either(
        owner: dora,
        outsiders: [bo, anonymous()],
        () => dora.post_call(Server.people.invite("Ann", "ann@example.com", :player)),
        () => dora.post_call(Server.people.invite("Ann", "amy@example.com", :player)),
      )

      is_amy = dora.send(Server.people.list()).any(it => it.email == "amy@example.com")
      login = if is_amy { "amy" } else { "ann" }
      anonymous().send(Server.reset.set_password(mailed_code(login, since), "a-password"))
      ann = signed_in(login)
      set_profile(ann, "1 Ann Street")
      _ = entered(dora, ann, bo)
      for entrant in [copy ann, copy bo] { entrant.send(Server.entries.enter(id)) }
      start_on(dora, id, day(0))
      dora.send(Server.leaves.grant(id, own_id(ann), day(0), day(9), "In hospital"))
    },
    except: ["POST /_calls/account/sign_in"],
  )
}

test "only an opponent can tell what a player's postal address is" {
  set_time_limit(5m)
  two_worlds.run(play, worlds => {
    club = started_club(allowance: 1)
    club.ann.send(Server.results.resign(club.game_id))
    saved = club.ann.send(Server.profile.mine())
    _ = worlds.secretly_either(
      owner: club.ann,
      outsiders: [club.bo, club.dora, player("Di"), anonymous()],
      () => club.ann.post_call(Server.profile.update(Edit.of(saved, Profile {
        ..saved,
        address: "4 Mill Lane",
      }))),
      () => club.ann.post_call(Server.profile.update(Edit.of(saved, Profile {
        ..saved,
        address: "9 Quay Road",
      }))),
    )

    play_out_second_game(club)
  })
}

test "only the players and their director can tell what was written in a case" {
  set_time_limit(5m)
  two_worlds.run(play, worlds => {
    (club, (ed, _)) = (started_club(), invited("Ed", :director))
    club.log([0])
    seen = Seen.of(Question { slot: 1, logged: day(0) })
    _ = worlds.secretly_either(
      owner: club.bo,
      outsiders: [club.cy, ed, anonymous()],
      () => club.bo.post_call(Server.questions.raise(club.game_id, seen, "It's smudged.")),
      () => club.bo.post_call(Server.questions.raise(club.game_id, seen, "She cheats.")),
    )
  })
}

test "only the player and their director can tell why special leave was granted" {
  set_time_limit(5m)
  two_worlds.run(play, worlds => {
    (club, (ed, _)) = (started_club(allowance: 1), invited("Ed", :director))
    (id, ann_id) = (club.tournament_id, own_id(club.ann))
    _ = worlds.secretly_either(
      owner: club.dora,
      outsiders: [club.bo, club.cy, ed, anonymous()],
      () => club.dora.post_call(Server.leaves.grant(id, ann_id, day(0), day(9), "In hospital")),
      () => club.dora.post_call(Server.leaves.grant(id, ann_id, day(0), day(9), "On a mission")),
    )
  })
}

// Logging its arrival is meant to open a letter, and so is ending the game.
test "only its sender can tell what move is in the mail" {
  set_time_limit(5m)
  opening = [
    "POST /_calls/dates/log",
    "POST /_calls/results/resign",
    "POST /_calls/results/adjudicate",
  ]
  two_worlds.run(play, worlds => {
    club = started_club(allowance: 1)
    wait_days(2)
    _ = worlds.secretly_either(
      owner: club.ann,
      outsiders: [club.bo, club.cy, club.dora, anonymous()],
      () => club.ann.post_call(Server.dates.log(club.game_id, 1, day(2), "e4")),
      () => club.ann.post_call(Server.dates.log(club.game_id, 1, day(2), "Nf3")),
    )

    // Bo and Dora do all that they can to the letter, short of opening it.
    claim_win(club, club.bo)
    rule_on_claim(club, :dismissed)
    question(club, club.bo, 1)
    rule_on_date(club, day(1))
    expect club.log([90]) fails e and e.kind is :invalid
    expect club.bo.send(Server.results.accept_draw(club.game_id)) fails e and e.kind is :invalid
    expect club.bo.send(Server.moves.note(club.game_id, 1, Edit.of("e4", none))) fails e
      and e.kind is :forbidden
    play_out_second_game(club)
  }, except: opening)
}

test "only the players can tell that a draw is offered" {
  set_time_limit(5m)
  two_worlds.run(play, worlds => {
    club = started_club(allowance: 1)
    _ = worlds.secretly(
      owner: club.ann,
      outsiders: [club.cy, club.dora, anonymous()],
      () => club.ann.post_call(Server.results.offer_draw(club.game_id)),
    )

    play_out_second_game(club)
  })
}

// Bo, Cy and Dora send the writes whose arguments have to agree, which two_worlds can't make up.
// It takes an allowance of one day.
fn play_out_second_game(club: Club) {
  (bo, cy) = (club.bo, club.cy)
  second = club.in_game(white: bo, black: cy)
  id = second.game_id
  wait_days(4)
  bo.send(Server.dates.log(id, 1, day(1), "d4"))
  _ = bo.send(Server.dates.correct(id, 1, Edit.of(day(1), day(2))))
  _ = bo.send(Server.moves.note(id, 1, Edit.of("d4", "c4")))
  cy.send(Server.dates.log(id, 2, day(2)))
  cy.send(Server.dates.log(id, 3, day(3), "e5"))
  _ = cy.send(Server.dates.correct(id, 3, Edit.of(day(3), day(4))))
  _ = cy.send(Server.moves.note(id, 3, Edit.of("e5", "c5")))

  for (asker, other, slot, number) in [(copy cy, copy bo, 1, 0), (copy bo, copy cy, 2, 2)] {
    question(second, asker, slot)
    other.send(Server.cases.answer(id, number, "It's right."))
    asker.send(Server.cases.withdraw(id, number))
    claim_win(second, asker)
    rule_on_claim(second, :dismissed)
  }

  cy.send(Server.results.offer_draw(id))
  bo.send(Server.results.drop_offer(id, :black))
  bo.send(Server.results.offer_draw(id))
  cy.send(Server.results.accept_draw(id))
}

// What a director may use is listed after `except`, so that a route that's added later is refused.
const only_for_admins = """
  /_calls/handover/* /_calls/people/* except /_calls/people/list /_calls/people/invite
  /_calls/people/withdraw
  """

const only_for_directors: List<Text> = [
  "/_calls/people/*",
  "/_calls/tournaments/open",
  "/_calls/tournaments/cancel",
  "/_calls/pairings/*",
  "/_calls/handover/*",
  "/_calls/leaves/grant",
  "/_calls/questions/rule",
  "/_calls/time_claims/rule",
  "/_calls/results/adjudicate",
]

// This is called for each of two customers, on one server. A customer is a pair of opponents.
fn set_up_users(name: Str) -> Customer {
  (white, black, signed_out, admin) =
    (player(name), player("rival-{name}"), player("old-{name}"), signed_in("admin"))
  expect signed_out.post("/_calls/sign_out", "").status() == 204
  ((director, _), (leaver, leaver_id)) =
    (invited("clerk-{name}", :director), invited("left-{name}", :director))
  set_profile(white, "2 {name} Road", zone: "Europe/Oslo")
  _ = play_a_little(director, white, black)
  set_profile(leaver, "3 {name} Road")
  _ = play_a_little(director, leaver, white)
  _ = entered(director, white, black)
  Customer {
    people: [white, black],
    staff: [copy admin, copy director],
    staff_only: only_for_directors,
    refused: [(signed_out, "/_calls/account/me"), (director, only_for_admins)],
    leavers: [(leaver, admin.new_call(Server.people.set_disabled(leaver_id, true)))],
  }
}

fn set_up_director(name: Str) -> Customer {
  ((director, _), white, black) =
    (invited(name, :director), player("white-{name}"), player("black-{name}"))
  id = play_a_little(director, white, black)
  _ = entered(director, white, black)
  [claimed, asked] = director.send(Server.games.one(id)).cases else never
  director.send(Server.time_claims.rule(Seen.of(claimed), :dismissed, "Play on, {name}."))
  director.send(Server.questions.rule(Seen.of(asked), :dismissed, none, "It stands, {name}."))
  _ = play_a_little(director, white, black)
  Customer { people: [director, white, black] }
}

// Returns the id of a new tournament, which is ready to start.
fn entered(director: TestClient, white: TestClient, black: TestClient) -> Text {
  terms = Terms { ..spring_open, allowance: 1, format: :double }
  id = director.send(Server.tournaments.open(terms))
  for entrant in [copy white, copy black] { entrant.send(Server.entries.enter(id)) }
  id
}

// Passes through the states that the access tests wouldn't reach by chance. It leaves a letter in
// the mail in two games, and returns the id of one that has a claim, a question and an offer open.
fn play_a_little(director: TestClient, white: TestClient, black: TestClient) -> Text {
  id = entered(director, white, black)
  start = time.date(Clock.now())
  start_on(director, id, start)
  brief = Period { first_day: days_ahead(1), last_day: days_ahead(3) }
  black.send(Server.leaves.book(id, brief.first_day, brief.last_day))
  wait_days(2)

  [first, second] = white.send(Server.games.of_tournament(id)).map(game => game.id) else never
  today = time.date(Clock.now())
  black.send(Server.dates.log(second, 1, start, "e4"))
  _ = black.send(Server.dates.correct(second, 1, Edit.of(start, today)))
  white.send(Server.dates.log(first, 1, today, "d4"))
  black.send(Server.time_claims.raise(first, none))
  black.send(Server.questions.raise(first, Seen.of(Question { slot: 1, logged: today }), "Hm."))
  white.send(Server.cases.answer(first, 1, "It's right."))
  white.send(Server.questions.raise(second, Seen.of(Question { slot: 1, logged: today }), "Oh?"))
  white.send(Server.cases.withdraw(second, 0))
  white.send(Server.results.offer_draw(first))
  _ = white.send(Server.moves.note(first, 1, Edit.of("d4", "c4")))

  black.send(Server.leaves.end(id, own_id(black), Seen.of(brief)))
  black.send(Server.leaves.book(id, days_ahead(1), days_ahead(25)))
  for count in [40, 50] {
    white.send(Server.leaves.book(id, days_ahead(count), days_ahead(count)))
  }

  unwanted = Period { first_day: days_ahead(40), last_day: days_ahead(40) }
  white.send(Server.leaves.cancel(id, own_id(white), Seen.of(unwanted)))
  director.send(Server.leaves.grant(id, own_id(white), days_ahead(60), days_ahead(61), "A move."))
  first
}
