// The tournament that most scenes start from, and what its people do in it.
import calls { Seen }
import test_tabs { BrowserTab }
import time { Date }
import server/scenarios { TestClient }
import ../cases { CaseFile }
import ../dates
import ../entries
import ../games { Summary }
import ../leaves
import ../pairings
import ../questions
import ../saved_case { Question, Verdict }
import ../saved_tournament { Allowance, Terms }
import ../time_claims
import ../tournaments
import ./calendar { day, on, wait_days, wait_until }
import ./rows { spring_open }
import ./users { invited, own_id, player, set_profile }

// Dora directs Ann, Bo and Cy. The helpers here are about one game, `game_id`, which is between
// `white` and `black`. That's Ann against Bo, until `in_game` picks another.
pub data Club {
  dora: TestClient,
  ann: TestClient,
  bo: TestClient,
  cy: TestClient,
  tournament_id: Text,
  game_id: Text,
  white: TestClient,
  black: TestClient,
}

// The tournament has to have started, with Ann and Bo as its first two entrants.
pub fn Club.new(
  dora: TestClient,
  ann: TestClient,
  bo: TestClient,
  cy: TestClient,
  tournament_id: Text,
) -> Club {
  game_id = copy ann.send(Server.games.of_tournament(tournament_id))[0].id
  Club { dora, ann, bo, cy, tournament_id, game_id, white: ann, black: bo }
}

// Starts the tournament on day 0.
pub fn started_club(allowance: Allowance = 30, terms: Terms = spring_open) -> Club {
  (dora, tournament_id) = opened(Terms { ..terms, allowance })
  (ann, bo, cy) = (player("Ann"), player("Bo"), player("Cy"))
  for entrant in [copy ann, copy bo, copy cy] { entrant.send(Server.entries.enter(tournament_id)) }
  start_on(dora, tournament_id, day(0))
  Club(dora, ann, bo, cy, tournament_id)
}

// The same people, with the game between these two in view.
pub fn Club.in_game(self, white: TestClient, black: TestClient) -> Club {
  ids = (own_id(white), own_id(black))
  found = @cy.send(Server.games.of_tournament(@tournament_id))
  game = found.first_where(it => (it.white.player.id, it.black.player.id) == ids)
    else panic("they aren't paired with those colors")
  Club { ..self, game_id: game.id, white, black }
}

pub fn Club.open_tournament(self, viewer: TestClient) -> BrowserTab {
  viewer.open_tab("/tournaments/{@tournament_id}")
}

pub fn Club.open_game(self, viewer: TestClient) -> BrowserTab {
  viewer.open_tab("/games/{@game_id}")
}

pub fn Club.summary(self) -> Summary {
  found = @cy.send(Server.games.of_tournament(@tournament_id))
  copy found.first_where(it => it.id == @game_id) else panic("it's one of the tournament's games")
}

// Has the two players log the game's next dates, which are on these days.
pub fn Club.log(self, days: [Int]) fails calls.CallError {
  first_slot = @summary().next_slot
  for i, number in days {
    slot = first_slot + i
    owner = if slot % 4 < 2 { @white } else { @black }
    owner.send(Server.dates.log(@game_id, slot, day(number)))
  }
}

// The days that White and Black have been charged.
pub fn Club.days_used(self) -> (Int, Int) {
  game = @summary()
  (game.white.clock.used, game.black.clock.used)
}

// The game's newest case, as this person sees it.
pub fn Club.last_case(self, viewer: TestClient) -> Seen<CaseFile> {
  Seen.of(viewer.send(Server.games.one(@game_id)).cases.last() else panic("there's no case"))
}

// ## Before the start

// Returns Dora, and the id of a tournament that she has opened.
pub fn opened(terms: Terms = spring_open) -> (TestClient, Text) {
  (dora, _) = invited("Dora", :director)
  id = dora.send(Server.tournaments.open(terms))
  (dora, id)
}

pub fn start_on(director: TestClient, id: Str, first_day: Date) fails calls.CallError {
  director.send(
    Server.pairings.start(Seen.of(director.send(Server.tournaments.one(id))), first_day)
  )
}

// ## Questions and claims

// Has a player question the date that's in this slot.
pub fn question(club: Club, player: TestClient, slot: Size) fails calls.CallError {
  turn = copy player.send(Server.games.one(club.game_id)).turns[slot / 2]
  logged = if slot % 2 == 0 { turn.arrival.date } else { turn.postmark.date }
  player.send(
    Server.questions.raise(club.game_id, Seen.of(Question { slot, logged }), "That's not it.")
  )
}

// Has Dora rule on the newest case. With no date, she dismisses it.
pub fn rule_on_date(club: Club, date: Date?) fails calls.CallError {
  verdict: Verdict = if date is none { :dismissed } else { :upheld }
  club.dora.send(
    Server.questions.rule(club.last_case(club.dora), verdict, date, "I saw the envelope.")
  )
}

pub fn claim_win(club: Club, player: TestClient) fails calls.CallError {
  player.send(Server.time_claims.raise(club.game_id, none))
}

// Has Dora rule on the claim that's open.
pub fn rule_on_claim(club: Club, verdict: Verdict) fails calls.CallError {
  files = club.dora.send(Server.games.one(club.game_id)).cases
  file = files.last_where(it => it.matter is :time(_)) else panic("there's no claim")
  club.dora.send(Server.time_claims.rule(Seen.of(file), verdict, "By the dates."))
}

pub const in_dispute = "A date in this game is in dispute. That has to be settled first."

// Ann's first move reached Bo on day 5, and by day 36 he has had it for 31 days.
pub fn club_with_bo_late() -> Club {
  club = started_club()
  wait_days(36)
  club.log([1, 5])
  club
}

// ## Leave

pub fn book_leave(club: Club, player: TestClient, first: Date, last: Date) fails calls.CallError {
  player.send(Server.leaves.book(club.tournament_id, first, last))
}

// Has Dora grant leave to Ann.
pub fn grant_leave(club: Club, first_day: Date, last_day: Date) fails calls.CallError {
  club.dora.send(
    Server.leaves.grant(club.tournament_id, own_id(club.ann), first_day, last_day, "In hospital")
  )
}

// On Mar 5, Ann has booked Mar 11 to Mar 20.
pub fn club_with_booking() -> Club {
  club = started_club()
  wait_until(on(3, 5))
  book_leave(club, club.ann, on(3, 11), on(3, 20))
  club
}

// On Apr 5, Bo has claimed against Ann, quoting 35 of 30.
pub fn club_with_claim() -> Club {
  club = started_club()
  wait_until(on(4, 5))
  claim_win(club, club.bo)
  club
}

// It's 09:00 UTC on Apr 1. Ann has never moved, and has just gone to where it's still Mar 31.
pub fn club_with_ann_gone_west(is_claimed: Bool = true) -> Club {
  club = started_club()
  wait_until(on(4, 1))
  if is_claimed { claim_win(club, club.bo) }
  set_profile(club.ann, "Honolulu", zone: "Pacific/Honolulu")
  club
}
