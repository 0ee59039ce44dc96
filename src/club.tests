// The tournament that most scenes start from.
import calls { Seen }
import test_tabs { BrowserTab }
import server/scenarios { TestClient, wait }
import ./cases { CaseFile }
import ./dates
import ./entries { opened }
import ./games { Summary }
import ./helpers/calendar { day }
import ./helpers/users { player }
import ./pairings { start_on }
import ./tournament { Allowance, Terms }
import ./tournaments { spring_open }

// Dora directs Ann, Bo and Cy. In the game that's `game_id`, Ann has White against Bo.
pub data Club {
  dora: TestClient,
  ann: TestClient,
  bo: TestClient,
  cy: TestClient,
  tournament_id: Text,
  game_id: Text,
}

// Starts the tournament on day 0.
pub fn started_club(allowance: Allowance = 30, terms: Terms = spring_open) -> Club {
  (dora, tournament_id) = opened(Terms { ..terms, allowance })
  (ann, bo, cy) = (player("Ann"), player("Bo"), player("Cy"))
  for entrant in [copy ann, copy bo, copy cy] { entrant.send(Server.entries.enter(tournament_id)) }
  start_on(dora, tournament_id, day(0))
  game_id = copy ann.send(Server.games.of_tournament(tournament_id))[0].id
  Club { dora, ann, bo, cy, tournament_id, game_id }
}

pub fn Club.open_game(self, viewer: TestClient) -> BrowserTab {
  viewer.open_tab("/games/{@game_id}")
}

pub fn Club.summary(self) -> Summary {
  found = @cy.send(Server.games.of_tournament(@tournament_id))
  copy found.first_where(it => it.id == @game_id) else panic("it's one of the tournament's games")
}

// Has Ann and Bo log the game's next dates, which are on these days.
pub fn Club.log(self, days: [Int]) fails calls.CallError {
  first_slot = @summary().next_slot
  for i, number in days {
    slot = first_slot + i
    owner = if slot % 4 < 2 { @ann } else { @bo }
    owner.send(Server.dates.log(@game_id, slot, day(number)))
  }
}

// The days that Ann and Bo have been charged.
pub fn Club.days_used(self) -> (Int, Int) {
  game = @summary()
  (game.white.clock.used, game.black.clock.used)
}

// The game's newest case, as this person sees it.
pub fn Club.last_case(self, viewer: TestClient) -> Seen<CaseFile> {
  Seen.of(viewer.send(Server.games.one(@game_id)).cases.last() else panic("there's no case"))
}
