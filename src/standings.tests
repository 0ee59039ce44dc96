import calls
import test_tabs { css }
import server/scenarios { wait }
import ../share/sides { Side }
import ./games
import ./helpers/calendar { day, wait_days }
import ./helpers/club { question, started_club }
import ./helpers/rows { new_game }
import ./helpers/screens { column }
import ./helpers/users { rename }
import ./main { play }
import ./results
import ./saved_game { Outcome }

fn played(white_id: Text, black_id: Text, winner: Side?) -> Game {
  Game {
    ..new_game(),
    white_id,
    black_id,
    outcome: Outcome { winner, ending: :adjudication("So."), ended_on: day(0) },
  }
}

test "a tie on points goes to the player who did better against stronger opponents" {
  // Ann has 1½ from a win against Di and a draw with Bo, and Bo has 1½ from that draw and a win
  // against Cy. Cy has 1, and Di has 0.
  games = [
    played("ann", "di", :white), played("bo", "ann", none), played("cy", "bo", :black),
    played("cy", "di", :white),
  ]
  table = rank_players(["ann", "bo", "cy", "di"].map(id => Player { id, name: id }), games)
  expect table.map(it => "{it.rank} {it.player_id} {it.quarter_points} {it.quarter_tiebreak}")
    == ["1 bo 6 7", "2 ann 6 3", "3 cy 4 0", "4 di 0 0"]
}

test "everyone sees whose letter each game is waiting for" with scenarios, test_tabs {
  play(() => {
    club = started_club()
    wait_days(32)
    club.log([2, 6, 13])
    question(club, club.ann, 3)
    tab = club.open_tournament(club.cy)
    expect column(tab, ".games", 1) == ["Ann – Bo", "Bo – Cy", "Cy – Ann"]
    expect tab.texts(css(".games .status-text")) == [
      "Bo's move 1 is in the mail",
      "Bo is thinking about move 1",
      "Cy is thinking about move 1",
    ]
    expect tab.texts(css(".games .badge")) == ["In dispute"]
    expect column(tab, ".games", 3) == ["19 days", "32 days", "32 days"]
    expect column(tab, ".games", 4) == ["28 days left", "2 days over", "2 days over"]
    expect column(tab, ".games", 5) == ["23 days left", "30 days left", "30 days left"]

    // The rows are Ann, Bo and Cy, and their columns start at the fourth.
    for row, marks in ["self waiting waiting", "posted self thinking", "thinking waiting self"] {
      for i, mark in marks.words().list() {
        expect tab.count(
          css(".crosstable tbody tr:nth-child({row + 1}) > :nth-child({i + 4}) .{mark}")
        ) == 1
      }
    }
  })
}

test "the table follows the results, and names the winner at the end" with scenarios, test_tabs {
  play(() => {
    club = started_club()
    games = club.cy.send(Server.games.of_tournament(club.tournament_id))
    tab = club.open_tournament(club.cy)
    expect tab.texts(css(".rank")) == ["1", "1", "1"]

    club.ann.send(Server.results.resign(games[0].id))
    club.dora.send(Server.results.adjudicate(games[1].id, calls.Seen.of(1), :draw, "Dead drawn."))
    wait(5s)
    expect tab.texts(css(".entrant b")) == ["Bo", "Cy", "Ann"] and tab.count(css(".winner")) == 0
    expect tab.texts(css(".crosstable tbody tr:nth-child(1) a")) == ["½", "1"]
    expect tab.texts(css(".points")) == ["1½", "½", "0"]
    expect column(tab, ".crosstable", 3) == ["¼", "¾", "0"]

    expect club.ann.open_tab("/tournaments").is_visible("1 game in play")

    club.cy.send(Server.results.resign(games[2].id))
    wait(5s)
    expect tab.texts(css(".winner")) == ["Bo won the tournament, with 1½ out of 2."]
    tab.click("Tournaments")
    expect tab.is_visible("Finished")
  })
}

test "players who draw every game share first place, and a long name is short in its column"
    with scenarios, test_tabs {
  play(() => {
    club = started_club()
    rename(club.ann, "Ann Marie Lee")
    for (white, black) in [(club.ann, club.bo), (club.bo, club.cy), (club.cy, club.ann)] {
      id = club.in_game(white, black).game_id
      white.send(Server.results.offer_draw(id))
      black.send(Server.results.accept_draw(id))
    }

    tab = club.open_tournament(club.cy)
    expect tab.texts(css(".winner"))
      == ["Ann Marie Lee, Bo, and Cy shared first place, with 1 out of 2."]
    expect tab.texts(css(".rank")) == ["1", "1", "1"]
    expect tab.texts(css(".points")) == ["1", "1", "1"]
    expect column(tab, ".crosstable", 3) == ["1", "1", "1"]
    expect tab.texts(css(".entrant b")) == ["Ann Marie Lee", "Bo", "Cy"]
    expect tab.texts(css(".crosstable thead th"))
      == ["Player", "Points", "Tiebreak", "Ann L.", "Bo", "Cy"]
  })
}
