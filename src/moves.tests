import test_tabs { BrowserTab, css }
import server/scenarios { TestClient }
import ./dates
import ./games
import ./helpers/calendar { day, wait_days }
import ./helpers/club { Club, question, rule_on_date, started_club }
import ./helpers/users { set_profile }
import ./main { play }
import ./results

with scenarios

fn first_move(club: Club, viewer: TestClient) -> Text? {
  copy viewer.send(Server.games.one(club.game_id)).turns[0].noted
}

test "a move is sealed until its letter arrives, or the game ends" {
  play(() => {
    club = started_club()
    club.ann.send(Server.dates.log(club.game_id, 1, day(0), "e4"))
    expect first_move(club, club.ann) == "e4"
    others = [copy club.bo, copy club.cy, copy club.dora]
    for other in others { expect first_move(club, other) is none }

    if each(true, false) {
      club.log([0])
    } else {
      club.bo.send(Server.results.resign(club.game_id))
    }

    for other in others { expect first_move(club, other) == "e4" }
  })
}

test "a move is only noted by its sender, on a letter that they've posted" {
  play(() => {
    club = started_club()
    noting = Server.moves.note(club.game_id, 1, Edit.of(none, "e4"))
    expect club.ann.send(noting) fails e and e.message == "That letter hasn't been posted."
    club.log([0])
    expect club.bo.send(noting) fails e and e.kind is :forbidden
    expect club.bo.send(Server.dates.log(club.game_id, 2, day(0), "d4")) fails e
      and e.kind is :invalid
  })
}

test "a player notes their move as they post it, and mends a slip afterward" with test_tabs {
  play(() => {
    club = started_club()
    ann = club.open_game(club.ann)
    ann.type("Move (optional)", "e3")
    ann.click("Log postmark")
    ann.click("Edit the note of move 1")
    ann.type("Move", "e4")
    ann.click("Save the note")

    bo = club.open_game(club.bo)
    expect bo.is_visible("Sealed") and bo.count(css(".noted")) == 0
    bo.click("Log arrival")
    expect bo.texts(css(".noted")) == ["e4"] and not bo.is_visible("Edit the note of move 1")
  })
}

// Ann posts move 1 on March 2, and on March 3 Bo logs that it reached him on this day.
fn club_with_letter_opened(move: MoveText?, arrival: Int) -> Club {
  club = started_club()
  wait_days(1)
  club.ann.send(Server.dates.log(club.game_id, 1, day(1), move))
  wait_days(1)
  club.log([arrival])
  wait_days(7)
  club
}

fn correct_arrival(club: Club, from: Int, to: Int) fails calls.CallError {
  _ = club.bo.send(Server.dates.correct(club.game_id, 2, Edit.of(day(from), day(to))))
}

const opened_on_march_3 = "You opened this letter's noted move when you logged it on Mar 3, 2027, so it can't have arrived after that."

test "an arrival can't be corrected to after the day on which it opened a noted move" {
  play(() => {
    club = club_with_letter_opened("e4", arrival: 1)
    note: MoveText? = each(some("e4"), some("d4"), none)
    _ = club.ann.send(Server.moves.note(club.game_id, 1, Edit.of("e4", note)))
    for to in [9, 3] {
      expect correct_arrival(club, 1, to) fails e and e.message == opened_on_march_3
    }

    correct_arrival(club, 1, 2)
    expect correct_arrival(club, 2, 3) fails e and e.message == opened_on_march_3
    club.log([9])
    expect club.days_used().1 == 7
  })
}

test "an arrival that opened no move can be corrected to any day, even if one is noted later" {
  play(() => {
    club = club_with_letter_opened(none, arrival: 1)
    if each(true, false) {
      _ = club.ann.send(Server.moves.note(club.game_id, 1, Edit.of(none, "e4")))
    }

    correct_arrival(club, 1, 9)
    club.log([9])
    expect club.days_used().1 == 0
  })
}

test "the director can put an arrival after the day on which it opened a move" {
  play(() => {
    club = club_with_letter_opened("e4", arrival: 2)
    question(club, club.ann, 2)
    rule_on_date(club, day(9))
    expect club.days_used().1 == 0
  })
}

// At 09:00 on March 4 in UTC, it's still March 3 in Honolulu.
test "a move is opened by its recipient's calendar, and a change of zone doesn't move that day" {
  play(() => {
    club = started_club()
    set_profile(club.bo, "Honolulu", zone: "Pacific/Honolulu")
    wait_days(3)
    club.ann.send(Server.dates.log(club.game_id, 1, day(1), "e4"))
    club.log([1])
    set_profile(club.bo, "London", zone: "UTC")
    expect correct_arrival(club, 1, 3) fails e and e.message == opened_on_march_3
    correct_arrival(club, 1, 2)
  })
}

test "the dialog says why an arrival can't be moved that late" with test_tabs {
  play(() => {
    club = club_with_letter_opened("e4", arrival: 2)
    bo = club.open_game(club.bo)
    bo.click("Correct the day that move 1 reached Bo")
    bo.type("The right date", "2027-03-10")
    bo.click("Correct it")
    expect bo.has_text(css("dialog[open]"), opened_on_march_3) and club.days_used().1 == 7
  })
}

// Says what's on a square, as in "white ♞", or "" if it's empty.
fn piece_on(tab: BrowserTab, square: Str) -> Text {
  for side in ["white", "black"] {
    if tab.texts(css("[data-square={square}] .{side}")).first() is some(glyph) {
      return "{side} {glyph.first_bytes(3)}"
    }
  }

  ""
}

test "the board follows the moves that each person may see, from their own side" with test_tabs {
  play(() => {
    club = started_club()
    club.ann.send(Server.dates.log(club.game_id, 1, day(0), "Nf3"))
    (ann, bo) = (club.open_game(club.ann), club.open_game(club.bo))
    expect piece_on(ann, "f3") == "white ♞" and piece_on(ann, "g1") == ""
    expect piece_on(bo, "f3") == "" and bo.is_visible("The next move is sealed until it arrives.")
    expect ann.attribute(css("[data-square=a1]"), "transform") == "translate(0 70)"
    expect bo.attribute(css("[data-square=a1]"), "transform") == "translate(70 0)"
    expect ann.count(css("[data-square=a1] .shaded, [data-square=g1] .moved")) == 2

    bo.click("Log arrival")
    bo.type("Move (optional)", "d4")
    expect bo.texts(css(".board figcaption > *"))
      == ["After 1. Nf3", "1… d4 isn't a clear, legal move here."]
    bo.type("Move (optional)", "d5")
    expect piece_on(bo, "d5") == "black ♟" and bo.is_visible("After 1… d5")
  })
}

test "the board stops at a move that wasn't noted, and isn't drawn if none was" with test_tabs {
  play(() => {
    club = started_club()
    club.log([0, 0, 0, 0])
    expect club.open_game(club.cy).count(css(".board")) == 0
    _ = club.ann.send(Server.moves.note(club.game_id, 1, Edit.of(none, "e4")))
    expect club.open_game(club.cy).texts(css(".board figcaption > *"))
      == ["After 1. e4", "The next move wasn't noted."]
  })
}
