import test_tabs { css }
import server/scenarios { wait }
import ./helpers/calendar { wait_days }
import ./helpers/club { started_club }
import ./main { play }

with scenarios, test_tabs

test "two players log a letter's journey, and each sees the other's dates" {
  play(() => {
    club = started_club()
    wait_days(12)
    (ann, bo) = (club.open_game(club.ann), club.open_game(club.bo))
    expect ann.is_visible("Bo awaits your move 1") and bo.is_visible("Ann is thinking about move 1")
    expect ann.is_visible("The game began 12 days ago. The last day to post is Mar 31, 2027.")
    expect not bo.is_visible("Log postmark") and not bo.is_visible("Log arrival")

    ann.type("I posted it on", "2027-03-04")
    ann.click("Log postmark")
    wait(5s)
    expect ann.is_visible("Your move 1 is on its way to Bo")
    expect bo.is_visible("It was posted 9 days ago. Neither clock is running.")
    expect bo.count(css(".clock .badge")) == 0

    bo.type("It reached me on", "2027-03-03")
    bo.click("Log arrival")
    expect bo.has_text(css(".log"), "A letter can't arrive before it was sent")
    bo.type("It reached me on", "2027-03-11")
    bo.click("Log arrival")
    expect bo.is_visible(
      "The last letter arrived 2 days ago. The last day to post is Apr 10, 2027."
    )
    expect bo.texts(css(".clock .time-left")) == ["27 days left", "28 days left"]
    expect bo.texts(css(".clock.black .badge")) == ["Running"]
    expect bo.value("I posted it on") == "2027-03-13"
  })
}

test "a clock shows the allowance growing at move 11, with the unused days carried over" {
  play(() => {
    club = started_club()
    wait_days(33)
    club.log(List.filled(39, 8))
    club.log([10])
    tab = club.open_game(club.cy)
    expect tab.texts(css(".clock small")) == [
      "31 of 60 days used for moves 1–20. Move 21 adds 30 more.",
      "0 of 30 days used for moves 1–10. Move 11 adds 30 more.",
    ]
    expect tab.texts(css(".clock .time-left")) == ["29 days left", "30 days left"]
    expect tab.has_text(css(".story"), "The last day to post is May 2, 2027.")
  })
}

test "a player is warned as their time runs low, and told when it has run out" {
  play(() => {
    club = started_club()
    wait_days(30)
    on_the_day = club.open_game(club.ann)
    expect on_the_day.has_text(css(".story"), "The last day to post is Mar 31, 2027.")
    expect on_the_day.texts(css(".time-left.warning")) == ["0 days left"]
    on_the_day.close()

    wait_days(2)
    tab = club.open_game(club.ann)
    expect tab.has_text(css(".story"), "The last day to post was Mar 31, 2027.")
    expect tab.texts(css(".time-left.danger")) == ["2 days over"]
    club.log([31, 31, 32, 32])
    tab.reload()
    expect tab.is_visible("The last letter arrived today. Time had already run out.")
    expect (tab.attribute(css(".clock.white .gauge > div"), "style") else "").contains("100%")
    expect (tab.attribute(css(".clock.black .gauge > div"), "style") else "").contains(" 3%")
  })
}

test "a postmark is logged once, whatever the network does" {
  play(() => {
    club = started_club()
    tab = club.open_game(club.ann)
    tab.set_network(each(:lost_request(1), :lost_reply(1), :repeat(5s)))
    tab.click("Log postmark")
    wait(45s)
    expect club.summary().next_slot == 2 and tab.is_visible("Your move 1 is on its way to Bo")
    expect not tab.has_text(css("body"), "already logged")
  })
}

test "a screen that's left open overnight moves on to the new day" {
  set_time_limit(2m)
  play(() => {
    club = started_club()
    tab = club.open_game(club.ann)
    wait(16h)
    expect tab.value("I posted it on") == "2027-03-02"
    expect tab.texts(css(".clock.white .time-left")) == ["29 days left"]
  })
}

test "only a game's players see each other's address" {
  play(() => {
    club = started_club()
    expect club.open_game(club.ann).has_text(css("address"), "1 Bo Street")
    for other in [copy club.cy, copy club.dora] {
      expect other.send(Server.games.one(club.game_id)).opponents_address is none
    }
  })
}
