import tasks
import server/scenarios { anonymous, kill, start }
import ./games
import ./helpers/calendar { day, wait_days }
import ./helpers/club { started_club }
import ./helpers/users { set_profile }
import ./main { play }

with scenarios

test "a clock runs from an arrival to the next postmark, and not while a letter is in the mail" {
  play(() => {
    club = started_club()
    wait_days(4)
    expect club.days_used() == (4, 0)
    club.log([3])
    wait_days(8)
    expect club.days_used() == (3, 0)
    club.log([10])
    expect club.days_used() == (3, 2)
    wait_days(5)
    expect club.days_used() == (3, 7)
  })
}

test "players enter only their own dates" {
  play(() => {
    club = started_club()
    logging = Server.dates.log(club.game_id, 1, day(0))
    correcting = Server.dates.correct(club.game_id, 1, Edit.of(day(0), day(1)))
    others = [copy club.bo, copy club.cy, copy club.dora]
    for other in others { expect other.send(logging) fails e and e.kind is :forbidden }
    expect anonymous().send(logging) fails e and e.kind is :signed_out

    club.ann.send(logging)
    wait_days(1)
    for other in others {
      expect other.send(correcting) fails e and e.kind is :forbidden
    }

    expect club.ann.send(Server.dates.log(club.game_id, 2, day(1))) fails e
      and e.message == "You can only enter your own dates."
    expect club.ann.send(Server.dates.correct(club.game_id, 0, Edit.of(day(0), day(-1)))) fails e
      and e.message == "The start was set by the director."
  })
}

test "a date has to be in order, and can't be in the future" {
  play(() => {
    club = started_club()
    wait_days(9)
    expect club.log([-1]) fails e and e.message.contains("first day is Mar 1, 2027")
    expect club.log([10]) fails e
      and e.message == "That day hasn't come yet. Today is Mar 10, 2027."
    expect club.log([4, 3]) fails e
      and e.message
        == "A letter can't arrive before it was sent, and this one's postmark is Mar 5, 2027."
    expect club.log([6, 5]) fails e and e.message.contains("it answers arrived, on Mar 7, 2027")
    club.log([6, 6])
    expect club.days_used() == (7, 0)
  })
}

test "a player's days change at their own midnight" {
  play(() => {
    club = started_club()
    set_profile(club.ann, "Honolulu", zone: "Pacific/Honolulu")
    wait_days(2)
    expect club.days_used() == (1, 0)
    expect club.log([2]) fails e and e.message.contains("Today is Mar 2, 2027")
    club.log([1, 1])
    expect club.days_used() == (1, 1)
  })
}

test "a correction stays between its neighbors, and there's a limit to them" {
  play(() => {
    club = started_club()
    wait_days(9)
    club.log([2, 6])
    correction = Server.dates.correct(club.game_id, 1, Edit.of(day(2), day(7)))
    expect club.ann.send(correction) fails e and e.message.contains("arrived on Mar 7, 2027")

    for from in 2..5 {
      _ = club.ann.send(Server.dates.correct(club.game_id, 1, Edit.of(day(from), day(from + 1))))
    }

    expect club.days_used() == (5, 3)
    expect club.ann.send(Server.dates.correct(club.game_id, 1, Edit.of(day(5), day(1)))) fails e
      and e.message == "A date can only be corrected 3 times."
  })
}

test "a postmark that's sent from two devices at once is logged once" {
  play(() => {
    club = started_club()
    replies = tasks.map_index(2, _ => club.ann.post_call(Server.dates.log(club.game_id, 1, day(0))))
    expect replies.count(reply => reply.contains("You've already logged that date.")) == 1
    expect club.summary().next_slot == 2
    expect club.ann.send(Server.dates.log(club.game_id, 4, day(0))) fails e and e.kind is :invalid
  })
}

test "a postmark is saved once with its move, even if the server crashes or its disk fails" {
  set_time_limit(2m)
  play(() => {
    club = started_club()
    (same_call, logging) = (
      club.ann.with_header("idempotency-key", "first"),
      Server.dates.log(club.game_id, 1, day(0), "e4"),
    )
    _ = simulate(() => same_call.post_call(logging))
    same_call.send(logging)
    game = club.ann.send(Server.games.one(club.game_id))
    expect game.summary.next_slot == 2 and game.turns[0].noted == "e4"
  })
}

test "dates outlast a crash, and the clock runs on meanwhile" {
  play(() => {
    club = started_club()
    club.log([0, 0])
    kill()
    wait_days(3)
    start([])
    expect club.days_used() == (0, 3)
  })
}
