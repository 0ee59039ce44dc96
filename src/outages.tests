// Mail that waits while the relay or the server is down.
import server/scenarios { Behavior, checkpoint, kill, set_peer, set_peer_behavior, start, wait }
import ./club { started_club }
import ./leaves { on, wait_until }
import ./main { play }
import ./news { news_for }
import ./time_claims { claim_win }

with scenarios

const given_up = "gave up on"

test "a postmark's email comes once, within a day of the end of a long outage" {
  play(() => {
    club = started_club()
    wait(1m)
    since = checkpoint()
    (fault, length, days_off) = each(
      (scenarios.PeerResponse.down, 24h * 40, 0),
      (scenarios.PeerResponse.status(451), 80h, 0),
      (scenarios.PeerResponse.down, 10s, 4),
    )
    set_peer("smtp", fault)
    club.log([0])
    wait(length)
    if days_off > 0 {
      kill()
      wait(24h * days_off)
      start([])
      wait(10s)
    }

    set_peer("smtp", :ok)
    wait(23h)
    expect news_for("Bo", since) == ["Ann – Bo: Ann posted move 1 on Mar 1, 2027."]
  })
}

test "a claim's emails outlast an outage, and only one that's refused for good is given up" {
  play(() => {
    club = started_club()
    wait(1m)
    wait_until(on(4, 1))
    (since, is_ann_refused) = (checkpoint(), each(false, true))
    set_peer("smtp", :down)
    claim_win(club, club.bo)
    wait(80h)
    expect not since.was_logged(given_up)

    set_peer("smtp", :ok)
    if is_ann_refused {
      set_peer_behavior("smtp", Behavior { response: :status(550), path: "ann@example.com" })
    }

    wait(23h)
    claimed: List<Text> = ["Ann – Bo: Bo has claimed a win on time."]
    expect news_for("Dora", since) == claimed
    expect news_for("Ann", since) == if is_ann_refused { [] } else { claimed }
    expect since.was_logged(given_up) == is_ann_refused
  })
}
