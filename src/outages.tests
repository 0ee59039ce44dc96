// Mail that waits while the relay or the server is down.
import server/scenarios {
  Behavior, Checkpoint, PeerResponse, checkpoint, kill, send_sigterm, set_peer, set_peer_behavior,
  start, wait,
}
import ./entries
import ./helpers/calendar { day, on, wait_days, wait_until }
import ./helpers/club {
  Club, book_leave, claim_win, opened, question, rule_on_claim, rule_on_date, start_on,
  started_club,
}
import ./helpers/inbox { news_for }
import ./helpers/rows { spring_open }
import ./helpers/users { own_id, player, signed_in }
import ./main { play }
import ./people
import ./results
import ./saved_tournament { Terms }

with scenarios

const given_up = "gave up on"

test "a postmark's email comes once, within a day of the end of a long outage" {
  play(() => {
    club = started_club()
    wait(1m)
    since = checkpoint()
    (fault, length, days_off) = each(
      (PeerResponse.down, 24h * 40, 0),
      (PeerResponse.status(451), 80h, 0),
      (PeerResponse.down, 10s, 4),
    )
    set_peer("smtp", fault)
    club.log([0])
    wait(length)
    if days_off > 0 {
      kill()
      wait(24h * days_off)
      start([])
      wait(10s)
    }

    set_peer("smtp", :ok)
    wait(23h)
    expect news_for("Bo", since) == ["Ann – Bo: Ann posted move 1 on Mar 1, 2027."]
  })
}

test "a claim's emails outlast an outage, and only one that's refused for good is given up" {
  play(() => {
    club = started_club()
    wait(1m)
    wait_until(on(4, 1))
    (since, is_ann_refused) = (checkpoint(), each(false, true))
    set_peer("smtp", :down)
    claim_win(club, club.bo)
    wait(80h)
    expect not since.was_logged(given_up)

    set_peer("smtp", :ok)
    if is_ann_refused {
      set_peer_behavior("smtp", Behavior { response: :status(550), path: "ann@example.com" })
    }

    wait(23h)
    claimed: List<Text> = ["Ann – Bo: Bo has claimed a win on time."]
    expect news_for("Dora", since) == claimed
    expect news_for("Ann", since) == if is_ann_refused { [] } else { claimed }
    expect since.was_logged(given_up) == is_ann_refused
  })
}

// ## Every kind of mail, through any outages

// In each of these, it's known whether the relay took a mail. 554 may only mean a sending limit.
table Relay | response: PeerResponse {
  working   | :ok
  down      | :down
  deferring | :status(451)
  limited   | :status(554)
}

table Length | time: Duration {
  seconds    | 10s
  three_days | 73h
  ten_days   | 240h
}

data Spell { relay: Relay, length: Length, is_server_off: Bool }

fn Spell.pass_after(self, deed: fn()) {
  set_peer("smtp", @relay.response, optional: true)
  deed()
  wait(10s)
  if @is_server_off { send_sigterm() }
  wait(@length.time, jumps: 5)
  if @is_server_off { start([]) }
}

// Whether this person has had one email with each of these words, and no others.
fn has_heard(name: Str, since: Checkpoint, words: [Str]) -> Bool {
  sent = news_for(name, since)
  sent.size == words.size and words.all(word => sent.count(it => it.contains(word)) == 1)
}

test "every email comes once, within a day of the last outage, however long each was" (
  spells: [Spell; 8],
  is_years_more: Bool,
) {
  set_time_limit(5m)
  play(() => {
    (dora, tournament_id) = opened(Terms { ..spring_open, allowance: 1 })
    (ann, bo, cy) = (player("Ann"), player("Bo"), player("Cy"))  // Cy only watches.
    for entrant in [copy ann, copy bo] { entrant.send(Server.entries.enter(tournament_id)) }
    since = checkpoint()
    spells[0].pass_after(() => start_on(dora, tournament_id, day(0)))

    club = Club(dora, ann, bo, cy, tournament_id)
    wait_days(2)
    spells[1].pass_after(() => club.log([2]))
    spells[2].pass_after(() => question(club, bo, 1))
    spells[3].pass_after(() => rule_on_date(club, none))
    spells[4].pass_after(() => claim_win(club, bo))
    spells[5].pass_after(() => rule_on_claim(club, :dismissed))
    spells[6].pass_after(() => book_leave(club, ann, on(9, 1), on(9, 2)))
    spells[7].pass_after(() => ann.send(Server.results.resign(club.game_id)))
    if is_years_more { wait(24h * 365 * 20, jumps: 5) }

    set_peer("smtp", :ok, optional: true)
    wait(23h)
    expect has_heard("Ann", since, ["starts", "questioned", "ruled", "claimed", "dismissed"])
    expect has_heard("Bo", since, ["starts", "posted", "ruled", "dismissed", "booked", "resigned"])
    expect has_heard("Dora", since, ["questioned", "claimed", "booked", "resigned"])
    expect not since.was_logged(given_up)
  })
}

// ## Disabled accounts

fn set_disabled(id: Str, is_disabled: Bool) {
  signed_in("admin").send(Server.people.set_disabled(id, is_disabled))
}

test "mail that an outage held up isn't kept for a disabled account" {
  play(() => {
    club = started_club()
    wait(1m)
    (bo_id, since) = (own_id(club.bo), checkpoint())
    set_peer("smtp", :down)
    club.log([0])
    set_disabled(bo_id, true)
    set_peer("smtp", :ok)
    wait(24h)
    set_disabled(bo_id, false)
    wait(24h)
    expect news_for("Bo", since).is_empty()

    club.ann.send(Server.results.resign(club.game_id))
    expect news_for("Bo", since) == ["Ann – Bo: Ann has resigned."]
  })
}

test "held-up mail isn't kept for an account that's disabled only between two tries" {
  play(() => {
    club = started_club()
    wait(1m)
    (bo_id, since) = (own_id(club.bo), checkpoint())
    set_peer("smtp", :down)
    club.log([0])
    book_leave(club, club.ann, on(9, 1), on(9, 2))
    wait(2h)
    for is_disabled in [true, false] { set_disabled(bo_id, is_disabled) }
    set_peer("smtp", :ok)
    wait(24h)
    expect news_for("Bo", since).is_empty()
  })
}

type OutageStep = disable | enable | post | book | pass(Length)

test "after an outage, a player gets just the mail from since they were last disabled" (
  steps: [OutageStep; 8],
) {
  set_time_limit(5m)
  play(() => {
    club = started_club()
    wait(1m)
    (bo_id, since) = (own_id(club.bo), checkpoint())
    set_peer("smtp", :down, optional: true)
    var is_disabled = false, has_posted = false, bookings = 0, due = List<Str>()
    for i, step in steps {
      match step {
        :disable | :enable => {
          is_disabled = step is :disable
          set_disabled(bo_id, is_disabled)
        }
        :post if has_posted => {}
        :post => {
          club.log([0])
          has_posted = true
          due.push("posted")
        }
        :book => {
          book_leave(club, club.ann, on(9, 1 + i), on(9, 1 + i))
          bookings += 1
          due.push("booked")
        }
        :pass(length) => wait(length.time, jumps: 5)
      }

      if is_disabled { due.clear() }
    }

    set_disabled(bo_id, false)
    set_peer("smtp", :ok, optional: true)
    wait(23h)
    sent = news_for("Bo", since).map(it => if it.contains("posted") { "posted" } else { "booked" })
    expect sent.sorted() == due.sorted()
    expect news_for("Dora", since).size == bookings
  })
}
