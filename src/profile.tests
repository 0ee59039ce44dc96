import random
import test_tabs { BrowserTab, css, open_blank_tab, role }
import server/scenarios { TestClient, checkpoint, wait }
import ./desk
import ./games
import ./helpers/calendar { on, wait_until }
import ./helpers/club { claim_win, opened, started_club }
import ./helpers/users { joined, set_profile }
import ./main { play }
import ./results

with scenarios

test "a player saves their name, their address and their time zone" with test_tabs {
  play(() => {
    ann = joined("Ann")
    tab = ann.open_tab("/account")
    tab.type("Your name", "Ann Lee")
    tab.type("Postal address", "4 Mill Lane")
    tab.type("Time zone", "new yo")
    tab.click(role(:option, "America/New York"))
    tab.click("Save")
    expect ann.send(Server.profile.mine())
      == Profile { name: "Ann Lee", address: "4 Mill Lane", zone: "America/New_York" }

    tab.type("Postal address", "")
    tab.click("Save")
    expect ann.send(Server.profile.mine()).address is none
  })
}

test "a time zone that doesn't exist is refused" {
  play(() => {
    expect set_profile(joined("Ann"), none, zone: "Atlantis/Harbor") fails e
      and "{e}".contains("Choose one of the time zones")
  })
}

test "a player's address can be changed, but not removed until their last game is over" {
  play(() => {
    club = started_club()
    set_profile(club.bo, "2 New Street")
    for game in club.bo.send(Server.desk.my_games()) {
      expect set_profile(club.bo, none) fails e and "{e}".contains("opponents need")
      opponent = if game.id == club.game_id { club.ann } else { club.cy }
      expect opponent.send(Server.games.one(game.id)).opponents_address == "2 New Street"
      club.bo.send(Server.results.resign(game.id))
    }

    set_profile(club.bo, none)
    expect club.bo.send(Server.profile.mine()).address is none
  })
}

test "an opponent's screen shows a new address in place of the old, with no email" with test_tabs {
  play(() => {
    club = started_club()
    club.log([0, 0])
    wait(30s)
    (tab, since) = (club.open_game(club.bo), checkpoint())
    expect tab.texts(css("address")) == ["Ann 1 Ann Street"]
    set_profile(club.ann, "9 New Road")
    wait(1m)
    expect tab.texts(css("address")) == ["Ann 9 New Road"]
    expect since.outgoing_calls("MAIL").is_empty()
  })
}

test "a player who blanks their address during a game is told why it's needed" with test_tabs {
  play(() => {
    tab = started_club().bo.open_tab("/account")
    tab.type("Postal address", "")
    tab.click("Save")
    expect tab.has_text(css("main"), "Your opponents need an address until your games are over.")
  })
}

test "a search for a time zone ignores case, accents and underscores" with test_tabs {
  play(() => {
    tab = joined("Ann").open_tab("/account")
    tab.type("Time zone", "SÃO pau")
    expect tab.texts(role(:option)) == ["America/Sao Paulo"]
    tab.type("Time zone", "")
    expect tab.count(role(:option)) == 30
  })
}

// A slow search runs over the test's time limit.
test "a long search for a time zone is quick" with test_tabs {
  play(() => {
    tab = joined("Ann").open_tab("/account")
    tab.paste("Time zone", "é".repeat(900_000))
    expect tab.is_visible("No matches")
  })
}

// ## The zone that the form shows

const los_angeles = "America/Los_Angeles"
const on_utc = "your days change at midnight UTC"

fn open_in_los_angeles(player: TestClient, address: Str) -> BrowserTab {
  open_blank_tab(browser: "laptop").set_time_zone(los_angeles)
  player.open_tab(address, browser: "laptop")
}

fn choose_zone(tab: BrowserTab, label: Str) {
  tab.type("Time zone", label)
  if not label.is_empty() { tab.click(role(:option, label)) }
}

test "a player who empties their time zone is told that their clock goes by UTC" with test_tabs {
  play(() => {
    club = started_club()
    set_profile(club.ann, "1 Ann Street", zone: los_angeles)
    tab = open_in_los_angeles(club.ann, "/account")
    choose_zone(tab, "")
    tab.click("Save")
    expect tab.has_text(css("main"), on_utc)
    tab.reload()
    expect tab.has_text(css("main"), on_utc) and tab.value("Time zone") == "America/Los Angeles"

    is_saved_again = each(false, true)
    if is_saved_again { tab.click("Save") }
    expect tab.has_text(css("main"), "UTC") != is_saved_again
    tab.close()

    // It's 18:00 on Mar 31 in Los Angeles.
    wait_until(on(3, 31))
    wait(16h)
    expect club.days_used() == (if is_saved_again { 30 } else { 31 }, 0)
    if is_saved_again {
      expect claim_win(club, club.bo) fails e and e.message.contains("30 of 30 days")
    }
  })
}

test "a newcomer is offered their browser's zone, which isn't theirs until they save"
    with test_tabs {
  play(() => {
    ((_, id), eve) = (opened(), joined("Eve"))
    tab = open_in_los_angeles(eve, "/account")
    expect tab.has_text(css("main"), on_utc)
    tab.visit("/tournaments/{id}")
    tab.click("Enter")
    expect tab.has_text(css("dialog"), on_utc)
    expect tab.value("Time zone") == "America/Los Angeles" and tab.is_visible("Not saved yet")
    expect eve.send(Server.profile.mine()).zone is none

    tab.type("Postal address", "5 Elm Row")
    tab.click("Save and enter")
    expect tab.is_visible("You're in") and eve.send(Server.profile.mine()).zone == los_angeles
  })
}

table Zone | label: Str            | saved_as: Text? {
  empty    | ""                    | none
  browsers | "America/Los Angeles" | "America/Los_Angeles"
  other    | "Asia/Tokyo"          | "Asia/Tokyo"
}

type ZoneStep = choose(Zone) | save | reload | save_elsewhere(Zone)

// The form names the zone that the clock goes by, and marks any other that's in its field.
fn check_zone_shown(tab: BrowserTab, player: TestClient) {
  saved = player.send(Server.profile.mine()).zone.map(it => it.replace("_", " "))
  midnight = saved.map(it => "midnight in {it}") else "midnight UTC"
  expect tab.has_text(css("main"), "days change at {midnight}.")

  in_field = tab.value("Time zone")
  if not in_field.is_empty() {
    expect tab.is_visible("Not saved yet") == (in_field != saved)
  }
}

fn try_zone_steps(first: Zone, steps: [ZoneStep]) {
  play(() => {
    ann = joined("Ann")
    set_profile(ann, none, zone: first.saved_as)
    tab = open_in_los_angeles(ann, "/account")
    check_zone_shown(tab, ann)
    for step in steps {
      before = ann.send(Server.profile.mine())
      match step {
        :choose(zone) => choose_zone(tab, zone.label)
        :save => tab.click("Save")
        :reload => tab.reload()
        :save_elsewhere(zone) => set_profile(ann, none, zone: zone.saved_as)
      }

      wait(3s)
      check_zone_shown(tab, ann)
      if step is :choose(_) | :reload { expect ann.send(Server.profile.mine()) == before }
    }
  })
}

// Each run takes seconds in Chromium, so the steps are drawn from a few seeds.
test "the form shows no zone as a player's but their clock's, whatever they do" with test_tabs {
  set_time_limit(5m)
  var rng = random.new(each(0..8))
  kinds: List<ZoneStep> = [:save, :save, :reload]
    + Zone.all.flat_map(zone => [ZoneStep.choose(zone), ZoneStep.save_elsewhere(zone)])
  try_zone_steps(Zone.all[rng.below(3)], List.filled_by(20, _ => kinds[rng.below(kinds.size)]))
}

test "Save stays put when leaving the zone's field takes its mark away" with test_tabs {
  try_zone_steps(:other, [
    :choose(:empty), :save_elsewhere(:empty), :save_elsewhere(:other), :save_elsewhere(:empty),
    :save,
  ])
}

// ## A zone that's typed, and not picked

const not_an_option = "Choose one of the options."

test "one press saves a zone's whole name, and other words save nothing" with test_tabs {
  (words, is_whole) = each(("Asia/Tokyo", true), ("tokyo", false), ("Atlantis", false))
  play(() => {
    ann = joined("Ann")
    set_profile(ann, none, zone: los_angeles)
    tab = ann.open_tab("/account")
    tab.type("Postal address", "4 Mill Lane")
    tab.type("Time zone", words)
    expect tab.is_visible(role(:option, "Asia/Tokyo")) == (words != "Atlantis")
    tab.click("Save")

    expect tab.is_visible("Saved.") == is_whole and tab.is_visible(not_an_option) != is_whole
    saved = ann.send(Server.profile.mine())
    if is_whole {
      expect saved == Profile { name: "Ann", address: "4 Mill Lane", zone: "Asia/Tokyo" }
      expect tab.is_visible("Your days change at midnight in Asia/Tokyo.")
    } else {
      expect saved == Profile { name: "Ann", address: none, zone: los_angeles }
    }
  })
}

test "a newcomer who types their zone's whole name enters with one press" with test_tabs {
  play(() => {
    ((_, id), eve) = (opened(), joined("Eve"))
    tab = eve.open_tab("/tournaments/{id}")
    tab.click("Enter")
    tab.type("Postal address", "5 Elm Row")
    tab.type("Time zone", "Asia/Tokyo")
    expect tab.is_visible(role(:option, "Asia/Tokyo"))
    tab.click("Save and enter")
    expect tab.is_visible("You're in") and eve.send(Server.profile.mine()).zone == "Asia/Tokyo"
  })
}

// One has an underscore, one begins another's name, one ends another's, and one heads the list.
const odd_zones: List<Text> = ["America/New_York", "America/Bahia", "UTC", "Africa/Abidjan"]

type Entry = typed | pasted | picked | typed_over_refused_words | finished_offline
type Press = click | tap | enter_key | click_after_leaving

// Each of these puts a zone's whole name in the field, once the list has shown it.
fn enter_zone(tab: BrowserTab, entry: Entry, label: Str, button: Str) {
  match entry {
    :typed => tab.type("Time zone", label)
    :pasted => {
      tab.type("Time zone", "")
      tab.paste("Time zone", label)
    }
    :picked => return choose_zone(tab, label)
    :typed_over_refused_words => {
      tab.type("Time zone", "Atlantis")
      tab.click(button)
      expect tab.is_visible(not_an_option)
      tab.type("Time zone", label)
    }
    :finished_offline => {
      tab.type("Time zone", label[..label.size - 1])
      tab.set_network(:offline, optional: true)
      tab.press(label[label.size - 1..])
      tab.set_network(:ok)
    }
  }

  expect tab.is_visible(role(:option, label))
}

fn press_once(tab: BrowserTab, press: Press, button: Str) {
  match press {
    :click => tab.click(button)
    :tap => tab.tap(button)
    :enter_key => tab.press_in("Time zone", "enter")
    :click_after_leaving => {
      tab.focus("Your name")
      tab.click(button)
    }
  }
}

test "one press saves either form, however its zone was entered and however it's sent"
    with test_tabs {
  set_time_limit(2m)
  (entry, press, is_entering) = (each(Entry.all), each(Press.all), each(false, true))
  zone = odd_zones[(Int(entry) + Int(press)) % odd_zones.size]
  button = if is_entering { "Save and enter" } else { "Save" }
  play(() => {
    ((_, id), eve) = (opened(), joined("Eve"))
    tab = open_in_los_angeles(eve, if is_entering { "/tournaments/{id}" } else { "/account" })
    if is_entering { tab.click("Enter") }
    tab.type("Your name", "Eve Lee")
    tab.type("Postal address", "5 Elm Row")
    enter_zone(tab, entry, zone.replace("_", " "), button)
    expect eve.send(Server.profile.mine()) == Profile { name: "Eve", address: none, zone: none }

    press_once(tab, press, button)
    expect tab.is_visible(if is_entering { "You're in" } else { "Saved." })
    expect eve.send(Server.profile.mine())
      == Profile { name: "Eve Lee", address: "5 Elm Row", zone }
  })
}
