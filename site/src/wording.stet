// The phrases that several screens use.
import locale
import time { Date }
import ../../src/account { Contact }
import ../../src/saved_tournament { Terms }
import ../../src/tournaments { Listing }

pub fn days(count: Int) -> Text { count.with_noun("day", "days") }

pub fn days_ago(count: Int) -> Text {
  match count {
    0 => "today"
    1 => "yesterday"
    else => "{count} days ago"
  }
}

pub fn contact(person: Contact) -> Text { "{person.name} ({person.email})" }

pub fn on_leave(until: Date) -> Text { "On leave until {locale.date(until)}" }

pub fn terms(agreed: Terms) -> Text {
  format = if agreed.format is :double { "Double round robin" } else { "Round robin" }
  leave = if agreed.leave_days > 0 { " · {days(agreed.leave_days)} of leave a year" } else { "" }
  "{format} · {days(agreed.allowance)} per ten moves{leave}"
}

pub fn places(listing: Listing) -> Text {
  "{listing.entrants.size} of {listing.terms.places} places taken"
}

// Writes a score that's counted in quarters, as in "2½".
pub fn points(quarters: Int) -> Text {
  fraction = ["", "¼", "½", "¾"][quarters % 4]
  if 0 < quarters < 4 { fraction } else { "{quarters / 4}{fraction}" }
}
