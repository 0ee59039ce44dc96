// Matching a tournament's players with its `contacts`, which tell apart players with equal names.
// The list is empty for anyone but the tournament's director.
import ../../src/account { Contact, Player }
import ./wording

pub fn email_of(player: Player, contacts: [Contact]) -> Text? { find(player, contacts)?.email }

// As in "Ann (ann@example.com)", or just "Ann" if the viewer isn't sent her address.
pub fn label(player: Player, contacts: [Contact]) -> Text {
  find(player, contacts).map(it => wording.contact(it)) else player.name
}

fn find(player: Player, contacts: [Contact]) -> Contact? {
  contacts.first_where(it => it.id == player.id)
}
