// How a user's name, postal address and time zone may change. `State.rules` enforces these on every
// change, and says how they're written.
import server/saved_state { Tx }
import ./roles { Role }
import ./state { State }

pub fn enforce(before: State, after: State, edit tx: Tx) {
  tx.guard_rule(
    "only a director can set someone else's name",
    after.names.all_changes(before.names, (id, _, _) => id == tx.user_id)
      or tx.role >= Role.director.rank(),
  )

  only_own_profile = tx.keeps_rule(
    "only its owner sets an address or a time zone",
    after.addresses.all_changes(before.addresses, (id, _, _) => id == tx.user_id)
      and after.zones.all_changes(before.zones, (id, _, _) => id == tx.user_id),
  )
  proved require only_own_profile

  // Their opponent's clock would run with nowhere to write to.
  address_stays_during_play = tx.keeps_rule(
    "a player keeps an address while they have a game in play",
    after.addresses.all_changes(before.addresses, (id, _, now) => {
      now is not none or not after.is_playing(id)
    }),
  )
  proved require address_stays_during_play
}
