// How the emails about postmarks may be queued, and turned off or on. `State.rules` enforces these
// on every change, and says how they're written.
import server/saved_state { Tx }
import ./game_rules { owner_id }
import ./saved_game { Game }
import ./state { State }

pub fn enforce(before: State, after: State, edit tx: Tx) {
  only_own_choice = tx.keeps_rule(
    "only a player turns their own alerts off or on",
    after.alert_choices.all_changes(before.alert_choices, (id, _, _) => id == tx.user_id),
  )
  proved require only_own_choice

  no_unwanted_alert = tx.keeps_rule(
    "no alert is made for a player who has turned them off",
    after.alerts.all_changes(before.alerts, (_, was, now) => {
      was is not none or now is not some(alert) or before.alert_choices.get(alert.to_id) != false
    }),
  )
  proved require no_unwanted_alert

  // No date is erased, so a postmark is only logged once.
  alert_comes_with_postmark = tx.keeps_rule(
    "an alert is made as its postmark is logged, for the other player",
    after.alerts.all_changes(before.alerts, ((game_id, slot), was, now) => {
      alert = now else return true
      if was is some(earlier) { return alert.to_id == earlier.to_id }
      (some(old_game), some(new_game)) =
        (before.games.get(game_id), after.games.get(game_id)) else return false
      may_alert(old_game, new_game, slot, alert.to_id)
    }),
  )
  proved require alert_comes_with_postmark
}

// Whether the postmark in `slot` has just been logged, and its letter is to this player.
fn may_alert(was: Game, now: Game, slot: Int, to_id: Str) -> Bool {
  slot % 2 == 1 and was.dates.size <= slot < now.dates.size and owner_id(was, slot + 1) == to_id
}
