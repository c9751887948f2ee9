// Giving a covered date more time. Only the clock may change.
import ./chain { Chain }

// If every role had an actor, everyone still has their roles.
pub spec fn keeps_full_cast(before: Chain, after: Chain) -> Bool {
  if before.is_finished() {
    every role, actor in before.cast.players { after.cast.players.get(role) == actor }
  }
}
