// Phrases that several screens share.
import locale
import ./rules/chain { Chain }
import ./rules/play { ActorId, Play, RoleId }

pub fn actor_names(play: Play, actors: [ActorId]) -> Text {
  locale.list(actors.map(actor => play.actor_name(actor)))
}

pub fn role_names(play: Play, roles: [RoleId]) -> Text {
  locale.list(roles.map(role => play.role_name(role)))
}

pub fn progress(chain: Chain) -> Text {
  if chain.is_finished() {
    return if chain.moves.is_empty() { "Usual cast" } else { "Covered" }
  }

  "{chain.cast.empty_roles().size.with_noun("role", "roles")} empty"
}
