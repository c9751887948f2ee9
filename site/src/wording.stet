// Phrases that several screens share.
import locale
import ./rules/chain { Chain }
import ./rules/doubling { Rush, own_rush }
import ./rules/play { ActorId, Play, RoleId }

pub fn actor_names(play: Play, actors: [ActorId]) -> Text {
  locale.list(actors.map(actor => play.actor_name(actor)))
}

pub fn role_names(play: Play, roles: [RoleId]) -> Text {
  locale.list(roles.map(role => play.role_name(role)))
}

// This follows "The" or "Risi’s".
pub fn rushed_change(play: Play, rush: Rush) -> Text {
  "change before {play.scenes[rush.enters].title} needs {rush.needs} min, and would get {rush.has}."
}

// Why nobody can play a role, if that's so.
pub fn why_unplayable(play: Play, role: RoleId) -> Text? {
  "{play.role_name(role)}’s {rushed_change(play, try own_rush(play, role))}"
}

pub fn progress(chain: Chain) -> Text {
  if chain.is_finished() {
    return if chain.moves.is_empty() { "Usual cast" } else { "Covered" }
  }

  "{chain.cast.empty_roles().size.with_noun("role", "roles")} empty"
}

// If a search stopped early, the chain that it found may not be the shortest.
pub fn move_count(moves: Int, is_shortest: Bool) -> Text {
  "{if is_shortest { "" } else { "at most " }}{moves.with_noun("move", "moves")}"
}
