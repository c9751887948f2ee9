// What it means to finish a chain, and the lemmas which show that the search misses no way to do
// so. Nothing here is compiled into the page.
import ./cast { keeps_rules }
import ./chain { Chain }
import ./doubling { can_double }
import ./play { ActorId, RoleId }
import ./replays { choices_in }

// Whether `players` is a full cast that keeps the rules, and the moves that have been made.
pub spec fn completes(players: Map<RoleId, ActorId>, chain: Chain) -> Bool {
  keeps_rules(chain.cast.play.value, chain.cast.absent, players)
    and (every role, _ in chain.cast.play.roles { players.has(role) })
    and (every move in chain.moves { players.get(move.role) == move.actor })
}

pub spec fn changes(players: Map<RoleId, ActorId>, chain: Chain, role: RoleId) -> Bool {
  chain.cast.players.get(role) != players.get(role)
}

// How many roles have to change hands to get from the chain's cast to `players`.
pub spec fn changes_to(players: Map<RoleId, ActorId>, chain: Chain) -> Int {
  chain.cast.play.roles.keys().count(role => changes(players, chain, role))
}

pub spec fn continues(longer: Chain, chain: Chain) -> Bool {
  identical(longer.start, chain.start)
    and identical(longer.cast.play, chain.cast.play)
    and longer.cast.absent == chain.cast.absent
    and longer.moves.size >= chain.moves.size
    and longer.moves[..chain.moves.size] == chain.moves
}

pub spec fn finishes(ending: Chain, chain: Chain) -> Bool {
  continues(ending, chain)
    and every role, _ in ending.cast.play.roles { ending.cast.players.has(role) }
}

// What's proved of every full cast holds of every way to finish the chain too, since each role that
// changes hands takes a move.
pub proof fn each_change_takes_a_move(ending: Chain, chain: Chain) {
  require finishes(ending, chain)
  claim completes(ending.cast.players, chain)
  claim chain.moves.size + changes_to(ending.cast.players, chain) <= ending.moves.size

  spec made = choices_in(ending.moves)
  prove made[..chain.moves.size] == choices_in(chain.moves)
  spec filled = made[chain.moves.size..].map(choice => choice.role)
  spec changed =
    chain.cast.play.roles.keys().filter(role => changes(ending.cast.players, chain, role))
  prove every role in changed { filled.has(role) } by {
    replays.only_a_choice_fills(chain.start.value, made, chain.moves.size, role)
  }

  pigeonhole(changed, role => role, filled)
}

pub proof fn empty_roles_are_changes(chain: Chain) {
  claim every players: Map<RoleId, ActorId> {
    if completes(players, chain) { chain.cast.empty_roles().size <= changes_to(players, chain) }
  }
}

// Whoever plays an empty role in a full cast is free to cover it now.
pub proof fn right_cover_is_open(chain: Chain, role: RoleId) {
  require chain.cast.play.roles.has(role) and not chain.cast.players.has(role)
  claim every players: Map<RoleId, ActorId> {
    if completes(players, chain) {
      players.get(role) is some(actor) and chain.can_cover(actor, role)
    }
  }
}

// That move is one change nearer to the full cast, since the roles that it empties had to change
// hands anyway.
pub proof fn right_cover_is_one_change(chain: Chain, next: Chain, actor: ActorId, role: RoleId) {
  require chain.cast.play.roles.has(role) and not chain.cast.players.has(role)
  require continues(next, chain) and next.moves.size == chain.moves.size + 1
  require next.moves[chain.moves.size].role == role and next.moves[chain.moves.size].actor == actor
  require every other: RoleId {
    spec held = chain.cast.players.get(other)
    spec is_given_up = held == actor and not can_double(chain.cast.play.value, role, other)
    other == role or next.cast.players.get(other) == if is_given_up { none } else { held }
  }

  claim every players: Map<RoleId, ActorId> {
    if completes(players, chain) and players.get(role) == actor {
      completes(players, next) and changes_to(players, next) == changes_to(players, chain) - 1
    }
  } by {
    spec roles = chain.cast.play.roles.keys()
    if roles.find(role) is some(position) {
      count_differs_at(
        roles,
        position,
        it => changes(players, chain, it),
        it => changes(players, next, it),
      )
    }
  }
}
