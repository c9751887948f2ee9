// A chain of recasting. Each move gives a role to an actor, and may empty others.
import json { Json }
import ./cast { Cast, may_play }
import ./doubling { can_double, find_clash }
import ./play { ActorId, RoleId }
import ./replays { all_fit, choices_in, fits, gave_up_just_clashes, player_after, those_that_fit }

// A cover is chosen for an empty role. If more time then ends the clash that emptied it, the move
// has to take the role over from its usual actor. Where an earlier move made that clash, it does so
// only while that move stands.
pub type Takeover = after_move_into(RoleId) | always

pub data Choice { role: RoleId, actor: ActorId, takeover: Takeover? = none }

Choice is Json { omits_defaults = true }

// `taken_from` is none if the role was empty.
pub data Move {
  role: RoleId,
  actor: ActorId,
  takeover: Takeover?,
  taken_from: ActorId?,
  gave_up: List<RoleId>,
}

// `start` is the cast before any move, and `cast` is the one after them all.
pub type Chain {
  pub readonly start: Frozen<Cast>,
  pub readonly cast: Cast,
  pub readonly moves: List<Move>,
}
  claim identical(@cast.play, @start.play) and @cast.absent == @start.absent
  // Each move could be made when its turn came, and the cast is just what they lead to.
  claim all_fit(@start.value, choices_in(@moves))
  claim every role: RoleId {
    @cast.players.get(role) == player_after(@start.value, choices_in(@moves), role)
  }
  // What a move says was given up is what its cover held then that clashes with the new role.
  claim every at, move in @moves {
    gave_up_just_clashes(@start.value, choices_in(@moves)[..at], move)
  }
  // It names whoever had the role until then.
  claim every at, move in @moves {
    move.taken_from == player_after(@start.value, choices_in(@moves)[..at], move.role)
  }
  claim every move in @moves {
    every role in move.gave_up { @cast.play.roles.has(role) }
  }
  // No move is undone by a later one, so a chain never goes round in a circle.
  claim every move in @moves { @cast.players.get(move.role) == move.actor }

pub fn Chain.new(take cast: Cast) -> Chain { Chain { start: Frozen.of(cast), cast, moves: [] } }

// Makes saved choices again. The play or the absences may have changed since they were made, so any
// that no longer fit are left out.
pub fn Chain.replay(take cast: Cast, choices: [Choice]) -> Chain {
  claim identical(result.start.value, old cast)
  claim choices_in(result.moves) == those_that_fit(old cast, choices)

  var chain = Chain(cast)
  for at, choice in choices {
    invariant choices_in(chain.moves) == those_that_fit(old cast, choices[..at])

    if chain.can_make(choice) { chain.make(choice) }
  }

  chain
}

// The chain that gives each role that comes up empty to its actor in `players`, if that can be
// done.
pub fn Chain.leading_to(players: Map<RoleId, ActorId>, take start: Cast) -> Chain? {
  claim if result is some(ending) {
    ending.is_finished() and identical(ending.start.value, old start)
  }

  var chain = Chain(start)
  while chain.next_role() is some(role) {
    actor = try players.get(role)
    if not chain.can_cover(actor, role) { return none }
    chain.cover(actor, role)
  }

  chain
}

// The chain as it was after this many moves.
pub fn Chain.first_moves(self, count: Size) -> Chain {
  require count <= @moves.size
  claim identical(result.start, @start)
  claim choices_in(result.moves) == choices_in(@moves)[..count]

  kept = @choices()[..count]
  proof replays.none_is_set_aside(@start.value, kept)
  Chain.replay(copy @start.value, kept)
}

pub fn Chain.choices(self) -> List<Choice> {
  claim result == choices_in(@moves)

  @moves.map(move => Choice { role: move.role, actor: move.actor, takeover: move.takeover })
}

// The position of the move that filled this role.
pub fn Chain.move_into(self, role: RoleId) -> Size? { @moves.find_where(move => move.role == role) }

pub fn Chain.can_cover(self, actor: ActorId, role: RoleId) -> Bool {
  claim result
    == (may_play(@cast.play.value, @cast.absent, actor, role)
      and not @cast.players.has(role)
      and every move in @moves {
        move.actor != actor or can_double(@cast.play.value, role, move.role)
      })

  @can_make(Choice { role, actor })
}

pub fn Chain.can_make(self, choice: Choice) -> Bool {
  claim result == fits(@start.value, choices_in(@moves), choice)

  (role, actor) = (choice.role, choice.actor)
  if @cast.players.has(role) and not @takes_over(choice) { return false }
  @cast.can_offer(actor, role)
    and @moves.all(
      move => move.actor != actor or find_clash(@cast.play.value, role, move.role) is none
    )
}

fn Chain.takes_over(self, choice: Choice) -> Bool {
  takeover = choice.takeover else return false
  if takeover is :after_move_into(cause) and @move_into(cause) is none { return false }
  @move_into(choice.role) is none and @cast.players.get(choice.role) != choice.actor
}

// A move into an empty role. What any move does is claimed of `make`.
pub fn Chain.cover(edit self, actor: ActorId, role: RoleId) {
  proved require @can_cover(actor, role)

  @make(Choice { role, actor })
}

pub fn Chain.make(edit self, choice: Choice) {
  proved require @can_make(choice)

  spec role = choice.role
  spec actor = choice.actor
  claim identical(@start, old @start)
  claim identical(@cast.play, old @cast.play) and @cast.absent == old @cast.absent
  claim @moves.size == old @moves.size + 1 and @moves[..old @moves.size] == old @moves
  claim @moves[old @moves.size].role == role and @moves[old @moves.size].actor == actor

  // The move gives up just those of the cover's own roles that clash with the new one.
  claim every other: RoleId {
    @moves[old @moves.size].gave_up.has(other)
      == ((old @cast.players).get(other) == actor and not can_double(@cast.play.value, role, other))
  }

  // Nobody loses a role unless the move says so, and nobody else gains one.
  claim every other: RoleId {
    spec is_given_up = @moves[old @moves.size].gave_up.has(other)
    if other != role {
      @cast.players.get(other) == if is_given_up { none } else { (old @cast.players).get(other) }
    }
  }

  spec made = choices_in(@moves)
  @moves.push(Move {
    role: choice.role,
    actor: choice.actor,
    takeover: choice.takeover,
    taken_from: @cast.players.get(choice.role),
    gave_up: @cast.must_give_up(choice.actor, choice.role),
  })

  @cast.assign(choice.actor, choice.role)
  prove choices_in(@moves) == made + [choice]
}

pub fn Chain.is_finished(self) -> Bool {
  claim result == every role, _ in @cast.play.roles { @cast.players.has(role) }

  @cast.is_complete()
}

// The empty role to look at next. This follows the latest clash before it goes back to older ones.
pub fn Chain.next_role(self) -> RoleId? {
  // The stage says that the show goes on when this is none.
  claim (result is none) == @is_finished()
  claim if result is some(role) { @cast.play.roles.has(role) and not @cast.players.has(role) }

  for move in reverse @moves {
    if move.gave_up.first_where(role => not @cast.players.has(role)) is some(role) { return role }
  }

  @cast.empty_roles().first()
}
