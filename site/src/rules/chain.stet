// A chain of recasting. Each move fills an empty role, and may empty others.
import ./cast { Cast }
import ./doubling { can_double, find_clash }
import ./play { ActorId, RoleId, has_learned }

pub data Choice { role: RoleId, actor: ActorId }
pub data Move { role: RoleId, actor: ActorId, gave_up: List<RoleId> }

pub type Chain { pub readonly cast: Cast, pub readonly moves: List<Move> }
  // No move is undone by a later one, so a chain never goes round in a circle.
  claim every move in @moves { @cast.players.get(move.role) == move.actor }

pub fn Chain.new(take cast: Cast) -> Chain { Chain { cast, moves: [] } }

// Makes saved choices again. The play or the absences may have changed since they were made, so any
// that no longer fit are left out.
pub fn Chain.replay(take cast: Cast, choices: [Choice]) -> Chain {
  var chain = Chain(cast)
  for choice in choices {
    if chain.can_cover(choice.actor, choice.role) { chain.cover(choice.actor, choice.role) }
  }

  chain
}

pub fn Chain.choices(self) -> List<Choice> {
  @moves.map(move => Choice { role: move.role, actor: move.actor })
}

// The position of the move that filled this role.
pub fn Chain.move_into(self, role: RoleId) -> Size? { @moves.find_where(move => move.role == role) }

pub fn Chain.can_cover(self, actor: ActorId, role: RoleId) -> Bool {
  claim result
    == (has_learned(@cast.play.value, actor, role)
      and not @cast.absent.has(actor)
      and not @cast.players.has(role)
      and every move in @moves {
        move.actor != actor or can_double(@cast.play.value, role, move.role)
      })

  if @cast.players.has(role) or not @cast.can_offer(actor, role) { return false }
  @moves.all(move => move.actor != actor or find_clash(@cast.play.value, role, move.role) is none)
}

pub fn Chain.cover(edit self, actor: ActorId, role: RoleId) {
  proved require @can_cover(actor, role)
  claim identical(@cast.play, old @cast.play) and @cast.absent == old @cast.absent
  claim @moves.size == old @moves.size + 1 and @moves[..old @moves.size] == old @moves
  claim @moves[old @moves.size].role == role and @moves[old @moves.size].actor == actor

  // The move gives up just those of the cover's own roles that clash with the new one.
  claim every other: RoleId {
    @moves[old @moves.size].gave_up.has(other)
      == ((old @cast.players).get(other) == actor and not can_double(@cast.play.value, role, other))
  }

  // Nobody loses a role unless the move says so, and nobody else gains one.
  claim every other: RoleId {
    spec is_given_up = @moves[old @moves.size].gave_up.has(other)
    if other != role {
      @cast.players.get(other) == if is_given_up { none } else { (old @cast.players).get(other) }
    }
  }

  gave_up = @cast.must_give_up(actor, role)
  @cast.assign(actor, role)
  @moves.push(Move { role, actor, gave_up })
}

pub fn Chain.is_finished(self) -> Bool {
  claim result == every role, _ in @cast.play.roles { @cast.players.has(role) }

  @cast.is_complete()
}

// The empty role to look at next. This follows the latest clash before it goes back to older ones.
pub fn Chain.next_role(self) -> RoleId? {
  for move in reverse @moves {
    if move.gave_up.first_where(role => not @cast.players.has(role)) is some(role) { return role }
  }

  @cast.empty_roles().first()
}
