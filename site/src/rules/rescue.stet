// What to do about a chain that can't be finished.
import ./cast { Cast, is_usual, keeps_rules }
import ./chain { Chain }
import ./play { ActorId, Play, Role, RoleId }
import ./search { look_ahead, shared_effort }

// If this actor learned this role, the date could be covered in this many moves. If the search
// stopped early, fewer may do.
pub data Lesson { actor: ActorId, role: RoleId, moves: Int, is_shortest: Bool }

// No full cast keeps the rules and the chain's first `count` moves. With a count of 0, no full cast
// keeps the rules at all.
spec fn is_lost_after(chain: Chain, count: Int) -> Bool {
  every players: Map<RoleId, ActorId> {
    not (keeps_rules(chain.cast.play.value, chain.cast.absent, players)
      and (every role, _ in chain.cast.play.roles { players.has(role) })
      and (every at in 0..count { players.get(chain.moves[at].role) == chain.moves[at].actor }))
  }
}

// The position of the move that led to a dead end. It's none if the date was lost before any move.
pub fn wrong_turn(chain: Chain) -> Size? {
  // Nobody is told to take back a move that could have stayed, or to give up a date that could be
  // saved.
  claim if is_lost_after(chain, chain.moves.size) {
    match result {
      some(position) => position < chain.moves.size and is_lost_after(chain, position + 1)
      none => is_lost_after(chain, 0)
    }
  }

  // Nor does going back lead to another chain that the page calls a dead end.
  claim if result is some(position) {
    position < chain.moves.size and look_ahead(chain.first_moves(position)) is not :dead_end
  }

  for kept in reverse 0..chain.moves.size {
    invariant if is_lost_after(chain, chain.moves.size) { is_lost_after(chain, kept) }

    if look_ahead(chain.first_moves(kept)) is not :dead_end { return kept }
  }

  none
}

// `taught` is the same play, except that the actor knows the role.
spec fn is_taught(taught: Play, play: Play, actor: ActorId, role: RoleId) -> Bool {
  identical(taught, Play { ..play, roles: taught.roles })
    and taught.roles.keys() == play.roles.keys()
    and every id, before in play.roles {
      taught.roles.get(id) is some(after)
        and after == Role { ..before, known_by: after.known_by }
        and after.known_by == if id == role { before.known_by + [actor] } else { before.known_by }
    }
}

// After the lesson, a chain of just that many moves leads from the usual cast to a full one.
spec fn saves_date(lesson: Lesson, play: Play, absent: [ActorId]) -> Bool {
  any ending: Chain {
    is_taught(ending.cast.play.value, play, lesson.actor, lesson.role)
      and ending.cast.absent == absent
      and is_usual(ending.start.value)
      and ending.is_finished()
      and ending.moves.size == lesson.moves
  }
}

// For each role that an absence leaves empty, the best person to learn it, if that alone would save
// the date.
pub fn lessons(chain: Chain) -> List<Lesson> {
  claim every lesson in result {
    saves_date(lesson, chain.cast.play.value, chain.cast.absent)
      and not chain.cast.absent.has(lesson.actor)
  }

  usual = Cast.usual(chain.cast.play, chain.cast.absent)
  present = usual.play.actors.keys().filter(actor => not usual.absent.has(actor))
  empty = usual.empty_roles()
  effort = shared_effort(empty.size * present.size)
  empty.filter_map(role => {
    present
      .filter_map(actor => try_lesson(usual, actor, role, effort))
      .min_by(lesson => lesson.moves)
  })
}

fn try_lesson(cast: Cast, actor: ActorId, role: RoleId, effort: Size) -> Lesson? {
  claim if result is some(lesson) {
    lesson.actor == actor and saves_date(lesson, cast.play.value, cast.absent)
  }

  var play = copy cast.play.value
  play.roles[role].known_by.push(actor)
  chain = Chain(Cast.usual(Frozen.of(play), cast.absent))
  :finishes(ending, is_shortest) = look_ahead(chain, effort: effort) else return none
  Lesson { actor, role, moves: ending.moves.size, is_shortest }
}
