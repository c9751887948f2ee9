// What to do about a chain that can't be finished.
import ./cast { Cast, is_usual, keeps_rules }
import ./chain { Chain }
import ./play { ActorId, Play, Role, RoleId }
import ./search { Search, look_ahead, shared_effort, usual_effort }

// If this actor learned this role, the date could be covered in this many moves. If the search
// stopped early, fewer may do.
pub data Lesson { actor: ActorId, role: RoleId, moves: Int, is_shortest: Bool }

// A lesson may have been missed if any search stopped early.
pub data Lessons { found: List<Lesson>, may_have_missed: Bool }

// No full cast keeps the rules and the chain's first `count` moves. With a count of 0, no full cast
// keeps the rules at all.
spec fn is_lost_after(chain: Chain, count: Int) -> Bool {
  every players: Map<RoleId, ActorId> {
    not (keeps_rules(chain.cast.play.value, chain.cast.absent, players)
      and (every role, _ in chain.cast.play.roles { players.has(role) })
      and (every at in 0..count { players.get(chain.moves[at].role) == chain.moves[at].actor }))
  }
}

// The position of the move that led to a dead end. It's none if the date was lost before any move.
pub fn wrong_turn(chain: Chain) -> Size? {
  // Nobody is told to take back a move that could have stayed, or to give up a date that could be
  // saved.
  claim if is_lost_after(chain, chain.moves.size) {
    match result {
      some(position) => position < chain.moves.size and is_lost_after(chain, position + 1)
      none => is_lost_after(chain, 0)
    }
  }

  // Nor does going back lead to another chain that the page calls a dead end.
  claim if result is some(position) {
    position < chain.moves.size and look_ahead(chain.first_moves(position)) is not :dead_end
  }

  for kept in reverse 0..chain.moves.size {
    invariant if is_lost_after(chain, chain.moves.size) { is_lost_after(chain, kept) }

    if look_ahead(chain.first_moves(kept)) is not :dead_end { return kept }
  }

  none
}

// `taught` is the same play, except that the actor knows the role.
spec fn is_taught(taught: Play, play: Play, actor: ActorId, role: RoleId) -> Bool {
  identical(taught, Play { ..play, roles: taught.roles })
    and taught.roles.keys() == play.roles.keys()
    and every id, before in play.roles {
      taught.roles.get(id) is some(after)
        and after == Role { ..before, known_by: after.known_by }
        and after.known_by == if id == role { before.known_by + [actor] } else { before.known_by }
    }
}

// After the lesson, a chain of just that many moves leads from the usual cast to a full one.
spec fn saves_date(lesson: Lesson, play: Play, absent: [ActorId]) -> Bool {
  any ending: Chain {
    is_taught(ending.cast.play.value, play, lesson.actor, lesson.role)
      and ending.cast.absent == absent
      and is_usual(ending.start.value)
      and ending.is_finished()
      and ending.moves.size == lesson.moves
  }
}

// For a date that no chain can cover, the best person to learn each role, if that alone would save
// it. The fewest moves come first, and ties follow the order of the roles and of the company.
pub fn lessons(chain: Chain) -> Lessons {
  claim every lesson in result.found {
    saves_date(lesson, chain.cast.play.value, chain.cast.absent)
      and not chain.cast.absent.has(lesson.actor)
  }

  claim every at in 1..result.found.size { result.found[at - 1].moves <= result.found[at].moves }

  usual = Cast.usual(chain.cast.play, chain.cast.absent)

  // A lesson in a role that this search never came to would leave all its dead ends as they are.
  lost = Search.run(Chain(usual), usual_effort)
  var budget = Budget {
    left: effort_for_lessons(usual.play.value),
    least: shared_effort(lost.roles_tried.size * usual.play.actors.size),
    ran_out: lost.stopped_early,
  }

  var found = List<Lesson>()
  for role in lost.roles_tried {
    if best_lesson(usual, role, edit budget) is some(lesson) { found.push(lesson) }
  }

  order = usual.play.roles.keys()
  found.sort_by(lesson => (lesson.moves, order.find(lesson.role) else panic("it's in the play")))
  Lessons { found, may_have_missed: budget.ran_out }
}

fn best_lesson(usual: Cast, role: RoleId, edit budget: Budget) -> Lesson? {
  claim if result is some(lesson) {
    saves_date(lesson, usual.play.value, usual.absent) and not usual.absent.has(lesson.actor)
  }

  // The date is lost unless the learner takes the role, so each search starts with that move. That
  // spares it the dead ends, and it doesn't matter then who else has learned the role.
  learners = usual.play.actors.keys().filter(actor => not usual.play.knows(actor, role))
  var open = after_teaching(usual, role, learners)
  open.vacate(role)
  start = Chain(open)

  var saving = List<Lesson>()
  for actor in learners {
    if not start.can_cover(actor, role) { continue }
    var next = copy start
    next.cover(actor, role)
    if lesson_from(budget.search(next), usual, actor, role) is some(lesson) { saving.push(lesson) }
  }

  saving.min_by(lesson => lesson.moves)
}

// The search only proposes a cast. The moves are counted by making them, as the stage manager
// would.
fn lesson_from(search: Search, usual: Cast, actor: ActorId, role: RoleId) -> Lesson? {
  claim if result is some(lesson) {
    lesson.actor == actor and saves_date(lesson, usual.play.value, usual.absent)
  }

  ending =
    try Chain.leading_to((try search.best).cast.players, after_teaching(usual, role, [actor]))
  Lesson { actor, role, moves: ending.moves.size, is_shortest: not search.stopped_early }
}

// The usual cast, once these actors have learned the role.
fn after_teaching(cast: Cast, role: RoleId, actors: [ActorId]) -> Cast {
  var play = copy cast.play.value
  play.roles[role].known_by.extend(actors)
  Cast.usual(Frozen.of(play), cast.absent)
}

// The tries that all of a date's lessons share. Each search gets at least `least`.
type Budget { left: Size, least: Size, ran_out: Bool }

// A play of the sample's size gets 100,000 tries, which take under two seconds. A larger one's are
// slower, so it gets fewer.
fn effort_for_lessons(play: Play) -> Size {
  sample_size = 20 * 12
  100_000 * sample_size / max(play.roles.size * play.scenes.size, sample_size)
}

fn Budget.search(edit self, chain: Chain) -> Search {
  // A tangled search has to leave something for the rest.
  effort = max(@left / 3, @least)
  search = Search.run(chain, effort)
  @left = max(@left - (effort - search.effort_left), 0)
  if search.stopped_early { @ran_out = true }
  search
}
