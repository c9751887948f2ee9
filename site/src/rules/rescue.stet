// What to do about a chain that can't be finished.
import ./cast { Cast }
import ./chain { Chain }
import ./play { ActorId, RoleId }
import ./search { look_ahead, shared_effort }

// If this actor learned this role, the date could be covered in this many moves.
pub data Lesson { actor: ActorId, role: RoleId, moves: Int }

// The position of the move that led to a dead end. It's none if the date was lost before any move.
pub fn wrong_turn(chain: Chain) -> Size? {
  usual = Cast.usual(chain.cast.play, chain.cast.absent)
  choices = chain.choices()
  for kept in reverse 0..choices.size {
    if look_ahead(Chain.replay(copy usual, choices[..kept])) is not :dead_end { return kept }
  }

  none
}

// For each role that an absence leaves empty, the best person to learn it, if that alone would save
// the date.
pub fn lessons(chain: Chain) -> List<Lesson> {
  usual = Cast.usual(chain.cast.play, chain.cast.absent)
  present = usual.play.actors.keys().filter(actor => not usual.absent.has(actor))
  empty = usual.empty_roles()
  effort = shared_effort(empty.size * present.size)
  empty.filter_map(role => {
    present
      .filter_map(actor => try_lesson(usual, actor, role, effort))
      .min_by(lesson => lesson.moves)
  })
}

fn try_lesson(cast: Cast, actor: ActorId, role: RoleId, effort: Size) -> Lesson? {
  var play = copy cast.play.value
  play.roles[role].known_by.push(actor)
  chain = Chain(Cast.usual(Frozen.of(play), cast.absent))
  :finishes(ending, _) = look_ahead(chain, effort: effort) else return none
  Lesson { actor, role, moves: ending.moves.size }
}
