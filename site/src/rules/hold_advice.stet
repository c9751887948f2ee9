// The holds that are advised for a date.
import ./cast { Cast, is_usual, keeps_rules }
import ./chain { Chain }
import ./hold_search { HoldSearch }
import ./more_time { more_time_breaks_no_rule, shortens_no_hold }
import ./play { ActorId, Holds, Play, RoleId, max_hold_minutes }
import ./search { look_ahead }
import ./shortfalls { usual_after }

// With these in place of the date's holds, it could be covered in this many moves.
pub data Plan { holds: Holds, moves: Int }

// If the search stopped early, there may be a better plan, or one where it found none.
pub data HoldAdvice { plan: Plan?, stopped_early: Bool }

// With the plan's holds and no other change, a chain of just that many moves leads from the usual
// cast to a full one. None of the date's holds is taken away or shortened.
spec fn covers_date(plan: Plan, play: Play, absent: [ActorId]) -> Bool {
  shortens_no_hold(plan.holds, play.holds) and any ending: Chain {
    identical(ending.cast.play.value, Play { ..play, holds: plan.holds })
      and ending.cast.absent == absent
      and is_usual(ending.start.value)
      and ending.is_finished()
      and ending.moves.size == plan.moves
  }
}

// Whatever the holds, no full cast keeps the rules.
spec fn is_beyond_holds(play: Play, absent: [ActorId]) -> Bool {
  every holds: Holds {
    every players: Map<RoleId, ActorId> {
      not (keeps_rules(Play { ..play, holds }, absent, players)
        and every role, _ in play.roles { players.has(role) })
    }
  }
}

// For a date that no chain can cover: the fewest added minutes, then the fewest moves, then the
// latest holds.
pub fn holds_to_save(chain: Chain) -> HoldAdvice {
  claim if result.plan is some(plan) { covers_date(plan, chain.cast.play.value, chain.cast.absent) }

  // Nobody is told to give up a date that holds could save.
  claim result.plan is not none
    or result.stopped_early
    or is_beyond_holds(chain.cast.play.value, chain.cast.absent)

  roomiest = with_longest_holds(chain.cast)
  if look_ahead(Chain(roomiest)) is :dead_end {
    proof longest_holds_are_best(chain.cast.play.value, roomiest.play.value, chain.cast.absent)
    return HoldAdvice { plan: none, stopped_early: false }
  }

  search = HoldSearch.run(:save_date, Cast.usual(chain.cast.play, chain.cast.absent), roomiest)
  plan = plan_from(search, chain.cast)
  HoldAdvice { plan, stopped_early: search.stopped_early or plan is none }
}

// The one short hold that leaves the fewest moves from the usual cast, if that's fewer than these.
// Ties go to fewer minutes, and then to the later scene.
pub fn hold_to_shorten(chain: Chain, moves: Int) -> HoldAdvice {
  claim if result.plan is some(plan) { covers_date(plan, chain.cast.play.value, chain.cast.absent) }

  usual = Cast.usual(chain.cast.play, chain.cast.absent)
  search = HoldSearch.run(:shorten_chain(moves), usual, with_longest_holds(usual))

  // A forecast that stopped early may be beaten with no hold at all, and then none is needed.
  var plan = plan_from(search, usual)
  if plan?.holds == usual.play.holds { plan = none }
  HoldAdvice { plan, stopped_early: search.stopped_early }
}

// The usual cast, if the show waited as long as it may after every scene.
fn with_longest_holds(cast: Cast) -> Cast {
  claim has_longest_holds(result.play.value, cast.play.value) and result.absent == cast.absent

  longest: Holds = Map.of(cast.play.scenes, scene => (scene.id, max_hold_minutes))
  Cast.usual(cast.play.with_holds(longest), cast.absent)
}

spec fn has_longest_holds(roomiest: Play, play: Play) -> Bool {
  identical(roomiest, Play { ..play, holds: roomiest.holds })
    and every scene in play.scenes { roomiest.holds.get(scene.id) == max_hold_minutes }
}

// A cast that works with any holds works with the longest.
proof fn longest_holds_are_best(play: Play, roomiest: Play, absent: [ActorId]) {
  require has_longest_holds(roomiest, play)
  claim every holds: Holds {
    every players: Map<RoleId, ActorId> {
      if keeps_rules(Play { ..play, holds }, absent, players) {
        keeps_rules(roomiest, absent, players)
      }
    }
  } by {
    if keeps_rules(Play { ..play, holds }, absent, players) {
      more_time_breaks_no_rule(roomiest, Play { ..play, holds }, absent, players)
    }
  }
}

// The search only proposes a cast. The moves are counted by making them, as the stage manager
// would.
fn plan_from(search: HoldSearch, cast: Cast) -> Plan? {
  claim if result is some(plan) { covers_date(plan, cast.play.value, cast.absent) }

  proposal = try search.best
  ending = try Chain.leading_to(proposal.players, usual_after(cast, proposal.added))
  Plan { holds: ending.cast.play.holds, moves: ending.moves.size }
}
