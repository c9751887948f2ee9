// The holds that are advised for a date.
import ./cast { Cast }
import ./chain { Chain }
import ./hold_search { HoldSearch, usual_after }
import ./play { Holds, max_hold_minutes }
import ./rescue { chain_to }
import ./search { look_ahead }

// With these in place of the date's holds, it could be covered in this many moves.
pub data Plan { holds: Holds, moves: Int }

// If the search stopped early, there may be a better plan, or one where it found none.
pub data HoldAdvice { plan: Plan?, stopped_early: Bool }

// For a date that no chain can cover: the fewest added minutes, then the fewest moves, then the
// latest holds.
pub fn holds_to_save(chain: Chain) -> HoldAdvice {
  roomiest = with_longest_holds(chain.cast)
  if look_ahead(Chain(roomiest)) is :dead_end {
    return HoldAdvice { plan: none, stopped_early: false }
  }

  search = HoldSearch.run(:save_date, Cast.usual(chain.cast.play, chain.cast.absent), roomiest)
  plan = plan_from(search, chain.cast)
  HoldAdvice { plan, stopped_early: search.stopped_early or plan is none }
}

// The one short hold that leaves the fewest moves from the usual cast, if that's fewer than these.
// Ties go to fewer minutes, and then to the later scene.
pub fn hold_to_shorten(chain: Chain, moves: Int) -> HoldAdvice {
  usual = Cast.usual(chain.cast.play, chain.cast.absent)
  search = HoldSearch.run(:shorten_chain(moves), usual, with_longest_holds(usual))

  // A forecast that stopped early may be beaten with no hold at all, and then none is needed.
  var plan = plan_from(search, usual)
  if plan?.holds == usual.play.holds { plan = none }
  HoldAdvice { plan, stopped_early: search.stopped_early }
}

// The usual cast, if the show waited as long as it may after every scene.
fn with_longest_holds(cast: Cast) -> Cast {
  longest: Holds = Map.of(cast.play.scenes, scene => (scene.id, max_hold_minutes))
  Cast.usual(cast.play.with_holds(longest), cast.absent)
}

// The search only proposes a cast. The moves are counted by making them, as the stage manager
// would.
fn plan_from(search: HoldSearch, cast: Cast) -> Plan? {
  proposal = try search.best
  ending = try chain_to(proposal.players, usual_after(cast, proposal.added))
  Plan { holds: ending.cast.play.holds, moves: ending.moves.size }
}
