// Looks ahead from a chain for the shortest way to finish it.
import ./chain { Chain }
import ./doubling { find_clash }
import ./endings { changes_to, completes, continues }
import ./play { ActorId, RoleId }

// Finishing a chain is as hard as coloring a graph, so a search stops after trying this many moves.
pub const usual_effort = 2000

// If the search stopped early, the ending that it found may not be the shortest.
pub type Outlook = finishes(ending: Chain, is_shortest: Bool) | dead_end | unknown

// The effort for each of several searches whose answers are shown together.
pub fn shared_effort(searches: Size) -> Size {
  min(usual_effort, 2 * usual_effort / max(searches, 1))
}

pub fn look_ahead(chain: Chain, effort: Size = usual_effort) -> Outlook {
  claim if result is :finishes(ending, _) { ending.is_finished() and continues(ending, chain) }
  claim if result is :dead_end {
    every players: Map<RoleId, ActorId> { not completes(players, chain) }
  }

  claim if result is :finishes(ending, true) {
    every players: Map<RoleId, ActorId> {
      if completes(players, chain) {
        ending.moves.size <= chain.moves.size + changes_to(players, chain)
      }
    }
  }

  Search.run(chain, effort).outlook()
}

// `roles_tried` are those whose covers it looked for, in the order that it came to them.
pub type Search {
  pub readonly effort_left: Size,
  pub readonly stopped_early: Bool = false,
  pub readonly best: Chain? = none,
  pub readonly roles_tried: Set<RoleId> = Set(),
  facts: Map<RoleId, RoleFacts> = Map(),
}

pub fn Search.run(chain: Chain, effort: Size) -> Search {
  var search = Search { effort_left: effort }
  search.explore(chain)
  search
}

fn Search.outlook(self) -> Outlook {
  if @best is some(ending) { return :finishes(ending, not @stopped_early) }
  if @stopped_early { :unknown } else { :dead_end }
}

// Whether the search has found an ending with no more than this many moves.
spec fn has_found(best: Chain?, moves: Int) -> Bool {
  best is some(ending) and ending.moves.size <= moves
}

fn Search.explore(edit self, chain: Chain) {
  claim identical(@best, old @best)
    or (@best is some(ending) and ending.is_finished() and continues(ending, chain))
  claim if old @best is some(earlier) { has_found(@best, earlier.moves.size) }
  claim if old @stopped_early { @stopped_early }
  claim @stopped_early or every players: Map<RoleId, ActorId> {
    if completes(players, chain) {
      has_found(@best, chain.moves.size + changes_to(players, chain))
    }
  }

  // Each empty role takes at least one move.
  empty = chain.cast.empty_roles()
  proof endings.empty_roles_are_changes(chain)
  if @best is some(ending) and ending.moves.size <= chain.moves.size + empty.size { return }

  // The role that has the fewest covers is the quickest to show a dead end.
  role = empty.min_by(role => count_open_covers(edit @facts, chain, role)) else {
    @best = chain
    return
  }

  @roles_tried.add(role)

  // Trying the least disruptive cover first finds a short ending early, which rules out the most.
  covers = open_covers(chain, role).sorted_by(actor => chain.cast.must_give_up(actor, role).size)
  proof endings.right_cover_is_open(chain, role)
  for at, actor in covers {
    invariant @stopped_early or every players: Map<RoleId, ActorId> {
      if completes(players, chain) and covers[..at].any(tried => players.get(role) == tried) {
        has_found(@best, chain.moves.size + changes_to(players, chain))
      }
    }

    if @effort_left == 0 {
      @stopped_early = true
      return
    }

    @effort_left -= 1
    var next = copy chain
    next.cover(actor, role)
    proof endings.right_cover_is_one_change(chain, next, actor, role)
    @explore(next)
  }
}

fn open_covers(chain: Chain, role: RoleId) -> List<ActorId> {
  claim every actor: ActorId { result.has(actor) == chain.can_cover(actor, role) }

  chain.cast.covers_for(role).filter(actor => chain.can_cover(actor, role))
}

// What a search has found out about a role, which no move can change.
data RoleFacts { covers: List<ActorId>, clashes_with: Map<RoleId, Bool> = Map() }

// The size of `open_covers` for an empty role. Finding the same clashes again was most of a
// search's time. This only chooses which role to try first, so no claim rests on it.
fn count_open_covers(edit facts: Map<RoleId, RoleFacts>, chain: Chain, role: RoleId) -> Size {
  if not facts.has(role) {
    facts[role] = RoleFacts { covers: chain.cast.covers_for(role) }
  }

  edit known = facts[role]
  var open = copy known.covers
  for move in chain.moves {
    at = open.find(move.actor) else continue
    if not known.clashes_with.has(move.role) {
      known.clashes_with[move.role] = find_clash(chain.cast.play.value, role, move.role) is not none
    }

    if known.clashes_with[move.role] { _ = open.swap_remove(at) }
  }

  open.size
}
