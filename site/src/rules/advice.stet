// The covers that are offered for an empty role, and where each of them leads.
import ./chain { Chain }
import ./endings { changes_to, completes }
import ./play { ActorId, RoleId }
import ./search { look_ahead, shared_effort }

pub type Prospect =
  | finishes(more_moves: Int, is_shortest: Bool)
  | unknown
  | dead_end
  // The actor took a role earlier in the chain that clashes with this one, so can't be chosen.
  | tied_up

pub data Offer { key actor: ActorId, prospect: Prospect }

// The most promising offers come first.
pub fn offers_for(chain: Chain, role: RoleId) -> List<Offer> {
  claim is_permutation(result.map(offer => offer.actor), chain.cast.covers_for(role))

  covers = chain.cast.covers_for(role)
  effort = shared_effort(covers.size)
  var offers =
    covers.map(actor => Offer { actor, prospect: prospect_of(chain, actor, role, effort) })
  offers.sort_by(offer => offer.prospect.rank())
  offers
}

fn prospect_of(chain: Chain, actor: ActorId, role: RoleId, effort: Size) -> Prospect {
  // Nobody is warned away from a cover that could have saved the show.
  claim if result is :dead_end | :tied_up and not chain.cast.players.has(role) {
    every players: Map<RoleId, ActorId> {
      not (completes(players, chain) and players.get(role) == actor)
    }
  }

  // Nor is anyone led toward one that can't, or told that it will take more moves than it has to.
  claim if result is :finishes(_, _) {
    any players: Map<RoleId, ActorId> { completes(players, chain) and players.get(role) == actor }
  }

  claim if result is :finishes(more_moves, true) {
    every players: Map<RoleId, ActorId> {
      if completes(players, chain) and players.get(role) == actor {
        1 + more_moves <= changes_to(players, chain)
      }
    }
  }

  if not chain.can_cover(actor, role) { return :tied_up }
  var next = copy chain
  next.cover(actor, role)
  proof endings.right_cover_is_one_change(chain, next, actor, role)
  match look_ahead(next, effort: effort) {
    :finishes(ending, is_shortest) => :finishes(ending.moves.size - next.moves.size, is_shortest)
    :dead_end => :dead_end
    :unknown => :unknown
  }
}

fn Prospect.rank(self) -> (Int, Int) {
  match self {
    :finishes(more_moves, _) => (0, more_moves)
    :unknown => (1, 0)
    :dead_end => (2, 0)
    :tied_up => (3, 0)
  }
}

// An offer is promising if it finishes the chain, and none of the others is known to do so sooner.
pub fn Offer.is_promising(self, offers: [Offer]) -> Bool {
  @prospect is :finishes(_, _) and offers.all(other => other.prospect.rank() >= @prospect.rank())
}
