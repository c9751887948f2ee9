// The covers that are offered for an empty role, and where each of them leads.
import ./chain { Chain }
import ./endings { changes_to, completes, finishes }
import ./play { ActorId, RoleId }
import ./search { Outlook, look_ahead, shared_effort }

pub type Prospect =
  | finishes(more_moves: Int, is_shortest: Bool)
  | unknown
  | dead_end
  // The actor took a role earlier in the chain that clashes with this one, so can't be chosen.
  | tied_up

// `ending` is the finished chain that the prospect promises, if it promises one.
pub data Offer { key actor: ActorId, prospect: Prospect, ending: Chain? = none }

// Whether `ending` is a finished chain that goes on from this one by making this choice next.
spec fn follows_from(ending: Chain, chain: Chain, actor: ActorId, role: RoleId) -> Bool {
  finishes(ending, chain)
    and ending.moves.size > chain.moves.size
    and ending.moves[chain.moves.size].role == role
    and ending.moves[chain.moves.size].actor == actor
}

spec fn is_true(offer: Offer, chain: Chain, role: RoleId) -> Bool {
  spec actor = offer.actor
  (offer.ending is not none) == (offer.prospect is :finishes(_, _)) and match offer.prospect {
    // There's a chain of just that many more moves, and none with fewer if it's called the
    // shortest.
    :finishes(more_moves, is_shortest) => offer.ending is some(ending)
      and follows_from(ending, chain, actor, role)
      and ending.moves.size == chain.moves.size + 1 + more_moves
      and (not is_shortest or every players: Map<RoleId, ActorId> {
        if completes(players, chain) and players.get(role) == actor {
          1 + more_moves <= changes_to(players, chain)
        }
      })
    // Nobody is warned away from a cover that could have saved the show.
    :dead_end | :tied_up => chain.cast.players.has(role) or every players: Map<RoleId, ActorId> {
      not (completes(players, chain) and players.get(role) == actor)
    }
    :unknown => true
  }
}

spec fn is_worse(prospect: Prospect, than: Prospect) -> Bool {
  match (prospect, than) {
    (:finishes(moves, _), :finishes(other_moves, _)) => moves > other_moves
    (:unknown, :finishes(_, _)) => true
    (:dead_end, :finishes(_, _) | :unknown) => true
    (:tied_up, :finishes(_, _) | :unknown | :dead_end) => true
    else => false
  }
}

// The most promising offers come first.
pub fn offers_for(chain: Chain, role: RoleId) -> List<Offer> {
  claim is_permutation(result.map(offer => offer.actor), chain.cast.covers_for(role))
  claim every offer in result { is_true(offer, chain, role) }
  claim every offer in result {
    (offer.prospect is :tied_up) == not chain.can_cover(offer.actor, role)
  }

  claim every at in 1..result.size { not is_worse(result[at - 1].prospect, result[at].prospect) }

  covers = chain.cast.covers_for(role)
  effort = shared_effort(covers.size)
  var offers = covers.map(actor => offer_of(chain, actor, role, effort))
  offers.sort_by(offer => offer.prospect.rank())
  offers
}

fn offer_of(chain: Chain, actor: ActorId, role: RoleId, effort: Size) -> Offer {
  claim result.actor == actor and is_true(result, chain, role)
  claim (result.prospect is :tied_up) == not chain.can_cover(actor, role)

  // Nobody is led toward a cover that can't save the show.
  claim if result.prospect is :finishes(_, _) {
    any players: Map<RoleId, ActorId> { completes(players, chain) and players.get(role) == actor }
  }

  if not chain.can_cover(actor, role) { return Offer { actor, prospect: :tied_up } }
  var next = copy chain
  next.cover(actor, role)
  proof endings.right_cover_is_one_change(chain, next, actor, role)
  match look_ahead(next, effort: effort) {
    :finishes(ending, is_shortest) => Offer {
      actor,
      prospect: :finishes(ending.moves.size - next.moves.size, is_shortest),
      ending,
    }
    :dead_end => Offer { actor, prospect: :dead_end }
    :unknown => Offer { actor, prospect: :unknown }
  }
}

fn Prospect.rank(self) -> (Int, Int) {
  match self {
    :finishes(more_moves, _) => (0, more_moves)
    :unknown => (1, 0)
    :dead_end => (2, 0)
    :tied_up => (3, 0)
  }
}

// An offer is promising if it finishes the chain, and none of the others is known to do so sooner.
pub fn Offer.is_promising(self, offers: [Offer]) -> Bool {
  claim result
    == (@prospect is :finishes(_, _)
      and every other in offers { not is_worse(@prospect, other.prospect) })

  @prospect is :finishes(_, _) and offers.all(other => other.prospect.rank() >= @prospect.rank())
}

// What "Finish it for me" would do, given the chain's own outlook and the offers on the screen.
// A cover's ending is the shorter only if the chain's own search stopped early, so it isn't known
// to be the shortest.
pub fn forecast(outlook: Outlook, offers: [Offer]) -> Outlook {
  // It's no worse than the chain's own outlook, and makes nothing up.
  claim if outlook is :finishes(own, _) {
    result is :finishes(ending, _) and ending.moves.size <= own.moves.size
  }

  claim identical(result, outlook)
    or (result is :finishes(ending, false)
      and any offer in offers { identical(offer.ending, some(ending)) })

  shortest =
    offers.filter_map(offer => offer.ending).min_by(ending => ending.moves.size) else return outlook
  if outlook is :finishes(own, _) and own.moves.size <= shortest.moves.size { return outlook }
  :finishes(shortest, false)
}

// Whichever role is centered, the button finishes the chain in no more moves than any cover
// promises.
pub proof fn forecast_keeps_every_promise(chain: Chain, role: RoleId) {
  spec offers = offers_for(chain, role)
  claim every offer in offers {
    if offer.prospect is :finishes(more_moves, _) {
      forecast(look_ahead(chain), offers) is :finishes(ending, _)
        and finishes(ending, chain)
        and ending.moves.size <= chain.moves.size + 1 + more_moves
    }
  }
}
