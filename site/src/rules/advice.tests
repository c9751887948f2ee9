import ./examples { chain_of }
import ./sample { Member, Part }

test "offers go from the shortest chain to the dead end" {
  offers = offers_for(chain_of([:tunde], []), Part.governor.id())
  expect offers.map(offer => (offer.actor, offer.prospect)) == [
    (Member.ibrahim.id(), :finishes(3, true)),
    (Member.chidi.id(), :finishes(4, true)),
    (Member.efosa.id(), :dead_end),
  ]
  expect offers.map(offer => offer.is_promising(offers)) == [true, false, false]
}

test "whoever has just given up a role is tied up" {
  offers = offers_for(chain_of([:tunde], [(:ibrahim, :governor)]), Part.aide.id())
  expect offers.last() == Offer { actor: Member.ibrahim.id(), prospect: :tied_up }
}

test "ties are all promising, and the best of several dead ends isn't" {
  tied = [1, 2].map(id => Offer { actor: ActorId(id), prospect: :finishes(2, true) })
  expect tied.all(offer => offer.is_promising(tied))

  hopeless = offers_for(chain_of([:ibrahim], []), Part.teacher.id())
  expect hopeless.size == 2 and not hopeless.any(offer => offer.is_promising(hopeless))
}
