import ./examples { chain_of }
import ./sample { Member, Part }

test "a chain follows each clash before it goes back to the other empty roles" {
  expect chain_of([:tunde], []).next_role() == Part.governor.id()

  chain = chain_of([:tunde], [(:ibrahim, :governor)])
  expect chain.moves[0].gave_up == [Part.aide.id()]
  expect chain.next_role() == Part.aide.id()
}

test "a chain isn't finished until the last role is filled" {
  expect chain_of([], []).is_finished() and chain_of([], []).next_role() is none
  expect not chain_of([:tunde], [(:chidi, :driver)]).is_finished()
}

test "a cover can't give up a role that they took earlier in the chain" {
  chain = chain_of([:tunde], [(:chidi, :governor)])
  expect chain.moves[0].gave_up == [Part.magistrate.id()]
  expect not chain.can_cover(Member.chidi.id(), Part.magistrate.id())
  expect chain.can_cover(Member.halima.id(), Part.magistrate.id())
}

test "choices that don't fit are left out" {
  // Tunde is away, Bisi doesn't know the Governor, and the Goat isn't empty.
  chain = chain_of(
    [:tunde],
    [(:tunde, :governor), (:bisi, :governor), (:chidi, :goat), (:chidi, :driver)],
  )
  expect chain.choices() == [Choice { role: Part.driver.id(), actor: Member.chidi.id() }]
}

test "a chain's own choices make the same chain" (
  absent: List<Member>,
  tries: List<(Member, Part)>,
) {
  chain = chain_of(absent, tries)
  again = Chain.replay(chain_of(absent, []).cast, chain.choices())
  expect again.moves == chain.moves and again.cast.players == chain.cast.players
}

test "the latest move's clash comes before an earlier move's" {
  chain = chain_of([:tunde], [(:ibrahim, :governor), (:halima, :driver)])
  expect chain.moves.map(move => move.gave_up) == [[Part.aide.id()], [Part.goat.id()]]
  expect chain.next_role() == Part.goat.id()
}

fn choice(member: Member, part: Part, takeover: Takeover) -> Choice {
  Choice { role: part.id(), actor: member.id(), takeover }
}

test "a takeover takes a role from its usual actor, and never undoes a move" {
  var chain = chain_of([:tunde], [(:chidi, :driver)])
  expect not chain.can_make(choice(:halima, :driver, :always))
  expect not chain.can_make(choice(:chidi, :magistrate, :always))
  chain.make(choice(:efosa, :magistrate, :always))
  expect chain.moves.map(move => move.taken_from) == [none, some(Member.chidi.id())]
  expect chain.cast.players.get(Part.magistrate.id()) == Member.efosa.id()
}

test "a takeover that follows from a move needs that move" {
  next = choice(:efosa, :magistrate, :after_move_into(Part.driver.id()))
  expect chain_of([:tunde], [(:chidi, :driver)]).can_make(next)
  expect not chain_of([:tunde], []).can_make(next)
}
