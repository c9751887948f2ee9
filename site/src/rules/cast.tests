import ./sample { Member, Part, goat_play }

fn without(absent: [Member]) -> Cast {
  Cast.usual(Frozen.of(goat_play()), absent.map(member => member.id()))
}

fn ids(parts: [Part]) -> List<RoleId> { parts.map(part => part.id()) }

test "the sample's nine actors fill its twenty roles" {
  cast = without([])
  expect cast.play.actors.size == 9 and cast.players.size == 20
  expect cast.is_complete()
}

test "an absent actor's roles are empty, and they aren't offered" {
  cast = without([:tunde])
  expect not cast.is_complete()
  expect cast.empty_roles() == ids([:governor, :driver])
  expect cast.covers_for(Part.governor.id()).map(actor => cast.play.actor_name(actor))
    == ["Chidi", "Efosa", "Ibrahim"]
}

test "a cover gives up the roles that clash, and keeps the rest" {
  var cast = without([:tunde])
  cast.assign(Member.efosa.id(), Part.governor.id())
  expect cast.roles_of(Member.efosa.id()) == ids([:governor, :pastor])
  expect cast.empty_roles() == ids([:chief, :driver, :herbalist])
}

test "an actor whose usual roles have come to clash keeps the first" {
  var play = goat_play()
  play.scenes[7].roles.push(Part.driver.id())
  expect Cast.usual(Frozen.of(play), []).empty_roles() == ids([:driver])
}

test "a usual actor who doesn't know the part isn't cast" {
  var play = goat_play()
  play.roles[Part.goat.id()].known_by = []
  expect Cast.usual(Frozen.of(play), []).empty_roles() == ids([:goat])
}
