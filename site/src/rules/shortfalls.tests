import random
import ./sample { Part, goat_play }
import ./track { appearances_of }

fn between(a: Part, b: Part) -> List<Shortfall>? {
  play = goat_play()
  shortfalls_between(play, appearances_of(play, a.id()), appearances_of(play, b.id()))
}

test "two roles lack minutes, lack nothing, or meet on stage" {
  expect between(:goat, :magistrate) == some([Shortfall { leaves: 9, enters: 11, minutes: 2 }])
  expect between(:teacher, :tapper) == some([]) and between(:risi, :risi) == some([])
  expect between(:goat, :risi) is none
}

fn every_way_to_fill(room: [Size]) -> List<List<Size>> {
  var ways: List<List<Size>> = [[]]
  for most in room {
    ways = ways.flat_map(way => List.filled_by(most + 1, it => way + [it]))
  }

  ways
}

test "the least holds are those that trying every way finds" (seed: u32) {
  var rng = random.new(seed)
  room = List<Size>.filled_by(4, _ => rng.below(4))
  shortfalls = List.filled_by(rng.below(5), _ => {
    leaves = rng.below(4)
    Shortfall { leaves, enters: leaves + 1 + rng.below(4 - leaves), minutes: 1 + rng.below(3) }
  })

  enough = every_way_to_fill(room)
    .filter(way => shortfalls.all(it => way[it.leaves..it.enters].sum() >= it.minutes))
  expect least_holds(shortfalls, room) == enough.min_by(way => (way.sum(), way))
  expect least_single_hold(shortfalls, room)
    == enough.filter(way => way.count(it => it > 0) <= 1).min_by(way => (way.sum(), way))
}
