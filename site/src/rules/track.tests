import ./examples { holds_after }
import ./play { SceneId }
import ./sample { Member, Part, goat_play }

fn usual_cast() -> Cast { Cast.usual(Frozen.of(goat_play()), []) }

test "a track has each scene in order, with its times" {
  (driver, governor) = (Part.driver.id(), Part.governor.id())
  expect track_of(usual_cast(), Member.tunde.id()) == [
    Appearance { role: driver, scene: 4, starts: 37, ends: 46 },
    Appearance { role: driver, scene: 5, starts: 46, ends: 54 },
    Appearance { role: governor, scene: 7, starts: 69, ends: 79 },
    Appearance { role: governor, scene: 11, starts: 111, ends: 124 },
  ]
}

test "there's a change only where the costume changes" {
  cast = usual_cast()
  track = track_of(cast, Member.tunde.id())
  from = Outfit { role: Part.driver.id(), scene: SceneId(6) }
  to = Outfit { role: Part.governor.id(), scene: SceneId(8) }
  change = Change { from, to, starts: 54, has: 15, needs: 8 }
  expect [0, 1, 2, 3].map(at => change_before(cast.play.value, track, at))
    == [none, none, change, none]
  expect not change.is_quick()
  expect Change { ..change, has: 10 }.is_quick() and not Change { ..change, has: 11 }.is_quick()
}

test "a hold delays the scenes after it, and counts toward just the changes that span it" {
  play = goat_play().with_holds(holds_after([
    ("The Motor Park", 1), ("The Checkpoint", 2), ("Interval", 4), ("The Motorcade", 8),
  ]))
  track = track_of(Cast.usual(play, []), Member.tunde.id())
  expect track.map(it => (it.starts, it.ends)) == [(37, 46), (47, 55), (76, 86), (126, 139)]
  expect change_before(play.value, track, 2)?.has == 21
}

test "someone who's absent has no track" {
  away = Member.tunde.id()
  expect track_of(Cast.usual(Frozen.of(goat_play()), [away]), away).is_empty()
}
