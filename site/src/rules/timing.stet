// A date's timing: its holds, and the scenes that it runs shorter. Saving either changes neither
// the play nor any other date.
import ./cast { keeps_rules }
import ./kept_casts {
  Refusal, are_roles_and_moves_kept, is_covered_cast_kept, keep_cast_if_covered,
  keep_cast_or_refuse,
}
import ./more_time { has_more_time, shortens_no_hold }
import ./play { Holds, SceneId, SceneMinutes }
import ./production { DateId, Production, TourDate, is_same_but_for_moves }

pub fn save_holds(edit production: Production, id: DateId, holds: Holds) {
  claim if (old production.dates).get(id) is some(before) {
    production.dates.get(id) is some(after)
      and is_same_but_for_moves(after, TourDate { ..before, holds })
      and (before.chain(Frozen.of(production.play)).is_finished()
        or after == TourDate { ..before, holds })
  }

  // More time never changes who plays what on a covered date. Nor does less, if the cast still has
  // enough, as it does when a hold is taken off again.
  claim if (old production.dates).get(id) is some(before) {
    spec play = Frozen.of(production.play)
    spec (was, now) = (before.chain(play), production.dates[id].chain(play))
    if shortens_no_hold(holds, before.holds)
        or keeps_rules(now.cast.play.value, before.absent, was.cast.players) {
      is_covered_cast_kept(was, now)
    }
  }

  // A hold never changes the play or any other date.
  claim identical(production.play, old production.play)
  claim every other: DateId {
    other == id or production.dates.get(other) == (old production.dates).get(other)
  }

  play = Frozen.of(production.play)
  edit date = production.dates.get(id) else return
  chain = date.chain(play)
  date.holds = holds
  keep_cast_if_covered(edit date, play, chain)
  prove if date.chain(play) returns now and shortens_no_hold(holds, chain.cast.play.holds) {
    has_more_time(now.cast.play.value, chain.cast.play.value)
  }
}

// The scene's time in the play removes the shorter one.
pub fn save_running_time(
  edit production: Production,
  id: DateId,
  position: Size,
  minutes: SceneMinutes,
) -> Refusal? {
  require production.dates.has(id) and position < production.play.scenes.size

  spec before = (old production.dates)[id]
  spec usual = (old production.play.scenes)[position]
  spec is_shorter = minutes < (before.shorter_times.get(usual.id) else usual.minutes)

  // Shortening a scene never changes the play or any other date.
  claim identical(production.play, old production.play)
  claim every other: DateId {
    other == id or production.dates.get(other) == (old production.dates).get(other)
  }

  // A refusal changes nothing. Up to the play's time, only a shorter one than now can be refused.
  claim result is none or identical(production, old production)
  claim (result is some(:longer_than_play)) == (minutes > usual.minutes)
  claim result is none or minutes > usual.minutes or is_shorter

  // The curtain, the absences, the holds and the other scenes' times stay.
  claim if result is none {
    production.dates.get(id) is some(after)
      and is_same_but_for_moves(after, TourDate { ..before, shorter_times: after.shorter_times })
      and (is_shorter
        or before.chain(Frozen.of(production.play)).is_finished()
        or after == TourDate { ..before, shorter_times: after.shorter_times })
      and after.shorter_times.get(usual.id)
        == (if minutes < usual.minutes { some(minutes) } else { none })
      and every other: SceneId {
        other == usual.id or after.shorter_times.get(other) == before.shorter_times.get(other)
      }
  }

  // Nobody loses a role or a move to a shorter scene.
  claim if result is none and is_shorter {
    spec play = Frozen.of(production.play)
    are_roles_and_moves_kept(before.chain(play), production.dates[id].chain(play))
  }

  // More time never changes who plays what on a covered date.
  claim if every scene in production.play.scenes {
    production.dates[id].minutes_for(scene) >= before.minutes_for(scene)
  } {
    spec play = Frozen.of(production.play)
    is_covered_cast_kept(before.chain(play), production.dates[id].chain(play))
  }

  scene = production.play.scenes[position]
  if minutes > scene.minutes { return :longer_than_play }
  var date = copy production.dates[id]
  if minutes == scene.minutes {
    _ = date.shorter_times.swap_remove(scene.id)
  } else {
    date.shorter_times[scene.id] = minutes
  }

  play = Frozen.of(production.play)
  chain = production.dates[id].chain(play)
  if minutes < production.dates[id].minutes_for(scene) {
    if keep_cast_or_refuse(edit date, play, chain) is some(why) { return why }
  } else {
    keep_cast_if_covered(edit date, play, chain)
  }

  production.dates[id] = date
  none
}
