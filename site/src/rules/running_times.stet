// Running a scene shorter on one date. Only the clock may change.
import ./cast { Cast }
import ./chain { Chain, Choice }
import ./doubling { Rush, is_true_rush }
import ./more_time { is_full_cast_kept, keep_full_cast }
import ./play { ActorId, Play, SceneId, SceneMinutes }
import ./production { DateId, Production, TourDate, is_same_but_for_moves }
import ./replays { choices_in }
import ./track { change_before, track_of }

pub type Refusal =
  | longer_than_play
  // This actor makes the change on that date, and would be late from it.
  | rushed(ActorId, Rush)
  // Every change would have its time, but the saved moves would no longer lead to the same cast.
  | recasts

// Everyone still has their roles, and the moves are still there in their order.
spec fn is_kept(before: Chain, after: Chain) -> Bool {
  (every role, actor in before.cast.players { after.cast.players.get(role) == actor })
    and before.moves.size <= after.moves.size
    and choices_in(after.moves)[..before.moves.size] == choices_in(before.moves)
}

// The actor has both roles, and the change between them lacks time on that night.
spec fn would_be_late(cast: Cast, night: Play, actor: ActorId, rush: Rush) -> Bool {
  cast.players.get(rush.from) == actor
    and cast.players.get(rush.to) == actor
    and is_true_rush(night, rush)
}

// The scene's time in the play removes the shorter one.
pub fn save_running_time(
  edit production: Production,
  id: DateId,
  position: Size,
  minutes: SceneMinutes,
) -> Refusal? {
  require production.dates.has(id) and position < production.play.scenes.size

  spec before = (old production.dates)[id]
  spec usual = (old production.play.scenes)[position]
  spec is_shorter = minutes < (before.shorter_times.get(usual.id) else usual.minutes)

  // Shortening a scene never changes the play or any other date.
  claim identical(production.play, old production.play)
  claim every other: DateId {
    other == id or production.dates.get(other) == (old production.dates).get(other)
  }

  // A refusal changes nothing. Up to the play's time, only a shorter one than now can be refused.
  claim result is none or identical(production, old production)
  claim (result is some(:longer_than_play)) == (minutes > usual.minutes)
  claim result is none or minutes > usual.minutes or is_shorter

  // The curtain, the absences, the holds and the other scenes' times stay.
  claim if result is none {
    production.dates.get(id) is some(after)
      and is_same_but_for_moves(after, TourDate { ..before, shorter_times: after.shorter_times })
      and (is_shorter
        or before.chain(Frozen.of(production.play)).is_finished()
        or after == TourDate { ..before, shorter_times: after.shorter_times })
      and after.shorter_times.get(usual.id)
        == (if minutes < usual.minutes { some(minutes) } else { none })
      and every other: SceneId {
        other == usual.id or after.shorter_times.get(other) == before.shorter_times.get(other)
      }
  }

  // Nobody loses a role or a move to a shorter scene.
  claim if result is none and is_shorter {
    spec play = Frozen.of(production.play)
    is_kept(before.chain(play), production.dates[id].chain(play))
  }

  // More time never changes who plays what on a covered date.
  claim if every scene in production.play.scenes {
    production.dates[id].minutes_for(scene) >= before.minutes_for(scene)
  } {
    spec play = Frozen.of(production.play)
    is_full_cast_kept(before.chain(play), production.dates[id].chain(play))
  }

  scene = production.play.scenes[position]
  if minutes > scene.minutes { return :longer_than_play }
  var date = copy production.dates[id]
  if minutes == scene.minutes {
    _ = date.shorter_times.swap_remove(scene.id)
  } else {
    date.shorter_times[scene.id] = minutes
  }

  play = Frozen.of(production.play)
  chain = production.dates[id].chain(play)
  if minutes < production.dates[id].minutes_for(scene) {
    if keep_cast(edit date, play, chain) is some(why) { return why }
  } else {
    keep_full_cast(edit date, play, chain)
  }

  production.dates[id] = date
  none
}

// Sees that the date still has the roles and moves of `before`, which had longer scenes.
fn keep_cast(edit date: TourDate, play: Frozen<Play>, before: Chain) -> Refusal? {
  proved require has_same_parts(play.value, before.cast.play.value)
  claim is_same_but_for_moves(date, old date)
  claim result is not some(:longer_than_play)
  claim if result is none { is_kept(before, date.chain(play)) }
  claim if result is some(:rushed(actor, rush)) {
    would_be_late(before.cast, (old date).chain(play).cast.play.value, actor, rush)
  }

  after = date.chain(play)
  if keeps_all(after, before) { return none }
  if worst_rush(before.cast, after.cast.play.value) is some((actor, rush)) {
    return :rushed(actor, rush)
  }

  // The moves start from the usual cast, where an actor may now lose a role to one that they give
  // up later. A further move gives it back.
  date.set_choices(before.choices())
  replayed = date.chain(play)
  for role, actor in before.cast.players {
    if not replayed.cast.players.has(role) { date.choices.push(Choice { role, actor }) }
  }

  if keeps_all(date.chain(play), before) { none } else { :recasts }
}

fn keeps_all(after: Chain, before: Chain) -> Bool {
  claim result == is_kept(before, after)

  before.cast.players.all((role, actor) => after.cast.players.get(role) == actor)
    and before.moves.size <= after.moves.size
    and after.choices()[..before.moves.size] == before.choices()
}

spec fn has_same_parts(night: Play, play: Play) -> Bool {
  identical(night.roles, play.roles)
    and night.scenes.size == play.scenes.size
    and every position, scene in play.scenes {
      night.scenes[position].id == scene.id and night.scenes[position].roles == scene.roles
    }
}

// Of the changes that the cast makes, the one that would lack the most with this night's times.
fn worst_rush(cast: Cast, night: Play) -> (ActorId, Rush)? {
  proved require has_same_parts(night, cast.play.value)
  claim if result is some((actor, rush)) { would_be_late(cast, night, actor, rush) }

  var rushes = List<(ActorId, Rush)>()
  for actor, _ in cast.play.actors {
    invariant every it in rushes { would_be_late(cast, night, it.0, it.1) }

    track = track_of(cast, actor)
    for at in 1..track.size {
      invariant every it in rushes { would_be_late(cast, night, it.0, it.1) }

      needs = change_before(cast.play.value, track, at)?.needs else continue
      (exit, entrance) = (track[at - 1], track[at])
      (leaves, enters) = (exit.scene, entrance.scene)
      has = night.start_of(enters) - night.end_of(leaves)
      if has < needs {
        rushes.push(
          (actor, Rush { from: exit.role, to: entrance.role, leaves, enters, has, needs })
        )
      }
    }
  }

  rushes.min_by(((_, rush)) => rush.has - rush.needs)
}
