// Running a scene shorter on one date. Only the clock may change.
import ./cast { Cast }
import ./chain { Chain, Choice }
import ./doubling { Rush }
import ./play { ActorId, Play, SceneId, SceneMinutes }
import ./production { DateId, Production, TourDate }
import ./track { change_before, track_of }

pub type Refusal =
  | longer_than_play
  // This actor makes the change on that date, and would be late from it.
  | rushed(ActorId, Rush)
  // Every change would have its time, but the saved moves would no longer lead to the same cast.
  | recasts

// The scene's time in the play removes the shorter one.
pub fn save_running_time(
  edit production: Production,
  id: DateId,
  position: Size,
  minutes: SceneMinutes,
) -> Refusal? {
  require production.dates.has(id) and position < production.play.scenes.size

  scene = production.play.scenes[position]
  if minutes > scene.minutes { return :longer_than_play }
  var date = copy production.dates[id]
  if minutes == scene.minutes {
    _ = date.shorter_times.swap_remove(scene.id)
  } else {
    date.shorter_times[scene.id] = minutes
  }

  if minutes < production.dates[id].minutes_for(scene) {
    play = Frozen.of(production.play)
    if keep_cast(edit date, play, production.dates[id].chain(play)) is some(why) { return why }
  }

  production.dates[id] = date
  none
}

// Sees that the date still has the roles and moves of `before`, which had longer scenes.
fn keep_cast(edit date: TourDate, play: Frozen<Play>, before: Chain) -> Refusal? {
  after = date.chain(play)
  if keeps_all(after, before) { return none }
  if worst_rush(before.cast, after.cast.play.value) is some((actor, rush)) {
    return :rushed(actor, rush)
  }

  // The moves start from the usual cast, where an actor may now lose a role to one that they give
  // up later. A further move gives it back.
  date.choices = before.choices()
  replayed = date.chain(play)
  for role, actor in before.cast.players {
    if not replayed.cast.players.has(role) { date.choices.push(Choice { role, actor }) }
  }

  if keeps_all(date.chain(play), before) { none } else { :recasts }
}

fn keeps_all(after: Chain, before: Chain) -> Bool {
  before.cast.players.all((role, actor) => after.cast.players.get(role) == actor)
    and before.moves.size <= after.moves.size
    and after.choices()[..before.moves.size] == before.choices()
}

// Of the changes that the cast makes, the one that would lack the most with this night's times.
fn worst_rush(cast: Cast, night: Play) -> (ActorId, Rush)? {
  var rushes = List<(ActorId, Rush)>()
  for actor, _ in cast.play.actors {
    track = track_of(cast, actor)
    for at in 1..track.size {
      needs = change_before(cast.play.value, track, at)?.needs else continue
      (exit, entrance) = (track[at - 1], track[at])
      (leaves, enters) = (exit.scene, entrance.scene)
      has = night.start_of(enters) - night.end_of(leaves)
      if has < needs {
        rushes.push(
          (actor, Rush { from: exit.role, to: entrance.role, leaves, enters, has, needs })
        )
      }
    }
  }

  rushes.min_by(((_, rush)) => rush.has - rush.needs)
}
