// An actor's track: each time that they go on stage, in order. It's what a running sheet lists.
import ./cast { Cast }
import ./doubling { minutes_between, outfit_at }
import ./play { ActorId, Outfit, Play, RoleId, is_same_costume, minutes_before, required_minutes }

// `scene` is a position in the running order, and the times are minutes after the curtain.
pub data Appearance { role: RoleId, scene: Size, starts: Int, ends: Int }

// The time off stage between two appearances in different costumes.
pub data Change { from: Outfit, to: Outfit, starts: Int, has: Int, needs: Int }

pub spec fn outfit_of(play: Play, it: Appearance) -> Outfit { outfit_at(play, it.role, it.scene) }

spec fn is_on_time(play: Play, it: Appearance) -> Bool {
  it.scene < play.scenes.size
    and play.scenes[it.scene].roles.has(it.role)
    and it.starts == minutes_before(play, it.scene)
    and it.ends == it.starts + play.scenes[it.scene].minutes
}

spec fn has_time_between(play: Play, before: Appearance, after: Appearance) -> Bool {
  spec needs = required_minutes(play, outfit_of(play, before), outfit_of(play, after))
  before.scene < after.scene and after.starts - before.ends >= needs
}

pub fn track_of(cast: Cast, actor: ActorId) -> List<Appearance> {
  // It lists just the scenes that the actor's roles are in, at the right times.
  claim every it in result {
    is_on_time(cast.play.value, it) and cast.players.get(it.role) == actor
  }

  claim every position, scene in cast.play.scenes {
    every role in scene.roles {
      if cast.players.get(role) == actor {
        result.any(it => it.scene == position and it.role == role)
      }
    }
  }

  // The actor is never in two places at once, and is never late for want of time to change.
  claim every at in 1..result.size {
    has_time_between(cast.play.value, result[at - 1], result[at])
  }

  var track = List<Appearance>()
  for position, scene in cast.play.scenes {
    invariant every it in track {
      it.scene < position and is_on_time(cast.play.value, it) and cast.players.get(it.role) == actor
    }

    role = scene.roles.first_where(role => cast.players.get(role) == actor) else continue
    next = appearance(cast.play.value, role, position)
    prove if track.last() is some(last) { has_time_between(cast.play.value, last, next) } by {
      gap_is_scenes_between(cast.play.value, track[track.size - 1], next)
    }

    track.push(next)
  }

  track
}

proof fn gap_is_scenes_between(play: Play, before: Appearance, after: Appearance) {
  require is_on_time(play, before) and is_on_time(play, after) and before.scene < after.scene
  claim after.starts - before.ends == minutes_between(play, before.scene, after.scene) >= 0
}

// Each time that a role is on stage, whoever plays it.
pub fn appearances_of(play: Play, role: RoleId) -> List<Appearance> {
  play.scenes_of(role).map(position => appearance(play, role, position))
}

fn appearance(play: Play, role: RoleId, scene: Size) -> Appearance {
  starts = play.start_of(scene)
  Appearance { role, scene, starts, ends: starts + play.scenes[scene].minutes }
}

pub fn Appearance.outfit(self, play: Play) -> Outfit { play.outfit(@role, @scene) }

// The costume change that comes just before this position in a track, if there is one.
pub fn change_before(play: Play, track: [Appearance], at: Size) -> Change? {
  require at < track.size
  claim (result is none)
    == (at == 0
      or is_same_costume(play, outfit_of(play, track[at - 1]), outfit_of(play, track[at])))
  claim if result is some(change) {
    (change.from, change.to) == (outfit_of(play, track[at - 1]), outfit_of(play, track[at]))
      and change.starts == track[at - 1].ends
      and change.starts + change.has == track[at].starts
      and change.needs == required_minutes(play, change.from, change.to)
  }

  if at == 0 { return none }
  (before, after) = (track[at - 1], track[at])
  (from, to) = (before.outfit(play), after.outfit(play))
  if not play.needs_change(from, to) { return none }
  Change {
    from,
    to,
    starts: before.ends,
    has: after.starts - before.ends,
    needs: play.change_minutes(from, to),
  }
}

// A change is quick if it leaves two minutes or less to spare.
pub fn Change.is_quick(self) -> Bool { @has - @needs <= 2 }
