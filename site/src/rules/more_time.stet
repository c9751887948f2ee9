// What it means for a night to have more time, and the lemma that this breaks no rule. Nothing here
// is compiled into the page.
import ./cast { keeps_rules }
import ./doubling { has_time, minutes_between }
import ./play { ActorId, Holds, Play, RoleId }

// `roomier` is the same night, except that some scenes or holds may be longer.
pub spec fn has_more_time(roomier: Play, night: Play) -> Bool {
  identical(roomier.actors, night.actors)
    and identical(roomier.roles, night.roles)
    and roomier.scenes.size == night.scenes.size
    and every position, scene in night.scenes {
      spec longer = roomier.scenes[position]
      longer.id == scene.id
        and longer.roles == scene.roles
        and longer.minutes >= scene.minutes
        and roomier.hold_after(scene.id) >= night.hold_after(scene.id)
    }
}

// Each of the holds is still there, and is at least as long.
pub spec fn shortens_no_hold(longer: Holds, holds: Holds) -> Bool {
  every scene, minutes in holds { longer.get(scene) is some(it) and it >= minutes }
}

// A cast that works still does with more time, since no change gets less.
pub proof fn more_time_breaks_no_rule(
  roomier: Play,
  night: Play,
  absent: [ActorId],
  players: Map<RoleId, ActorId>,
) {
  require has_more_time(roomier, night) and keeps_rules(night, absent, players)
  claim keeps_rules(roomier, absent, players)

  prove every earlier in 0..night.scenes.size {
    every later in earlier + 1..night.scenes.size {
      minutes_between(roomier, earlier, later) >= minutes_between(night, earlier, later)
    }
  }

  prove every from: RoleId {
    every to: RoleId {
      if has_time(night, from, to) { has_time(roomier, from, to) }
    }
  }
}
