// Whether one actor can play a role, or two on the same night, and if not, why.
import ./play { Outfit, Play, RoleId, minutes_held, required_minutes }

// The scenes here are positions in the running order.
pub type Clash = together(scene: Size) | rushed(Rush)

// A costume change that would get fewer minutes than it needs.
pub data Rush { from: RoleId, to: RoleId, leaves: Size, enters: Size, has: Int, needs: Int }

pub spec fn never_meet(play: Play, a: RoleId, b: RoleId) -> Bool {
  every scene in play.scenes { not (scene.roles.has(a) and scene.roles.has(b)) }
}

// The scenes in between, and every hold from the exit to the entrance.
pub spec fn minutes_between(play: Play, earlier: Int, later: Int) -> Int {
  play.scenes[earlier + 1..later].sum(scene => scene.minutes)
    + minutes_held(play, play.scenes[earlier..later])
}

pub spec fn outfit_at(play: Play, role: RoleId, position: Int) -> Outfit {
  Outfit { role, scene: play.scenes[position].id }
}

// Whenever `to` comes on after `from`, the time in between is long enough for the change.
pub spec fn has_time(play: Play, from: RoleId, to: RoleId) -> Bool {
  every earlier in 0..play.scenes.size {
    every later in earlier + 1..play.scenes.size {
      if play.scenes[earlier].roles.has(from) and play.scenes[later].roles.has(to) {
        minutes_between(play, earlier, later)
          >= required_minutes(play, outfit_at(play, from, earlier), outfit_at(play, to, later))
      }
    }
  }
}

// Each of the role's own changes has its time.
pub spec fn is_playable(play: Play, role: RoleId) -> Bool { has_time(play, role, role) }

pub spec fn can_double(play: Play, a: RoleId, b: RoleId) -> Bool {
  never_meet(play, a, b) and has_time(play, a, b) and has_time(play, b, a)
}

// The change runs from an exit to a later entrance, and its minutes are right and too few.
pub spec fn is_true_rush(play: Play, rush: Rush) -> Bool {
  rush.leaves < rush.enters < play.scenes.size
    and play.scenes[rush.leaves].roles.has(rush.from)
    and play.scenes[rush.enters].roles.has(rush.to)
    and rush.has == minutes_between(play, rush.leaves, rush.enters)
    and rush.needs == required_minutes(
      play,
      outfit_at(play, rush.from, rush.leaves),
      outfit_at(play, rush.to, rush.enters),
    )
    and rush.has < rush.needs
}

// The entrance is the very next one, so this is a change that the actor would really make.
spec fn is_direct(play: Play, rush: Rush) -> Bool {
  every between in rush.leaves + 1..rush.enters {
    not play.scenes[between].roles.has(rush.from) and not play.scenes[between].roles.has(rush.to)
  }
}

// A change within the role that lacks time. If there is one, nobody can play the role.
pub fn own_rush(play: Play, role: RoleId) -> Rush? {
  claim (result is none) == is_playable(play, role)
  claim if result is some(rush) {
    is_true_rush(play, rush) and is_direct(play, rush) and rush.from == role and rush.to == role
  }

  // The search asks this at every step, and most roles have one costume.
  if (try play.roles.get(role)).further_costumes.is_empty() { return none }
  find_rush(play, role, role)
}

pub fn find_clash(play: Play, a: RoleId, b: RoleId) -> Clash? {
  claim (result is none) == can_double(play, a, b)

  // The reason that's given is true.
  claim if result is some(:together(scene)) {
    scene < play.scenes.size and play.scenes[scene].roles.has(a) and play.scenes[scene].roles.has(b)
  }

  claim if result is some(:rushed(rush)) {
    is_true_rush(play, rush) and ((rush.from, rush.to) == (a, b) or (rush.from, rush.to) == (b, a))
  }

  claim if result is some(:rushed(rush)) and is_playable(play, a) and is_playable(play, b) {
    is_direct(play, rush)
  }

  shared = play.scenes.find_where(scene => scene.roles.has(a) and scene.roles.has(b))
  if shared is some(position) { return :together(position) }
  if find_rush(play, a, b) is some(rush) { return :rushed(rush) }
  :rushed(try find_rush(play, b, a))
}

// This works back from the end, so that it reports the last exit before an entrance. An earlier one
// would make the change look longer than it is.
fn find_rush(play: Play, from: RoleId, to: RoleId) -> Rush? {
  claim (result is none) == has_time(play, from, to)
  claim if result is some(rush) {
    is_true_rush(play, rush) and rush.from == from and rush.to == to
  }

  claim if result is some(rush)
      and (from == to or (is_playable(play, from) and is_playable(play, to))) {
    is_direct(play, rush)
  }

  for leaves in reverse 0..play.scenes.size {
    invariant every exit in leaves + 1..play.scenes.size {
      if play.scenes[exit].roles.has(from) {
        has_time_until(play, from, exit, to, play.scenes.size)
      }
    }

    if not play.scenes[leaves].roles.has(from) { continue }
    if rush_after(play, leaves, from, to) is some(rush) {
      prove every between in leaves + 1..rush.enters {
        if from == to or (is_playable(play, from) and is_playable(play, to)) {
          not play.scenes[between].roles.has(from) and not play.scenes[between].roles.has(to)
        }
      } by {
        one_of_two_changes_is_rushed(play, rush, between, from)
        one_of_two_changes_is_rushed(play, rush, between, to)
      }

      return rush
    }
  }

  none
}

spec fn gets_time(play: Play, from: RoleId, earlier: Int, to: RoleId, later: Int) -> Bool {
  minutes_between(play, earlier, later)
    >= required_minutes(play, outfit_at(play, from, earlier), outfit_at(play, to, later))
}

// The change from this exit has its time for each entrance before the position `end`.
spec fn has_time_until(play: Play, from: RoleId, exit: Int, to: RoleId, end: Int) -> Bool {
  every later in exit + 1..end {
    if play.scenes[later].roles.has(to) { gets_time(play, from, exit, to, later) }
  }
}

// Going on in between doesn't make a rush any easier.
proof fn one_of_two_changes_is_rushed(play: Play, rush: Rush, between: Int, role: RoleId) {
  require is_true_rush(play, rush) and rush.leaves < between < rush.enters
  claim not gets_time(play, rush.from, rush.leaves, role, between)
    or not gets_time(play, role, between, rush.to, rush.enters)
}

fn rush_after(play: Play, leaves: Size, from: RoleId, to: RoleId) -> Rush? {
  require leaves < play.scenes.size and play.scenes[leaves].roles.has(from)
  claim has_time_until(play, from, leaves, to, result?.enters else play.scenes.size)
  claim if result is some(rush) {
    is_true_rush(play, rush) and (rush.from, rush.leaves, rush.to) == (from, leaves, to)
  }

  var has = play.hold_after(play.scenes[leaves].id)
  for enters in leaves + 1..play.scenes.size {
    invariant has == minutes_between(play, leaves, enters)

    scene = play.scenes[enters]
    if scene.roles.has(to) {
      needs = play.change_minutes(play.outfit(from, leaves), play.outfit(to, enters))
      if has < needs { return Rush { from, to, leaves, enters, has, needs } }
    }

    has += scene.minutes + play.hold_after(scene.id)
  }

  none
}
