// The minutes that costume changes lack, and the least holds that make them up. Minutes of hold are
// listed here by the position of the scene that they follow.
import ./cast { Cast }
import ./play { HoldMinutes, Play, max_hold_minutes }
import ./track { Appearance }

// The holds between the scenes at these two positions have to grow by this much in all.
pub data Shortfall { leaves: Size, enters: Size, minutes: Int }

// What one actor would lack to make all the appearances of two roles, or of one that's given twice.
// It's none if the roles are on stage together.
pub fn shortfalls_between(
  play: Play,
  first: [Appearance],
  second: [Appearance],
) -> List<Shortfall>? {
  var found = List<Shortfall>()
  for a in first {
    for b in second {
      if a.role == b.role and a.scene >= b.scene { continue }
      if a.scene == b.scene { return none }
      (before, after) = if a.scene < b.scene { (a, b) } else { (b, a) }
      needs = play.change_minutes(before.outfit(play), after.outfit(play))
      minutes = needs - (after.starts - before.ends)
      if minutes > 0 {
        found.push(Shortfall { leaves: before.scene, enters: after.scene, minutes })
      }
    }
  }

  found
}

// How many minutes can still be added after each scene but the last.
pub fn room_for_holds(play: Play) -> List<Size> {
  play.scenes_before_last().map(scene => max_hold_minutes - play.hold_after(scene))
}

// The fewest minutes that make up every shortfall, as late as they can be. Taken in the order of
// the entrances, a minute that's put as late as possible helps the most of those still to come.
pub fn least_holds(shortfalls: [Shortfall], room: [Size]) -> List<Size>? {
  var added = List<Size>.filled(room.size, 0)
  for it in shortfalls.sorted_by(it => it.enters) {
    var missing = it.minutes - added[it.leaves..it.enters].sum()
    for position in reverse it.leaves..it.enters {
      if missing <= 0 { break }
      more = min(missing, room[position] - added[position])
      added[position] += more
      missing -= more
    }

    if missing > 0 { return none }
  }

  added
}

// The same, if all the minutes have to go after one scene.
pub fn least_single_hold(shortfalls: [Shortfall], room: [Size]) -> List<Size>? {
  var added = List<Size>.filled(room.size, 0)
  minutes = shortfalls.map(it => it.minutes).max() else return added
  for position in reverse 0..room.size {
    if room[position] >= minutes and shortfalls.all(it => it.leaves <= position < it.enters) {
      added[position] = minutes
      return added
    }
  }

  none
}

// The usual cast, once these minutes have been added to the date's holds.
pub fn usual_after(cast: Cast, added: [Size]) -> Cast {
  var holds = copy cast.play.holds
  for position, minutes in added {
    scene = cast.play.scenes[position].id
    if minutes > 0 {
      holds[scene] = HoldMinutes((holds.get(scene) else 0) + minutes)
    }
  }

  Cast.usual(cast.play.with_holds(holds), cast.absent)
}
