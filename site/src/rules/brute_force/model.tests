// The slow model that this folder's suites compare the rules with. It reads only what was entered,
// and calls none of the rules' code, so that a slip there can't change it too.
import ../chain { Choice }
import ../play { ActorId, Play, RoleId, Scene }
import ./small_plays { role_count }

// The actor for each role, in the roles' order.
pub type Lineup = List<ActorId>

data Garment { role: RoleId, name: Text, minutes_on: Int, minutes_off: Int }

fn garment_for(play: Play, id: RoleId, scene: Scene) -> Garment {
  role = play.roles[id]
  for it in role.further_costumes {
    if not it.scenes.has(scene.id) { continue }
    return Garment {
      role: id,
      name: it.name,
      minutes_on: it.minutes_to_dress,
      minutes_off: it.minutes_to_undress,
    }
  }

  Garment {
    role: id,
    name: "",
    minutes_on: role.minutes_to_dress,
    minutes_off: role.minutes_to_undress,
  }
}

// Follows one actor from the curtain to the end.
pub fn gets_through(play: Play, lineup: Lineup, actor: ActorId) -> Bool {
  var wearing: Garment? = none, minutes_off = 0
  for scene in play.scenes {
    match scene.roles.filter(role => lineup[Int(role)] == actor) {
      [] => minutes_off += scene.minutes
      [role] => {
        next = garment_for(play, role, scene)
        if wearing is some(last)
            and last != next
            and minutes_off < last.minutes_off + next.minutes_on {
          return false
        }

        (wearing, minutes_off) = (next, 0)
      }
      else => return false
    }

    minutes_off += play.holds.get(scene.id) else 0
  }

  true
}

pub fn gets_through_alone(play: Play, role: RoleId) -> Bool {
  gets_through(play, play.roles.keys().map(other => ActorId(Int(other))), ActorId(Int(role)))
}

pub fn working_lineups(play: Play, absent: ActorId) -> List<Lineup> {
  var lineups: List<Lineup> = [[]]
  for _, role in play.roles {
    present = role.known_by.filter(actor => actor != absent)
    lineups = lineups.flat_map(lineup => present.map(actor => lineup + [actor]))
  }

  lineups.filter(lineup => play.actors.all((actor, _) => gets_through(play, lineup, actor)))
}

// The fewest roles that have to change hands, if any of the lineups keeps these choices.
pub fn fewest_changes(lineups: [Lineup], players: Map<RoleId, ActorId>, kept: [Choice]) -> Int? {
  lineups
    .filter(lineup => kept.all(choice => lineup[Int(choice.role)] == choice.actor))
    .map(
      lineup => List
        .filled_by(role_count, at => RoleId(at))
        .count(role => players.get(role) != lineup[Int(role)])
    )
    .min()
}
