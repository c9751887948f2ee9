// Generated plays that are small enough to try every cast of.
import random
import ../play { Actor, ActorId, Costume, Play, Role, RoleId, Scene, SceneId }

pub const actor_count = 4
pub const role_count = 5

pub fn small_play(seed: u32) -> Play {
  var rng = random.new(seed), play = Play { title: "Small" }
  for number in 0..actor_count {
    play.actors[ActorId(number)] = Actor { name: "Actor {number}" }
  }

  for number in 0..role_count {
    usual = ActorId((number + rng.below(2)) % actor_count)
    play.roles[RoleId(number)] = Role {
      name: "Role {number}",
      minutes_to_dress: rng.below(4),
      minutes_to_undress: rng.below(3),
      known_by: play.actors.keys().filter(actor => actor == usual or rng.below(2) == 0),
      usual_actor: if rng.below(8) > 0 { usual } else { none },
    }
  }

  for number in 0..rng.below(9) {
    roles = play.roles.keys().filter(_ => rng.below(5) == 0)
    play.scenes.push(Scene { id: SceneId(number), title: "", minutes: 1 + rng.below(4), roles })
  }

  for _, edit role in play.roles {
    for number in 0..max(rng.below(5) - 2, 0) {
      role.further_costumes.push(Costume {
        name: "Costume {number}",
        minutes_to_dress: rng.below(4),
        minutes_to_undress: rng.below(3),
        scenes: play.scenes.map(scene => scene.id).filter(_ => rng.below(3) == 0),
      })
    }
  }

  // Some holds are at their limit, or near it.
  for scene in play.scenes_before_last() {
    if rng.below(8) == 0 { play.holds[scene] = [1, 2, 14, 15][rng.below(4)] }
  }

  play
}

// Few enough scenes to try every set of holds, and busy enough to need them. No change takes more
// than 5 minutes, so no more need be added after any scene.
pub fn rushed_play(seed: u32) -> Play {
  var rng = random.new(seed), play = small_play(seed)
  play.scenes.truncate(5)
  for edit scene in play.scenes {
    scene.minutes = 1 + rng.below(2)
    if scene.roles.is_empty() { scene.roles.push(RoleId(rng.below(role_count))) }
  }

  play
}
