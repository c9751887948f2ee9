import ./cast { Cast }
import ./chain { Chain, Choice }
import ./play { Actor, ActorId, Play, Role, RoleId, Scene, SceneId }
import ./sample { Member, Part, goat_play }

// A chain in the sample play.
pub fn chain_of(absent: [Member], choices: [(Member, Part)]) -> Chain {
  Chain.replay(
    Cast.usual(Frozen.of(goat_play()), absent.map(member => member.id())),
    choices.map(((member, part)) => Choice { role: part.id(), actor: member.id() }),
  )
}

// A play that's as hard as can be for the search. Everyone knows every part, and each crowd scene
// needs the whole company, so one absence leaves a dead end that takes every order to rule out.
pub fn crowded_play(actors: Int, crowds: Int) -> Play {
  var play = Play { title: "Crowds" }
  for number in 0..actors {
    play.actors[ActorId(number)] = Actor { name: "Actor {number}" }
  }

  for number in 0..actors * crowds {
    play.roles[RoleId(number)] = Role {
      name: "Role {number}",
      minutes_to_dress: 2,
      minutes_to_undress: 1,
      known_by: play.actors.keys(),
      usual_actor: ActorId(number % actors),
    }
  }

  for number in 0..crowds * 10 {
    first = number / 2 % crowds * actors
    roles = if number % 2 == 0 { List.filled_by(actors, at => RoleId(first + at)) } else { [] }
    play.scenes.push(Scene { id: SceneId(number), title: "Scene {number}", minutes: 5, roles })
  }

  play
}
