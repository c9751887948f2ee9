import ./cast { Cast }
import ./chain { Chain, Choice }
import ./play {
  Actor, ActorId, ChangeMinutes, Costume, HoldMinutes, Holds, Play, Role, RoleId, Scene, SceneId,
}
import ./sample { Member, Part, goat_play }

// A chain in the sample play.
pub fn chain_of(absent: [Member], choices: [(Member, Part)]) -> Chain {
  Chain.replay(
    Cast.usual(Frozen.of(goat_play()), absent.map(member => member.id())),
    choices.map(((member, part)) => Choice { role: part.id(), actor: member.id() }),
  )
}

// Holds after the sample's scenes of these titles.
pub fn holds_after(scenes: [(Text, HoldMinutes)]) -> Holds {
  play = goat_play()
  Map.of(scenes, ((title, minutes)) => {
    scene = play.scenes.first_where(scene => scene.title == title) else panic("no such scene")
    (scene.id, minutes)
  })
}

// The sample play, with one further costume that's worn in the scenes of these titles.
pub fn play_with_costume(
  part: Part,
  name: Str,
  dress: ChangeMinutes,
  undress: ChangeMinutes,
  worn_in: [Text],
) -> Play {
  var play = goat_play()
  scenes = play.scenes.filter(scene => worn_in.has(scene.title)).map(scene => scene.id)
  play.roles[part.id()].further_costumes.push(Costume {
    name,
    minutes_to_dress: dress,
    minutes_to_undress: undress,
    scenes,
  })

  play
}

// A play that's as hard as can be for the search. Everyone knows every part, and each crowd scene
// needs the whole company, so one absence leaves a dead end that takes every order to rule out.
pub fn crowded_play(actors: Int, crowds: Int) -> Play {
  var play = Play { title: "Crowds" }
  for number in 0..actors {
    play.actors[ActorId(number)] = Actor { name: "Actor {number}" }
  }

  for number in 0..actors * crowds {
    play.roles[RoleId(number)] = Role {
      name: "Role {number}",
      minutes_to_dress: 2,
      minutes_to_undress: 1,
      known_by: play.actors.keys(),
      usual_actor: ActorId(number % actors),
    }
  }

  for number in 0..crowds * 10 {
    first = number / 2 % crowds * actors
    roles = if number % 2 == 0 { List.filled_by(actors, at => RoleId(first + at)) } else { [] }
    play.scenes.push(Scene { id: SceneId(number), title: "Scene {number}", minutes: 5, roles })
  }

  play
}

// Adds an actor who knows these roles.
pub fn add_actor(edit play: Play, name: Str, knows: [RoleId]) -> ActorId {
  id = ActorId(play.actors.size)
  play.actors[id] = Actor { name }
  for role in knows { play.roles[role].known_by.push(id) }
  id
}

// Adds a role to the first scene, where it clashes with all the others.
pub fn add_walk_on(edit play: Play, name: Str, usual: ActorId) -> RoleId {
  id = RoleId(play.roles.size)
  play.roles[id] = Role {
    name,
    minutes_to_dress: 0,
    minutes_to_undress: 0,
    known_by: [usual],
    usual_actor: usual,
  }

  play.scenes[0].roles.push(id)
  id
}

// Adds a role that's in no scene, and is usually played by the first of those who know it.
pub fn add_song(edit play: Play, known_by: [ActorId]) -> RoleId {
  id = RoleId(play.roles.size)
  play.roles[id] = Role {
    name: "Song",
    minutes_to_dress: 0,
    minutes_to_undress: 0,
    known_by,
    usual_actor: known_by[0],
  }

  id
}

// A crowd that Actor 0 can miss, though the search gives up before it finds out how. Only Spare can
// save it, by taking Role 0 and leaving two roles to Extra, and a cover who gives up two is tried
// last. If Soloist takes Role 0, nobody can play Solo, which the search sees at once.
pub fn play_with_hidden_way_out() -> Play {
  var play = crowded_play(10, 1)
  soloist = add_actor(edit play, "Soloist", [RoleId(0)])
  _ = add_walk_on(edit play, "Solo", soloist)
  spare = add_actor(edit play, "Spare", [RoleId(0)])
  (early, late) = (add_walk_on(edit play, "Early", spare), add_walk_on(edit play, "Late", spare))
  _ = play.scenes[0].roles.pop()
  play.scenes[2].roles.push(late)
  _ = add_actor(edit play, "Extra", [early, late])
  play
}

// A crowd where the search soon finds an ending, but can't try every shorter shuffle. Only Spare
// can join the crowd, and then each of six walk-ons passes to the next extra, for seven moves in
// all.
pub fn play_with_long_way_out() -> Play {
  var play = crowded_play(10, 1)
  var holder = add_actor(edit play, "Spare", play.roles.keys())
  for number in 1..=6 {
    walk_on = add_walk_on(edit play, "Walk-on {number}", holder)
    holder = add_actor(edit play, "Extra {number}", [walk_on])
  }

  // The search tries covers in the company's order, so Spare goes first.
  spare = ActorId(10)
  order = play.actors.keys().sorted_by(id => id != spare)
  play.actors = Map.of(order, id => (id, play.actors[id]))
  play
}

// The same, but Shortcut can take Role 0 and leave two roles to Helper, for three moves in all. The
// search stops before it comes to that.
pub fn play_with_missed_shortcut() -> Play {
  var play = play_with_long_way_out()
  shortcut = add_actor(edit play, "Shortcut", [RoleId(0)])
  (early, late) =
    (add_walk_on(edit play, "Early", shortcut), add_walk_on(edit play, "Late", shortcut))
  _ = play.scenes[0].roles.pop()
  play.scenes[2].roles.push(late)
  _ = add_actor(edit play, "Helper", [early, late])
  play
}

// A small production, as the page saves it.
pub const tortoise_file =
  `{"play":{"title":"Tortoise","actors":[[1,{"name":"Ada"}],[2,{"name":"Obi"}]],`
    + `"roles":[[1,{"name":"Drummer","minutes_to_dress":3,"minutes_to_undress":2,"known_by":[1,2],`
    + `"usual_actor":1}]],"scenes":[{"id":1,"title":"Feast","minutes":9,"roles":[1]}]},`
    + `"dates":[[1,{"place":"Jos","day":"2027-02-12","curtain":"19:00:00","absent":[1],"choices":[]}]]}`
