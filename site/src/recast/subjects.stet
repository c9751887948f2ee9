// The stage with a role, an actor or a scene in the center.
import locale
import ../book
import ../rules/play { ActorId, Role, RoleId, SceneId }
import ../wording { why_unplayable }
import ./cards { RoleCard, SceneCard, availability }
import ./clock { scene_times }
import ./covers { Covers }
import ./links { ActorLink, RoleLink }
import ./orbit { Card, Orbit, Spotlight, Wing, plain_threads }
import ./timing_forms { HoldForm, RunningTimeForm }

pub view RoleOrbit(id: RoleId) {
  role = book.play.roles.get(id) else return
  player = book.chain.cast.players.get(id)
  scenes = book.play.scenes_of(id)

  <Orbit>
    <Spotlight
      kind={if player is none { "Empty role" } else { "Role" }}
      name={role.name}
      is_empty={player is none}
    >
      if player is some(actor) { <ActorLink id={actor}/> } else { <p>{why_empty(id)}</p> }
      for at, line in costume_lines(role) key at { <small class="muted">{line}</small> }
    </Spotlight>
    if player is none { <Covers role={id}/> } else { <Understudies role={id}/> }
    <Wing
      side={:left}
      title="On stage in"
      threads={plain_threads(scenes.size)}
      if_empty="No scenes yet."
    >
      for position in scenes { <SceneCard position={position}/> }
    </Wing>
  </Orbit>
}

fn costume_lines(role: Role) -> List<Text> {
  first = if role.further_costumes.is_empty() { "Costume" } else { "First costume" }
  var lines: List<Text> = ["{first}: {role.minutes_to_dress} min on, {role.minutes_to_undress} off"]
  for at, it in role.further_costumes {
    titles =
      book.play.scenes.filter(scene => role.costume_in(scene.id) == at).map(scene => scene.title)
    scenes = if titles.is_empty() { "no scene" } else { locale.list(titles) }
    lines.push("{it.name}: {it.minutes_to_dress} min on, {it.minutes_to_undress} off, in {scenes}")
  }

  lines
}

fn why_empty(role: RoleId) -> Text {
  if why_unplayable(book.night.value, role) is some(why) { return why }
  if book.chain.moves.first_where(move => move.gave_up.has(role)) is some(move) {
    return "{book.play.actor_name(move.actor)} gave it up to play {book.play.role_name(move.role)}."
  }

  usual = book.play.roles.get(role)?.usual_actor else return "It has no usual actor."
  name = book.play.actor_name(usual)
  if book.date.absent.has(usual) {
    "{name} missed the bus."
  } else {
    "It clashes with another of {name}’s usual roles."
  }
}

view Understudies(role: RoleId) {
  others = book.play.actors.keys()
    .filter(actor => book.play.knows(actor, role) and book.chain.cast.players.get(role) != actor)

  <Wing
    side={:right}
    title="Also known by"
    threads={plain_threads(others.size)}
    if_empty="Nobody else knows this part."
  >
    for actor in others key actor {
      <Card>
        <div class="row">
          <ActorLink id={actor}/>
          " "
          <small class="muted end">{availability(actor, role)}</small>
        </div>
      </Card>
    }
  </Wing>
}

pub view ActorOrbit(id: ActorId) {
  playing = book.chain.cast.roles_of(id)
  known = book.play.roles.keys().filter(role => book.play.knows(id, role) and not playing.has(role))
  is_absent = book.date.absent.has(id)

  <Orbit>
    <Spotlight kind="Actor" name={book.play.actor_name(id)} is_empty={is_absent}>
      <p>
        if is_absent {
          "Missed the bus."
        } else {
          "On stage for {minutes_on_stage(playing)} of {book.night.running_minutes()} minutes."
        }
      </p>
    </Spotlight>
    <Wing
      side={:left}
      title="Plays tonight"
      threads={plain_threads(playing.size)}
      if_empty="No roles tonight."
    >
      for role in playing key role {
        <Card>
          <div><RoleLink id={role}/></div>
          <small class="muted">{book.play.scenes_of(role).size.with_noun("scene", "scenes")}</small>
        </Card>
      }
    </Wing>
    <Wing
      side={:right}
      title={if is_absent { "Knows" } else { "Also knows" }}
      threads={plain_threads(known.size)}
      if_empty="No other parts."
    >
      for role in known key role {
        <RoleCard role={role}>
          if not is_absent { <small class="muted">{availability(id, role)}</small> }
        </RoleCard>
      }
    </Wing>
  </Orbit>
}

fn minutes_on_stage(roles: [RoleId]) -> Int {
  book.night.scenes
    .filter(scene => scene.roles.any(role => roles.has(role)))
    .sum(scene => scene.minutes)
}

pub view SceneOrbit(id: SceneId) {
  position = book.play.scenes.find_where(scene => scene.id == id) else return
  scene = book.play.scenes[position]
  neighbors = [position - 1, position + 1].filter(other => 0 <= other < book.play.scenes.size)

  <Orbit>
    <Spotlight kind="Scene" name={scene.title}>
      <p>"{scene_times(position)}, {book.night.scenes[position].minutes} min"</p>
    </Spotlight>
    <Wing
      side={:right}
      title="On stage"
      threads={plain_threads(scene.roles.size)}
      if_empty="Nobody is on stage, so everyone has time to change."
    >
      for role in scene.roles key role { <RoleCard role={role}/> }
    </Wing>
    <Wing
      side={:left}
      title="Either side"
      threads={plain_threads(neighbors.size)}
      if_empty="No other scenes."
    >
      for other in neighbors { <SceneCard position={other}/> }
    </Wing>
  </Orbit>
  <RunningTimeForm scene={scene} key={id}/>
  if position + 1 < book.play.scenes.size {
    <HoldForm scene={scene} key={id}/>
  } else {
    <small class="muted">"The show ends with this scene, so there’s no hold after it."</small>
  }
}
