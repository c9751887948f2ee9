// A play as the stage manager enters it: its company, its roles and its running order.
import json { Json }

pub const max_scene_minutes = 600
pub const max_change_minutes = 120
pub const max_hold_minutes = 15

pub type ActorId = distinct Int
pub type RoleId = distinct Int
pub type SceneId = distinct Int

pub type SceneMinutes = Int where 1 <= it <= max_scene_minutes, "Enter from 1 to 600 minutes."
pub type ChangeMinutes = Int where 0 <= it <= max_change_minutes, "Enter from 0 to 120 minutes."
pub type HoldMinutes = Int where 1 <= it <= max_hold_minutes, "Enter from 1 to 15 minutes."

// How long the show waits after each of these scenes, with nobody on stage.
pub type Holds = Map<SceneId, HoldMinutes>

// How long each of these scenes runs on one date, in place of its time in the play.
pub type ShorterTimes = Map<SceneId, SceneMinutes>

pub data Actor { name: Text }

pub data Costume {
  name: Text,
  minutes_to_dress: ChangeMinutes,
  minutes_to_undress: ChangeMinutes,
  scenes: List<SceneId>,
}

// A role's own minutes are for its first costume. It wears that in a scene unless one of its
// further costumes lists the scene, and then it wears the first of those that does.
pub data Role {
  name: Text,
  minutes_to_dress: ChangeMinutes,
  minutes_to_undress: ChangeMinutes,
  known_by: List<ActorId>,
  usual_actor: ActorId?,
  further_costumes: List<Costume> = [],
}

Role is Json { omits_defaults = true }

// A role as it's dressed for a scene.
pub data Outfit { role: RoleId, scene: SceneId }

// A role is on stage for the whole of a scene. An interval is a scene with no roles.
pub data Scene { key id: SceneId, title: Text, minutes: SceneMinutes, roles: List<RoleId> }

// Holds belong to a date. The saved play has none, and each date works on a copy that has its own
// holds and running times.
pub data Play {
  title: Text,
  actors: Map<ActorId, Actor> = Map(),
  roles: Map<RoleId, Role> = Map(),
  scenes: List<Scene> = [],
  holds: Holds = Map(),
}

pub Play is Json { skip holds }

// The rules are stated through these, which read only what was entered. They're kept apart from
// the code below, so that a slip there can't change a rule.
pub spec fn has_learned(play: Play, actor: ActorId, role: RoleId) -> Bool {
  play.actors.has(actor) and play.roles.has(role) and play.roles[role].known_by.has(actor)
}

// Which of the role's further costumes is worn. It's none for the first costume.
pub spec fn worn(play: Play, it: Outfit) -> Size? {
  role = try play.roles.get(it.role)
  role.further_costumes.find_where(costume => costume.scenes.has(it.scene))
}

pub spec fn dressing(play: Play, it: Outfit) -> Int {
  role = play.roles.get(it.role) else return 0
  at = worn(play, it) else return role.minutes_to_dress
  role.further_costumes[at].minutes_to_dress
}

pub spec fn undressing(play: Play, it: Outfit) -> Int {
  role = play.roles.get(it.role) else return 0
  at = worn(play, it) else return role.minutes_to_undress
  role.further_costumes[at].minutes_to_undress
}

pub spec fn is_same_costume(play: Play, a: Outfit, b: Outfit) -> Bool {
  a.role == b.role and worn(play, a) == worn(play, b)
}

pub spec fn required_minutes(play: Play, from: Outfit, to: Outfit) -> Int {
  if is_same_costume(play, from, to) { 0 } else { undressing(play, from) + dressing(play, to) }
}

pub spec fn minutes_held(play: Play, scenes: [Scene]) -> Int {
  scenes.sum(scene => if play.holds.get(scene.id) is some(minutes) { minutes } else { 0 })
}

// The minutes from the curtain to the scene at this position.
pub spec fn minutes_before(play: Play, position: Int) -> Int {
  play.scenes[..position].sum(scene => scene.minutes) + minutes_held(play, play.scenes[..position])
}

pub fn Play.knows(self, actor: ActorId, role: RoleId) -> Bool {
  claim result == has_learned(self, actor, role)

  part = @roles.get(role) else return false
  @actors.has(actor) and part.known_by.has(actor)
}

// The position among the further costumes of the one that's worn in a scene, if any is.
pub fn Role.costume_in(self, scene: SceneId) -> Size? {
  @further_costumes.find_where(costume => costume.scenes.has(scene))
}

pub fn Play.minutes_to_dress(self, it: Outfit) -> Int {
  claim result == dressing(self, it)

  role = @roles.get(it.role) else return 0
  at = role.costume_in(it.scene) else return role.minutes_to_dress
  role.further_costumes[at].minutes_to_dress
}

fn Play.minutes_to_undress(self, it: Outfit) -> Int {
  claim result == undressing(self, it)

  role = @roles.get(it.role) else return 0
  at = role.costume_in(it.scene) else return role.minutes_to_undress
  role.further_costumes[at].minutes_to_undress
}

pub fn Play.needs_change(self, from: Outfit, to: Outfit) -> Bool {
  claim result == not is_same_costume(self, from, to)

  if from.role != to.role { return true }
  role = @roles.get(from.role) else return false
  role.costume_in(from.scene) != role.costume_in(to.scene)
}

// The time that one actor needs to get out of one costume and into the next.
pub fn Play.change_minutes(self, from: Outfit, to: Outfit) -> Int {
  claim result == required_minutes(self, from, to)

  if @needs_change(from, to) { @minutes_to_undress(from) + @minutes_to_dress(to) } else { 0 }
}

// How the role is dressed for the scene at this position.
pub fn Play.outfit(self, role: RoleId, position: Size) -> Outfit {
  require position < @scenes.size

  Outfit { role, scene: @scenes[position].id }
}

pub fn Play.with_holds(self, holds: Holds) -> Frozen<Play> { Frozen.of(Play { ..self, holds }) }

// The scenes that can have a hold.
pub fn Play.scenes_before_last(self) -> List<SceneId> {
  @scenes[..max(@scenes.size - 1, 0)].map(scene => scene.id)
}

// This is 0 if there's no hold.
pub fn Play.hold_after(self, scene: SceneId) -> Int { @holds.get(scene) else 0 }

// How many minutes after the curtain the scene at this position starts.
pub fn Play.start_of(self, position: Size) -> Int {
  require position <= @scenes.size
  claim result == minutes_before(self, position)

  earlier = @scenes[..position]
  earlier.sum(scene => scene.minutes) + earlier.sum(scene => @hold_after(scene.id))
}

// A scene's hold, if it has one, starts then.
pub fn Play.end_of(self, position: Size) -> Int {
  require position < @scenes.size

  @start_of(position) + @scenes[position].minutes
}

pub fn Play.running_minutes(self) -> Int { @start_of(@scenes.size) }

pub fn Play.actor_name(self, id: ActorId) -> Text { @actors.get(id)?.name else "Someone" }
pub fn Play.role_name(self, id: RoleId) -> Text { @roles.get(id)?.name else "A role" }

// Such as "Risi (white wrapper)", or just "Risi" in her first costume.
pub fn Play.outfit_name(self, it: Outfit) -> Text {
  role = @roles.get(it.role) else return @role_name(it.role)
  at = role.costume_in(it.scene) else return role.name
  "{role.name} ({role.further_costumes[at].name})"
}

// The positions of the scenes that a role is in.
pub fn Play.scenes_of(self, role: RoleId) -> List<Size> {
  var positions = List<Size>()
  for position, scene in @scenes {
    if scene.roles.has(role) { positions.push(position) }
  }

  positions
}
