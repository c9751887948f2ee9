// A play as the stage manager enters it: its company, its roles and its running order.
import json { Json }

pub const max_scene_minutes = 600
pub const max_change_minutes = 120

pub type ActorId = distinct Int
pub type RoleId = distinct Int
pub type SceneId = distinct Int

pub type SceneMinutes = Int where 1 <= it <= max_scene_minutes, "Enter from 1 to 600 minutes."
pub type ChangeMinutes = Int where 0 <= it <= max_change_minutes, "Enter from 0 to 120 minutes."

pub data Actor { name: Text }

pub data Role {
  name: Text,
  minutes_to_dress: ChangeMinutes,
  minutes_to_undress: ChangeMinutes,
  known_by: List<ActorId>,
  usual_actor: ActorId?,
}

// A role is on stage for the whole of a scene. An interval is a scene with no roles.
pub data Scene { key id: SceneId, title: Text, minutes: SceneMinutes, roles: List<RoleId> }

pub data Play {
  title: Text,
  actors: Map<ActorId, Actor> = Map(),
  roles: Map<RoleId, Role> = Map(),
  scenes: List<Scene> = [],
}

pub Play is Json

// The rules are stated through these two, which read only what was entered. They're kept apart from
// the code below, so that a slip there can't change a rule.
pub spec fn has_learned(play: Play, actor: ActorId, role: RoleId) -> Bool {
  play.actors.has(actor) and play.roles.has(role) and play.roles[role].known_by.has(actor)
}

pub spec fn required_minutes(play: Play, from: RoleId, to: RoleId) -> Int {
  spec undressing = if play.roles.has(from) { play.roles[from].minutes_to_undress } else { 0 }
  spec dressing = if play.roles.has(to) { play.roles[to].minutes_to_dress } else { 0 }
  undressing + dressing
}

pub fn Play.knows(self, actor: ActorId, role: RoleId) -> Bool {
  claim result == has_learned(self, actor, role)

  part = @roles.get(role) else return false
  @actors.has(actor) and part.known_by.has(actor)
}

// The time that one actor needs to get out of one role's costume and into another's.
pub fn Play.change_minutes(self, from: RoleId, to: RoleId) -> Int {
  claim result == required_minutes(self, from, to)

  (@roles.get(from)?.minutes_to_undress else 0) + (@roles.get(to)?.minutes_to_dress else 0)
}

// How many minutes after the curtain the scene at this position starts.
pub fn Play.start_of(self, position: Size) -> Int {
  require position <= @scenes.size

  @scenes[..position].sum(scene => scene.minutes)
}

pub fn Play.running_minutes(self) -> Int { @start_of(@scenes.size) }

pub fn Play.actor_name(self, id: ActorId) -> Text { @actors.get(id)?.name else "Someone" }
pub fn Play.role_name(self, id: RoleId) -> Text { @roles.get(id)?.name else "A role" }

// The positions of the scenes that a role is in.
pub fn Play.scenes_of(self, role: RoleId) -> List<Size> {
  var positions = List<Size>()
  for position, scene in @scenes {
    if scene.roles.has(role) { positions.push(position) }
  }

  positions
}
