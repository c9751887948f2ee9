// Edits to a production. Each `save` adds a new item if it's given no id.
import unicode
import ./play { Actor, ActorId, Play, Role, RoleId, Scene, SceneId, SceneMinutes }
import ./production { DateId, Production, TourDate }

pub fn save_scene(
  edit play: Play,
  id: SceneId?,
  title: Str,
  minutes: SceneMinutes,
  roles: [RoleId],
) {
  scene_id = id else SceneId(unused(play.scenes.map(scene => Int(scene.id))))
  scene = Scene { id: scene_id, title, minutes, roles }
  match play.scenes.find_where(other => other.id == scene_id) {
    some(position) => play.scenes[position] = scene
    none => play.scenes.push(scene)
  }
}

pub fn save_role(edit play: Play, id: RoleId?, role: Role, scenes: [SceneId]) {
  role_id = id else RoleId(unused(play.roles.keys().map(key => Int(key))))
  play.roles[role_id] = role
  for edit scene in play.scenes { include(edit scene.roles, role_id, scenes.has(scene.id)) }
}

pub fn save_actor(edit play: Play, id: ActorId?, name: Str, knows: [RoleId]) {
  actor_id = id else ActorId(unused(play.actors.keys().map(key => Int(key))))
  play.actors[actor_id] = Actor { name }
  for role in play.roles.keys() {
    include(edit play.roles[role].known_by, actor_id, knows.has(role))
  }
}

// A date that's already there keeps its absences and its chain.
pub fn save_date(edit production: Production, id: DateId?, date: TourDate) {
  date_id = id else DateId(unused(production.dates.keys().map(key => Int(key))))
  edit saved = production.dates.get_or_insert(date_id, date)
  (saved.place, saved.day, saved.curtain) = (date.place, date.day, date.curtain)
}

// The last date stays, since there has to be a night to cast.
pub fn remove_date(edit production: Production, id: DateId) {
  if production.dates.size > 1 { _ = production.dates.swap_remove(id) }
}

// Drops every mention of something that's been removed. It follows each edit, so that an id can be
// used again without inheriting anything.
pub fn tidy(edit production: Production) {
  (actors, roles) = (production.play.actors.keys(), production.play.roles.keys())
  for edit scene in production.play.scenes { scene.roles = only(scene.roles, roles) }
  for id in roles {
    edit role = production.play.roles[id]
    role.known_by = only(role.known_by, actors)
    if role.usual_actor is some(actor) and not role.known_by.has(actor) { role.usual_actor = none }
  }

  for id in production.dates.keys() {
    edit date = production.dates[id]
    date.absent = only(date.absent, actors)
    date.choices.retain(choice => actors.has(choice.actor) and roles.has(choice.role))
  }
}

// What's wrong with a name, given the names that it mustn't be confused with.
pub fn name_problem(name: Str, others: [Text]) -> Text? {
  key = unicode.name_key(name)
  if key.is_empty() { return "Enter a name." }
  twin = try others.first_where(other => unicode.name_key(other) == key)
  "There’s already one called {twin}."
}

fn unused(taken: [Int]) -> Int {
  var number = 1
  while taken.has(number) { number += 1 }
  number
}

fn include<T: Equal + Copy + Owned>(edit items: List<T>, item: T, is_included: Bool) {
  if not is_included {
    items.retain(other => other != item)
  } else if not items.has(item) {
    items.push(item)
  }
}

// The items that are allowed, in their order and without repeats.
fn only<T: Equal + Copy + Owned>(items: [T], allowed: [T]) -> List<T> {
  var kept = List<T>()
  for item in items { include(edit kept, item, allowed.has(item)) }
  kept
}
