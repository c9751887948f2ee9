// What the editor's forms save. Each `save` adds a new item if it's given no id.
import ./kept_casts { is_covered_cast_kept, keep_casts_on_covered_dates }
import ./play { Actor, ActorId, Play, Role, RoleId, Scene, SceneId, SceneMinutes, has_learned }
import ./production { DateId, Production, TourDate, is_same_but_for_moves }

pub fn save_scene(
  edit production: Production,
  id: SceneId?,
  title: Str,
  minutes: SceneMinutes,
  roles: [RoleId],
) {
  spec earlier = old production.play.scenes

  // The scene takes its old place or goes last, and no other scene is touched.
  claim any position, saved in production.play.scenes {
    saved.title == title
      and saved.minutes == minutes
      and saved.roles == roles
      and if position < earlier.size {
        id == saved.id
          and earlier[position].id == saved.id
          and production.play.scenes == earlier.with_item_at(position, saved)
      } else {
        production.play.scenes == earlier + [saved]
          and every other in earlier { other.id != saved.id }
      }
  }

  claim (production.play.scenes.size == earlier.size) == earlier.any(scene => id == scene.id)
  claim identical(production.play, Play { ..old production.play, scenes: production.play.scenes })

  // A scene that only gets longer gives every date more time, and changes no covered date's cast.
  spec is_only_longer = earlier.first_where(it => id == it.id) is some(usual)
    and usual.minutes < minutes
    and usual.roles == roles
  claim every key, before in old production.dates {
    spec was = before.chain(Frozen.of(old production.play))
    production.dates.get(key) is some(after)
      and is_same_but_for_moves(after, before)
      and if is_only_longer {
        is_covered_cast_kept(was, after.chain(Frozen.of(production.play)))
      } else {
        after == before
      }
  }

  before = Frozen.of(production.play)
  scene_id = id else SceneId(unused(before.scenes.map(scene => Int(scene.id))))
  scene = Scene { id: scene_id, title, minutes, roles }
  position = before.scenes.find_where(other => other.id == scene_id)
    else return production.play.scenes.push(scene)
  production.play.scenes[position] = scene
  if minutes > before.scenes[position].minutes and roles == before.scenes[position].roles {
    keep_casts_on_covered_dates(edit production.dates, before, Frozen.of(production.play))
  }
}

pub fn save_role(edit play: Play, id: RoleId?, role: Role, scenes: [SceneId]) {
  // The role is in just the scenes that were listed, and no other role is touched.
  claim play.scenes.size == old play.scenes.size
  claim any saved, entered in play.roles {
    entered == role
      and (if id is none { not (old play.roles).has(saved) } else { id == saved })
      and (every other: RoleId {
        other == saved or play.roles.get(other) == (old play.roles).get(other)
      })
      and every position, before in old play.scenes {
        every other: RoleId {
          play.scenes[position].roles.has(other)
            == if other == saved { scenes.has(before.id) } else { before.roles.has(other) }
        }
      }
  }

  // No scene gets longer or shorter, or moves.
  claim identical(play, Play { ..old play, roles: play.roles, scenes: play.scenes })
  claim every position, before in old play.scenes {
    play.scenes[position] == Scene { ..before, roles: play.scenes[position].roles }
  }

  role_id = id else RoleId(unused(play.roles.keys().map(key => Int(key))))
  play.roles[role_id] = role
  for edit scene in play.scenes { include(edit scene.roles, role_id, scenes.has(scene.id)) }
}

pub fn save_actor(edit play: Play, id: ActorId?, name: Str, knows: [RoleId]) {
  // The actor knows just the parts that were listed, and nobody else learns or forgets one.
  claim any saved, actor in play.actors {
    actor.name == name
      and (if id is none { not (old play.actors).has(saved) } else { id == saved })
      and every role: RoleId {
        every other: ActorId {
          has_learned(play, other, role)
            == if other == saved {
              (old play.roles).has(role) and knows.has(role)
            } else {
              has_learned(old play, other, role)
            }
        }
      }
  }

  // No scene, costume or usual actor changes.
  claim identical(play, Play { ..old play, actors: play.actors, roles: play.roles })
  claim every key, before in old play.roles {
    play.roles.get(key) is some(after) and after == Role { ..before, known_by: after.known_by }
  }

  actor_id = id else ActorId(unused(play.actors.keys().map(key => Int(key))))
  play.actors[actor_id] = Actor { name }
  set_parts(edit play.roles, actor_id, knows)
}

fn set_parts(edit roles: Map<RoleId, Role>, actor: ActorId, knows: [RoleId]) {
  claim every id: RoleId { roles.has(id) == (old roles).has(id) }
  claim every id, role in old roles {
    every other: ActorId {
      roles[id].known_by.has(other)
        == if other == actor { knows.has(id) } else { role.known_by.has(other) }
    }
  }

  claim every id, before in old roles {
    roles[id] == Role { ..before, known_by: roles[id].known_by }
  }

  for id, edit role in roles { include(edit role.known_by, actor, knows.has(id)) }
}

// A date that's already there keeps its absences, its chain, its holds and its shorter times.
pub fn save_date(edit production: Production, id: DateId?, date: TourDate) {
  claim if id is some(saved) and (old production.dates).get(saved) is some(before) {
    production.dates.get(saved)
      == TourDate { ..before, place: date.place, day: date.day, curtain: date.curtain }
  }

  // A new date is added, and no other date loses its chain.
  claim if id is none {
    any added, entered in production.dates {
      entered == date and not (old production.dates).has(added)
    }
  }

  claim every other, before in old production.dates {
    id == other or production.dates.get(other) == before
  }

  claim identical(production.play, old production.play)

  date_id = id else DateId(unused(production.dates.keys().map(key => Int(key))))
  edit saved = production.dates.get_or_insert(date_id, date)
  (saved.place, saved.day, saved.curtain) = (date.place, date.day, date.curtain)
}

// The last date stays, since there has to be a night to cast.
pub fn remove_date(edit production: Production, id: DateId) {
  if production.dates.size > 1 { _ = production.dates.swap_remove(id) }
}

fn unused(taken: [Int]) -> Int {
  claim not taken.has(result)

  var number = 1
  while taken.has(number) { number += 1 }
  number
}

fn include<T: Equal + Copy + Owned>(edit items: List<T>, item: T, is_included: Bool) {
  if not is_included {
    items.retain(other => other != item)
  } else if not items.has(item) {
    items.push(item)
  }
}
