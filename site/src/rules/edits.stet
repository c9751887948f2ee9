// Edits to a production. Each `save` adds a new item if it's given no id.
import unicode
import ./kept_casts { is_covered_cast_kept, keep_casts_on_covered_dates }
import ./play {
  Actor, ActorId, Costume, Holds, Play, Role, RoleId, Scene, SceneId, SceneMinutes, ShorterTimes,
  has_learned,
}
import ./production { BeforeTap, DateId, Production, TourDate, is_same_but_for_moves }

pub fn save_scene(
  edit play: Play,
  id: SceneId?,
  title: Str,
  minutes: SceneMinutes,
  roles: [RoleId],
) {
  // The scene takes its old place or goes last, and no other scene is touched.
  claim any position, saved in play.scenes {
    saved.title == title
      and saved.minutes == minutes
      and saved.roles == roles
      and if position < old play.scenes.size {
        id == saved.id
          and (old play.scenes)[position].id == saved.id
          and play.scenes == (old play.scenes).with_item_at(position, saved)
      } else {
        play.scenes == old play.scenes + [saved]
          and every other in old play.scenes { other.id != saved.id }
      }
  }

  claim (play.scenes.size == old play.scenes.size) == (old play.scenes).any(scene => id == scene.id)
  claim identical(play, Play { ..old play, scenes: play.scenes })

  scene_id = id else SceneId(unused(play.scenes.map(scene => Int(scene.id))))
  scene = Scene { id: scene_id, title, minutes, roles }
  match play.scenes.find_where(other => other.id == scene_id) {
    some(position) => play.scenes[position] = scene
    none => play.scenes.push(scene)
  }
}

// A scene that only gets longer gives every date more time, and changes no covered date's cast.
pub fn save_scene_on_tour(
  edit production: Production,
  id: SceneId?,
  title: Str,
  minutes: SceneMinutes,
  roles: [RoleId],
) {
  spec is_only_longer = (old production.play.scenes).first_where(it => id == it.id) is some(usual)
    and usual.minutes < minutes
    and usual.roles == roles
  claim every key, before in old production.dates {
    spec was = before.chain(Frozen.of(old production.play))
    production.dates.get(key) is some(after)
      and is_same_but_for_moves(after, before)
      and if is_only_longer {
        is_covered_cast_kept(was, after.chain(Frozen.of(production.play)))
      } else {
        after == before
      }
  }

  before = Frozen.of(production.play)
  save_scene(edit production.play, id, title, minutes, roles)
  scene = before.scenes.first_where(it => id == it.id) else return
  if minutes <= scene.minutes or roles != scene.roles { return }
  keep_casts_on_covered_dates(edit production.dates, before, Frozen.of(production.play))
}

pub fn save_role(edit play: Play, id: RoleId?, role: Role, scenes: [SceneId]) {
  // The role is in just the scenes that were listed, and no other role is touched.
  claim play.scenes.size == old play.scenes.size
  claim any saved, entered in play.roles {
    entered == role
      and (if id is none { not (old play.roles).has(saved) } else { id == saved })
      and (every other: RoleId {
        other == saved or play.roles.get(other) == (old play.roles).get(other)
      })
      and every position, before in old play.scenes {
        every other: RoleId {
          play.scenes[position].roles.has(other)
            == if other == saved { scenes.has(before.id) } else { before.roles.has(other) }
        }
      }
  }

  // No scene gets longer or shorter, or moves.
  claim identical(play, Play { ..old play, roles: play.roles, scenes: play.scenes })
  claim every position, before in old play.scenes {
    play.scenes[position] == Scene { ..before, roles: play.scenes[position].roles }
  }

  role_id = id else RoleId(unused(play.roles.keys().map(key => Int(key))))
  play.roles[role_id] = role
  for edit scene in play.scenes { include(edit scene.roles, role_id, scenes.has(scene.id)) }
}

pub fn save_actor(edit play: Play, id: ActorId?, name: Str, knows: [RoleId]) {
  // The actor knows just the parts that were listed, and nobody else learns or forgets one.
  claim any saved, actor in play.actors {
    actor.name == name
      and (if id is none { not (old play.actors).has(saved) } else { id == saved })
      and every role: RoleId {
        every other: ActorId {
          has_learned(play, other, role)
            == if other == saved {
              (old play.roles).has(role) and knows.has(role)
            } else {
              has_learned(old play, other, role)
            }
        }
      }
  }

  // No scene, costume or usual actor changes.
  claim identical(play, Play { ..old play, actors: play.actors, roles: play.roles })
  claim every key, before in old play.roles {
    play.roles.get(key) is some(after) and after == Role { ..before, known_by: after.known_by }
  }

  actor_id = id else ActorId(unused(play.actors.keys().map(key => Int(key))))
  play.actors[actor_id] = Actor { name }
  set_parts(edit play.roles, actor_id, knows)
}

fn set_parts(edit roles: Map<RoleId, Role>, actor: ActorId, knows: [RoleId]) {
  claim every id: RoleId { roles.has(id) == (old roles).has(id) }
  claim every id, role in old roles {
    every other: ActorId {
      roles[id].known_by.has(other)
        == if other == actor { knows.has(id) } else { role.known_by.has(other) }
    }
  }

  claim every id, before in old roles {
    roles[id] == Role { ..before, known_by: roles[id].known_by }
  }

  for id, edit role in roles { include(edit role.known_by, actor, knows.has(id)) }
}

// A date that's already there keeps its absences, its chain, its holds and its shorter times.
pub fn save_date(edit production: Production, id: DateId?, date: TourDate) {
  claim if id is some(saved) and (old production.dates).get(saved) is some(before) {
    production.dates.get(saved)
      == TourDate { ..before, place: date.place, day: date.day, curtain: date.curtain }
  }

  // A new date is added, and no other date loses its chain.
  claim if id is none {
    any added, entered in production.dates {
      entered == date and not (old production.dates).has(added)
    }
  }

  claim every other, before in old production.dates {
    id == other or production.dates.get(other) == before
  }

  claim identical(production.play, old production.play)

  date_id = id else DateId(unused(production.dates.keys().map(key => Int(key))))
  edit saved = production.dates.get_or_insert(date_id, date)
  (saved.place, saved.day, saved.curtain) = (date.place, date.day, date.curtain)
}

// The last date stays, since there has to be a night to cast.
pub fn remove_date(edit production: Production, id: DateId) {
  if production.dates.size > 1 { _ = production.dates.swap_remove(id) }
}

// Drops every mention of something that's been removed. It follows each edit, so that an id can be
// used again without inheriting anything.
pub fn tidy(edit production: Production) {
  spec before = old production

  // Of those who remain, it changes neither who knows what, who's in a scene, who's absent nor
  // which moves are saved.
  claim every id, role in before.play.roles {
    production.play.roles.get(id) is some(after)
      and keeps_only(after.known_by, role.known_by, before.play.actors.keys())
  }

  claim production.play.scenes.size == before.play.scenes.size
  claim every position, scene in before.play.scenes {
    keeps_only(production.play.scenes[position].roles, scene.roles, before.play.roles.keys())
  }

  claim every id, date in before.dates {
    production.dates.get(id) is some(after)
      and keeps_only(after.absent, date.absent, before.play.actors.keys())
      and after.choices == date.choices.filter(
        choice => before.play.actors.keys().has(choice.actor)
          and before.play.roles.keys().has(choice.role)
      )
  }

  // The moves that a tap set aside are forgotten just when they mention something that's gone.
  claim every id, date in before.dates {
    production.dates.get(id) is some(after)
      and keeps_tap(
        after.before_tap,
        date.before_tap,
        before.play.actors.keys(),
        before.play.roles.keys(),
      )
  }

  // A hold is forgotten just when its scene is gone or is the last.
  claim every id, date in before.dates {
    production.dates.get(id) is some(after)
      and keeps_holds(after.holds, date.holds, before.play.scenes)
  }

  // A shorter time is forgotten just when its scene is gone, or is no longer than that in the play.
  claim every id, date in before.dates {
    production.dates.get(id) is some(after)
      and keeps_times(after.shorter_times, date.shorter_times, before.play.scenes)
  }

  // No scene or costume gets longer or shorter, and a usual actor who knows the part keeps it.
  claim every position, scene in before.play.scenes {
    production.play.scenes[position]
      == Scene { ..scene, roles: production.play.scenes[position].roles }
  }

  claim every id, role in before.play.roles {
    spec keeps_part = role.usual_actor is some(actor) and has_learned(before.play, actor, id)
    production.play.roles.get(id) is some(after)
      and after == Role {
        ..role,
        known_by: after.known_by,
        usual_actor: if keeps_part { role.usual_actor } else { none },
        further_costumes: after.further_costumes,
      }
  }

  // A costume is forgotten in just those scenes that its role is no longer in.
  claim every id, role in before.play.roles {
    production.play.roles.get(id) is some(after)
      and keeps_costumes(after.further_costumes, role.further_costumes, before.play.scenes, id)
  }

  (actors, roles) = (production.play.actors.keys(), production.play.roles.keys())
  followed = production.play.scenes_before_last()
  forget_times_not_shorter(edit production.dates, production.play.scenes)
  forget_taps_out_of_date(edit production.dates, actors, roles)
  forget_costumes_off_stage(edit production.play.roles, production.play.scenes)
  for edit scene in production.play.scenes { scene.roles = only(scene.roles, roles) }
  for _, edit role in production.play.roles {
    role.known_by = only(role.known_by, actors)
    if role.usual_actor is some(actor) and not role.known_by.has(actor) { role.usual_actor = none }
  }

  for _, edit date in production.dates {
    date.absent = only(date.absent, actors)
    date.choices.retain(choice => actors.has(choice.actor) and roles.has(choice.role))
    date.holds.retain((scene, _) => followed.has(scene))
  }
}

fn forget_taps_out_of_date(edit dates: Map<DateId, TourDate>, actors: [ActorId], roles: [RoleId]) {
  claim dates.keys() == (old dates).keys()
  claim every id, before in old dates {
    identical(dates[id], TourDate { ..before, before_tap: dates[id].before_tap })
      and keeps_tap(dates[id].before_tap, before.before_tap, actors, roles)
  }

  for _, edit date in dates { date.before_tap = if_intact(date.before_tap, actors, roles) }
}

fn if_intact(tap: BeforeTap?, actors: [ActorId], roles: [RoleId]) -> BeforeTap? {
  claim keeps_tap(result, tap, actors, roles)

  it = try tap
  is_intact = it.absent.all(actor => actors.has(actor))
    and it.choices.all(choice => actors.has(choice.actor) and roles.has(choice.role))
  if is_intact { it } else { none }
}

spec fn keeps_tap(kept: BeforeTap?, tap: BeforeTap?, actors: [ActorId], roles: [RoleId]) -> Bool {
  opaque
  spec is_intact = tap is some(it)
    and (every actor in it.absent { actors.has(actor) })
    and every choice in it.choices { actors.has(choice.actor) and roles.has(choice.role) }
  kept == if is_intact { tap } else { none }
}

spec fn keeps_holds(kept: Holds, holds: Holds, scenes: [Scene]) -> Bool {
  every id: SceneId {
    spec is_followed = any at in 0..scenes.size - 1 { scenes[at].id == id }
    kept.get(id) == if is_followed { holds.get(id) } else { none }
  }
}

fn forget_times_not_shorter(edit dates: Map<DateId, TourDate>, scenes: [Scene]) {
  claim dates.keys() == (old dates).keys()
  claim every id, before in old dates {
    identical(dates[id], TourDate { ..before, shorter_times: dates[id].shorter_times })
      and keeps_times(dates[id].shorter_times, before.shorter_times, scenes)
  }

  for _, edit date in dates {
    date.shorter_times.retain(
      (id, minutes) => scenes.any(it => it.id == id and minutes < it.minutes)
    )
  }
}

spec fn keeps_times(kept: ShorterTimes, times: ShorterTimes, scenes: [Scene]) -> Bool {
  every id: SceneId {
    spec is_shorter = times.get(id) is some(minutes)
      and any scene in scenes { scene.id == id and scene.minutes > minutes }
    kept.get(id) == if is_shorter { times.get(id) } else { none }
  }
}

fn forget_costumes_off_stage(edit roles: Map<RoleId, Role>, scenes: [Scene]) {
  claim roles.keys() == (old roles).keys()
  claim every id, before in old roles {
    roles[id] == Role { ..before, further_costumes: roles[id].further_costumes }
      and keeps_costumes(roles[id].further_costumes, before.further_costumes, scenes, id)
  }

  for id, edit role in roles {
    role.further_costumes = worn_on_stage(role.further_costumes, scenes, id)
  }
}

fn worn_on_stage(costumes: [Costume], scenes: [Scene], role: RoleId) -> List<Costume> {
  claim keeps_costumes(result, costumes, scenes, role)

  on_stage = scenes.filter(scene => scene.roles.has(role)).map(scene => scene.id)
  costumes.map(costume => Costume { ..costume, scenes: only(costume.scenes, on_stage) })
}

spec fn keeps_costumes(
  kept: [Costume],
  costumes: [Costume],
  scenes: [Scene],
  role: RoleId,
) -> Bool {
  kept.size == costumes.size and every at, costume in costumes {
    kept[at] == Costume { ..costume, scenes: kept[at].scenes } and every id: SceneId {
      kept[at].scenes.has(id)
        == (costume.scenes.has(id)
          and any scene in scenes { scene.id == id and scene.roles.has(role) })
    }
  }
}

spec fn keeps_only<T: Equal>(kept: [T], items: [T], allowed: [T]) -> Bool {
  (every item in kept { items.has(item) and allowed.has(item) })
    and (every item in items { kept.has(item) or not allowed.has(item) })
}

// What's wrong with a name, given the names that it mustn't be confused with.
pub fn name_problem(name: Str, others: [Text]) -> Text? {
  key = unicode.name_key(name)
  if key.is_empty() { return "Enter a name." }
  twin = try others.first_where(other => unicode.name_key(other) == key)
  "There’s already one called {twin}."
}

fn unused(taken: [Int]) -> Int {
  claim not taken.has(result)

  var number = 1
  while taken.has(number) { number += 1 }
  number
}

fn include<T: Equal + Copy + Owned>(edit items: List<T>, item: T, is_included: Bool) {
  if not is_included {
    items.retain(other => other != item)
  } else if not items.has(item) {
    items.push(item)
  }
}

// The items that are allowed, in their order and without repeats.
fn only<T: Equal + Copy + Owned>(items: [T], allowed: [T]) -> List<T> {
  claim keeps_only(result, items, allowed)

  var kept = List<T>()
  for item in items { include(edit kept, item, allowed.has(item)) }
  kept
}
