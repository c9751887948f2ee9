// The tidying that follows every save, and the opening of a file. It drops each mention of
// something that's been removed, so that an id can be used again without inheriting anything.
import ./play { ActorId, Costume, Holds, Play, Role, RoleId, Scene, SceneId, ShorterTimes }
import ./production { BeforeTap, Production, TourDate }

pub fn tidy(edit production: Production) {
  spec before = old production
  claim every id, date in before.dates {
    production.dates.get(id) is some(after) and is_tidied_date(after, date, before.play)
  }

  claim every id, role in before.play.roles {
    production.play.roles.get(id) is some(after)
      and is_tidied_role(after, role, id, before.play.actors.keys(), before.play.scenes)
  }

  // A scene keeps those of its roles that remain, and gets no longer or shorter.
  claim production.play.scenes.size == before.play.scenes.size
  claim every position, scene in before.play.scenes {
    spec after = production.play.scenes[position]
    after == Scene { ..scene, roles: after.roles }
      and keeps_only(after.roles, scene.roles, before.play.roles.keys())
  }

  for _, edit date in production.dates { tidy_date(edit date, production.play) }
  edit play = production.play
  (actors, roles) = (play.actors.keys(), play.roles.keys())
  for id, edit role in play.roles { tidy_role(edit role, id, actors, play.scenes) }
  for edit scene in play.scenes { scene.roles = only(scene.roles, roles) }
}

fn tidy_date(edit date: TourDate, play: Play) {
  claim is_tidied_date(date, old date, play)

  (actors, followed) = (play.actors.keys(), play.scenes_before_last())
  date.absent = only(date.absent, actors)
  date.keep_moves_among(actors, play.roles.keys())
  date.holds.retain((id, _) => followed.has(id))
  date.shorter_times.retain(
    (id, minutes) => play.scenes.any(scene => scene.id == id and minutes < scene.minutes)
  )
}

fn tidy_role(edit role: Role, id: RoleId, actors: [ActorId], scenes: [Scene]) {
  claim is_tidied_role(role, old role, id, actors, scenes)

  role.known_by = only(role.known_by, actors)
  if role.usual_actor is some(actor) and not role.known_by.has(actor) { role.usual_actor = none }
  on_stage = scenes.filter(scene => scene.roles.has(id)).map(scene => scene.id)
  for edit costume in role.further_costumes { costume.scenes = only(costume.scenes, on_stage) }
}

// The items that are allowed, in their order and without repeats.
fn only<T: Equal + Copy + Owned>(items: [T], allowed: [T]) -> List<T> {
  claim keeps_only(result, items, allowed)

  var kept = List<T>()
  for item in items {
    if allowed.has(item) and not kept.has(item) { kept.push(item) }
  }

  kept
}

spec fn keeps_only<T: Equal>(kept: [T], items: [T], allowed: [T]) -> Bool {
  (every item in kept { items.has(item) and allowed.has(item) })
    and (every item in items { kept.has(item) or not allowed.has(item) })
}

// Among the actors and roles that remain, the absences and the moves are as they were.
spec fn is_tidied_date(after: TourDate, date: TourDate, play: Play) -> Bool {
  spec (actors, roles) = (play.actors.keys(), play.roles.keys())
  keeps_only(after.absent, date.absent, actors)
    and after.choices == date.choices.filter(it => actors.has(it.actor) and roles.has(it.role))
    and keeps_tap(after.before_tap, date.before_tap, actors, roles)
    and keeps_holds(after.holds, date.holds, play.scenes)
    and keeps_times(after.shorter_times, date.shorter_times, play.scenes)
}

// The moves that a tap set aside are forgotten just when they mention something that's gone.
spec fn keeps_tap(kept: BeforeTap?, tap: BeforeTap?, actors: [ActorId], roles: [RoleId]) -> Bool {
  spec is_intact = tap is some(it)
    and (every actor in it.absent { actors.has(actor) })
    and every choice in it.choices { actors.has(choice.actor) and roles.has(choice.role) }
  kept == if is_intact { tap } else { none }
}

// A hold is forgotten just when its scene is gone or is the last.
spec fn keeps_holds(kept: Holds, holds: Holds, scenes: [Scene]) -> Bool {
  every id: SceneId {
    spec is_followed = any at in 0..scenes.size - 1 { scenes[at].id == id }
    kept.get(id) == if is_followed { holds.get(id) } else { none }
  }
}

// A shorter time is forgotten just when its scene is gone, or is no longer than that in the play.
spec fn keeps_times(kept: ShorterTimes, times: ShorterTimes, scenes: [Scene]) -> Bool {
  every id: SceneId {
    spec is_shorter = times.get(id) is some(minutes)
      and any scene in scenes { scene.id == id and scene.minutes > minutes }
    kept.get(id) == if is_shorter { times.get(id) } else { none }
  }
}

// Those who remain still know the part, a usual actor who knows it keeps it, and no costume gets
// quicker or slower.
spec fn is_tidied_role(
  after: Role,
  role: Role,
  id: RoleId,
  actors: [ActorId],
  scenes: [Scene],
) -> Bool {
  spec keeps_part = role.usual_actor is some(it) and actors.has(it) and role.known_by.has(it)
  keeps_only(after.known_by, role.known_by, actors)
    and keeps_costumes(after.further_costumes, role.further_costumes, scenes, id)
    and after == Role {
      ..role,
      known_by: after.known_by,
      usual_actor: if keeps_part { role.usual_actor } else { none },
      further_costumes: after.further_costumes,
    }
}

// A costume is forgotten in just those scenes that its role is no longer in.
spec fn keeps_costumes(
  kept: [Costume],
  costumes: [Costume],
  scenes: [Scene],
  role: RoleId,
) -> Bool {
  kept.size == costumes.size and every at, costume in costumes {
    kept[at] == Costume { ..costume, scenes: kept[at].scenes } and every id: SceneId {
      kept[at].scenes.has(id)
        == (costume.scenes.has(id)
          and any scene in scenes { scene.id == id and scene.roles.has(role) })
    }
  }
}
