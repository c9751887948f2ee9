// What an actor has to be able to read on their sheet. Nothing here is compiled into the page, and
// none of it calls the code that writes the words.
import ../rules/cast { Cast }
import ../rules/play {
  ActorId, Outfit, Play, Role, RoleId, dressing, is_same_costume, minutes_before, worn,
  required_minutes,
}
import ../rules/production { TourDate, time_at }
import ../rules/track { Appearance, outfit_of, track_of }
import ./sheet { Cue, Sheet }

// A cue names any costume but the role's first.
spec fn called(play: Play, role: Role, it: Outfit) -> Str {
  at = worn(play, it) else return role.name
  "{role.name} ({role.further_costumes[at].name})"
}

spec fn stays_dressed(play: Play, before: Appearance, after: Appearance) -> Bool {
  max(before.scene, after.scene) < play.scenes.size
    and is_same_costume(play, outfit_of(play, before), outfit_of(play, after))
}

spec fn is_at(cue: Cue, date: TourDate, minute: Int) -> Bool {
  cue.minute == minute and cue.time == time_at(date, minute)
}

// Dressing for the first entrance starts just early enough.
pub spec fn is_dressing(cue: Cue, play: Play, date: TourDate, first: Appearance) -> Bool {
  opaque
  role = play.roles.get(first.role) else return false
  if first.scene >= play.scenes.size { return false }
  outfit = outfit_of(play, first)
  cue.kind == :dress
    and is_at(cue, date, first.starts - dressing(play, outfit))
    and cue.title == "Dress as {called(play, role, outfit)}"
    and cue.detail == "It takes {dressing(play, outfit)} min."
}

// A scene is marked as covered exactly when the role isn't usually this actor's.
pub spec fn is_entrance(
  cue: Cue,
  play: Play,
  date: TourDate,
  actor: ActorId,
  it: Appearance,
) -> Bool {
  opaque
  role = play.roles.get(it.role) else return false
  scene = play.scenes.get(it.scene) else return false
  cue.kind == (if role.usual_actor == actor { :scene } else { :covered_scene })
    and is_at(cue, date, it.starts)
    and cue.title == scene.title
    and cue.detail == "On as {role.name} until {time_at(date, it.ends)}."
}

// A change starts at the exit, and is called quick if it has two minutes or less to spare.
pub spec fn is_change(
  cue: Cue,
  play: Play,
  date: TourDate,
  before: Appearance,
  after: Appearance,
) -> Bool {
  opaque
  role = play.roles.get(after.role) else return false
  if max(before.scene, after.scene) >= play.scenes.size { return false }
  name = called(play, role, outfit_of(play, after))
  needs = required_minutes(play, outfit_of(play, before), outfit_of(play, after))
  has = after.starts - before.ends
  is_at(cue, date, before.ends)
    and cue.detail == "It takes {needs} min, and you have {has}."
    and if has <= needs + 2 {
      cue.kind == :quick_change and cue.title == "Quick change to {name}"
    } else {
      cue.kind == :change and cue.title == "Change to {name}"
    }
}

// The cues are the first dressing, and then each entrance in order, with a change before it
// wherever the costume differs from the last. There are no others.
pub spec fn follows_track(
  cues: [Cue],
  play: Play,
  date: TourDate,
  actor: ActorId,
  track: [Appearance],
) -> Bool {
  last = track.last() else return cues.is_empty()
  if cues.size < 2 or not is_entrance(cues[cues.size - 1], play, date, actor, last) { return false }
  (earlier, cue_before) = (track[..track.size - 1], cues[cues.size - 2])
  before = earlier.last() else return cues.size == 2 and is_dressing(cue_before, play, date, last)
  if stays_dressed(play, before, last) {
    return follows_track(cues[..cues.size - 1], play, date, actor, earlier)
  }

  is_change(cue_before, play, date, before, last)
    and follows_track(cues[..cues.size - 2], play, date, actor, earlier)
}

// A hold starts when its scene ends.
pub spec fn is_hold(cue: Cue, play: Play, date: TourDate, position: Int) -> Bool {
  opaque
  scene = play.scenes.get(position) else return false
  minutes = play.holds.get(scene.id) else return false
  cue.kind == :hold
    and is_at(cue, date, minutes_before(play, position) + scene.minutes)
    and cue.title == "Hold"
    and cue.detail == "The show waits {minutes} min after {scene.title}."
}

// There's a cue for each hold in the first `count` scenes, and for no other hold.
pub spec fn gives_holds(cues: [Cue], play: Play, date: TourDate, count: Int) -> Bool {
  (every position in 0..count {
    if play.holds.has(play.scenes[position].id) {
      any cue in cues { is_hold(cue, play, date, position) }
    }
  })
    and cues.count(cue => cue.kind == :hold)
      == play.scenes[..count].count(scene => play.holds.has(scene.id))
}

// The cues are in time order, and a hold comes before any other of its minute.
pub spec fn is_in_order(cues: [Cue]) -> Bool {
  every later in 0..cues.size {
    every earlier in 0..later {
      cues[earlier].minute < cues[later].minute
        or (cues[earlier].minute == cues[later].minute and cues[later].kind != :hold)
    }
  }
}

pub spec fn without_holds(cues: [Cue]) -> [Cue] { cues.filter(cue => cue.kind != :hold) }

// The line of news, if any, that an actor needs about one role.
pub spec fn is_news(line: Str, cast: Cast, actor: ActorId, id: RoleId) -> Bool {
  role = cast.play.roles.get(id) else return false
  player = cast.players.get(id) else return false
  if player == actor {
    return role.usual_actor != actor and line == "You cover {role.name}."
  }

  role.usual_actor == actor and line == "{cast.play.actors[player].name} takes your {role.name}."
}

// The actor is told of each role that they've gained or lost, and of nothing else.
pub spec fn tells_news(news: [Text], cast: Cast, actor: ActorId) -> Bool {
  (every line in news {
    any id, _ in cast.play.roles { is_news(line, cast, actor, id) }
  })
    and every id, role in cast.play.roles {
      if (cast.players.get(id) == actor) != (role.usual_actor == actor) {
        any line in news { is_news(line, cast, actor, id) }
      }
    }
}

pub spec fn is_right(sheet: Sheet, cast: Cast, date: TourDate) -> Bool {
  opaque
  cast.play.actors.get(sheet.actor)?.name == sheet.name
    and follows_track(
      without_holds(sheet.cues),
      cast.play.value,
      date,
      sheet.actor,
      track_of(cast, sheet.actor),
    )
    and sheet.cues.is_empty() == track_of(cast, sheet.actor).is_empty()
    and (sheet.cues.is_empty()
      or gives_holds(sheet.cues, cast.play.value, date, cast.play.scenes.size))
    and is_in_order(sheet.cues)
    and tells_news(sheet.news, cast, sheet.actor)
}

// Whoever plays the role has this scene on their sheet, at the time that it starts.
pub spec fn is_called(
  sheets: [Sheet],
  cast: Cast,
  date: TourDate,
  position: Int,
  role: RoleId,
) -> Bool {
  starts = minutes_before(cast.play.value, position)
  any sheet in sheets {
    cast.players.get(role) == sheet.actor and any cue in sheet.cues {
      cue.title == cast.play.scenes[position].title and cue.time == time_at(date, starts)
    }
  }
}

pub proof fn every_entrance_is_called(sheets: [Sheet], cast: Cast, date: TourDate) {
  require every sheet in sheets { is_right(sheet, cast, date) }
  require every _, actor in cast.players { sheets.map(sheet => sheet.actor).has(actor) }
  claim every position, scene in cast.play.scenes {
    every role in scene.roles {
      if cast.players.has(role) { is_called(sheets, cast, date, position, role) }
    }
  } by {
    if sheets.first_where(sheet => cast.players.get(role) == sheet.actor) is some(sheet) {
      no_entrance_is_left_out(
        without_holds(sheet.cues),
        cast.play.value,
        date,
        sheet.actor,
        track_of(cast, sheet.actor),
      )
    }
  }
}

proof fn no_entrance_is_left_out(
  cues: [Cue],
  play: Play,
  date: TourDate,
  actor: ActorId,
  track: [Appearance],
) {
  require follows_track(cues, play, date, actor, track)
  claim every it in track {
    any cue in cues { is_entrance(cue, play, date, actor, it) }
  }

  if track.size > 1 {
    spec added = if stays_dressed(play, track[track.size - 2], track[track.size - 1]) {
      1
    } else {
      2
    }

    no_entrance_is_left_out(cues[..cues.size - added], play, date, actor, track[..track.size - 1])
  }
}
