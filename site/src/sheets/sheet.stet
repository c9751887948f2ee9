// The words on each actor's running sheet. The page and the copied text both come from here.
import locale
import ../rules/chain { Chain }
import ../rules/play { ActorId, Play, minutes_before }
import ../rules/production { TourDate }
import ../rules/track { Appearance, Change, change_before, track_of }
import ../wording { role_names }
import ./reading {
  follows_track, gives_holds, is_hold, is_in_order, without_holds, is_called, is_change,
  is_dressing, is_entrance, is_news, is_right, tells_news,
}

pub type Kind = dress | scene | covered_scene | change | quick_change | hold

// `minute` counts from the curtain, and `time` is what the clock says then.
pub data Cue { kind: Kind, minute: Int, time: Text, title: Text, detail: Text }

// `news` says how tonight differs from the actor's usual night.
pub data Sheet { key actor: ActorId, name: Text, roles: Text, news: List<Text>, cues: List<Cue> }

// Those whose night has changed come first. There are no sheets until the chain is finished.
pub fn sheets_for(chain: Chain, date: TourDate) -> List<Sheet>? {
  spec cast = chain.cast
  claim (result is none) == not chain.is_finished()

  // Everyone who's there has one sheet, and it's their own.
  claim if result is some(sheets) {
    spec aboard = cast.play.actors.keys().filter(actor => not cast.absent.has(actor))
    is_permutation(sheets.map(sheet => sheet.actor), aboard)
      and every sheet in sheets { is_right(sheet, cast, date) }
  }

  // Nobody is left waiting on stage for an actor who wasn't told to come on.
  claim if result is some(sheets) {
    every position, scene in cast.play.scenes {
      every role in scene.roles {
        if cast.play.roles.has(role) { is_called(sheets, cast, date, position, role) }
      }
    }
  }

  if not chain.is_finished() { return none }
  present = chain.cast.play.actors.keys().filter(actor => not chain.cast.absent.has(actor))
  unsorted = present.map(actor => sheet_for(chain, date, actor))
  prove unsorted.map(sheet => sheet.actor) == present
  prove every sheet in unsorted { is_right(sheet, cast, date) }
  in_order = unsorted.sorted_by(sheet => sheet.news.is_empty())
  prove is_permutation(in_order.map(sheet => sheet.actor), present)
  prove every _, actor in cast.players { present.has(actor) }
  proof reading.every_entrance_is_called(in_order, cast, date)
  in_order
}

fn sheet_for(chain: Chain, date: TourDate, actor: ActorId) -> Sheet {
  require chain.is_finished() and chain.cast.play.actors.has(actor)
  claim result.actor == actor and is_right(result, chain.cast, date)

  play = chain.cast.play.value
  track = track_of(chain.cast, actor)
  var cues = List<Cue>()
  for at, appearance in track {
    invariant follows_track(cues, play, date, actor, track[..at])
    invariant is_in_order(cues) and cues.is_empty() == (at == 0)
    invariant every cue in cues { cue.kind != :hold and cue.minute <= track[at - 1].starts }

    spec before = cues
    if at == 0 { cues.push(dress_cue(play, date, appearance)) }
    prove if at == 0 {
      cues.size == 1 and is_dressing(cues[0], play, date, appearance)
    }

    if change_before(play, track, at) is some(change) {
      cues.push(change_cue(play, date, change))
      prove is_change(cues[before.size], play, date, track[at - 1], appearance)
    }

    cues.push(scene_cue(chain, date, appearance))
    prove cues[..before.size] == before and track[..at + 1][..at] == track[..at]
  }

  Sheet {
    actor,
    name: play.actor_name(actor),
    roles: role_names(play, chain.cast.roles_of(actor)),
    news: news_for(chain, actor),
    cues: if cues.is_empty() { cues } else { with_holds(cues, play, date) },
  }
}

fn with_holds(own: [Cue], play: Play, date: TourDate) -> List<Cue> {
  proved require is_in_order(own) and every cue in own { cue.kind != :hold }
  claim without_holds(result) == own and is_in_order(result)
  claim gives_holds(result, play, date, play.scenes.size)

  var cues: List<Cue> = own
  for position, scene in play.scenes {
    // Adding a hold leaves the actor's own cues as they were.
    invariant without_holds(cues) == own and is_in_order(cues)
    invariant gives_holds(cues, play, date, position)

    if play.holds.has(scene.id) { add_hold(edit cues, hold_cue(play, date, position)) }
  }

  cues
}

// A hold goes before any other cue of its minute.
fn add_hold(edit cues: List<Cue>, hold: Cue) {
  proved require hold.kind == :hold and is_in_order(cues)
  proved require every cue in cues { cue.kind != :hold or cue.minute < hold.minute }
  claim is_in_order(cues) and without_holds(cues) == without_holds(old cues)
  claim is_permutation(cues, old cues + [hold])

  cues.insert(cues.find_where(cue => cue.minute >= hold.minute) else cues.size, hold)
}

fn hold_cue(play: Play, date: TourDate, position: Size) -> Cue {
  require position < play.scenes.size and play.holds.has(play.scenes[position].id)
  claim is_hold(result, play, date, position)
  claim result.kind == :hold
    and result.minute == minutes_before(play, position) + play.scenes[position].minutes

  (scene, starts) = (play.scenes[position], play.end_of(position))
  Cue {
    kind: :hold,
    minute: starts,
    time: date.clock(starts),
    title: "Hold",
    detail: "The show waits {play.holds[scene.id]} min after {scene.title}.",
  }
}

fn dress_cue(play: Play, date: TourDate, first: Appearance) -> Cue {
  require play.roles.has(first.role)
  claim is_dressing(result, play, date, first)
  claim result.kind != :hold and result.minute <= first.starts

  outfit = first.outfit(play)
  minutes = play.minutes_to_dress(outfit)
  Cue {
    kind: :dress,
    minute: first.starts - minutes,
    time: date.clock(first.starts - minutes),
    title: "Dress as {play.outfit_name(outfit)}",
    detail: "It takes {minutes} min.",
  }
}

fn change_cue(play: Play, date: TourDate, change: Change) -> Cue {
  Cue {
    kind: if change.is_quick() { :quick_change } else { :change },
    minute: change.starts,
    time: date.clock(change.starts),
    title: "{if change.is_quick() { "Quick change" } else { "Change" }} to {play.outfit_name(change.to)}",
    detail: "It takes {change.needs} min, and you have {change.has}.",
  }
}

fn scene_cue(chain: Chain, date: TourDate, appearance: Appearance) -> Cue {
  require chain.cast.players.has(appearance.role)

  spec actor = chain.cast.players[appearance.role]
  claim is_entrance(result, chain.cast.play.value, date, actor, appearance)
  claim result.kind != :hold and result.minute == appearance.starts

  play = chain.cast.play.value
  Cue {
    kind: if chain.cast.is_covered(appearance.role) { :covered_scene } else { :scene },
    minute: appearance.starts,
    time: date.clock(appearance.starts),
    title: play.scenes[appearance.scene].title,
    detail: "On as {play.role_name(appearance.role)} until {date.clock(appearance.ends)}.",
  }
}

fn news_for(chain: Chain, actor: ActorId) -> List<Text> {
  claim tells_news(result, chain.cast, actor)

  play = chain.cast.play.value
  var news = List<Text>()
  for id, role in play.roles {
    invariant every line in news {
      any told, _ in play.roles { is_news(line, chain.cast, actor, told) }
    }

    invariant every told, part in play.roles {
      if not _rest.has(told)
          and (chain.cast.players.get(told) == actor) != (part.usual_actor == actor) {
        any line in news { is_news(line, chain.cast, actor, told) }
      }
    }

    player = chain.cast.players[id]
    if player == actor and role.usual_actor != actor {
      news.insert(0, "You cover {role.name}.")
    } else if player != actor and role.usual_actor == actor {
      news.push("{play.actor_name(player)} takes your {role.name}.")
    }
  }

  news
}

pub fn occasion(date: TourDate) -> Text {
  "{date.place}, {locale.date(date.day)}, curtain {date.clock(0)}"
}

// The sheet as a message, for an actor who has a phone and no printer.
pub fn Sheet.as_message(self, date: TourDate) -> Text {
  cues = @cues.map(cue => "{cue.time} {cue.title}. {cue.detail}")
  (["{@name}: {occasion(date)}"] + @news + [""] + cues).join("\n")
}
