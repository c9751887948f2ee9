// The words on each actor's running sheet. The page and the copied text both come from here.
import locale
import ../rules/chain { Chain }
import ../rules/play { ActorId, Play }
import ../rules/production { TourDate }
import ../rules/track { Appearance, Change, change_before, track_of }
import ../wording { role_names }

pub type Kind = dress | scene | covered_scene | change | quick_change
pub data Cue { kind: Kind, time: Text, title: Text, detail: Text }

// `news` says how tonight differs from the actor's usual night.
pub data Sheet { key actor: ActorId, name: Text, roles: Text, news: List<Text>, cues: List<Cue> }

// Those whose night has changed come first. There are no sheets until the chain is finished.
pub fn sheets_for(chain: Chain, date: TourDate) -> List<Sheet>? {
  claim (result is none) == not chain.is_finished()

  if not chain.is_finished() { return none }
  present = chain.cast.play.actors.keys().filter(actor => not chain.cast.absent.has(actor))
  present.map(actor => sheet_for(chain, date, actor)).sorted_by(sheet => sheet.news.is_empty())
}

fn sheet_for(chain: Chain, date: TourDate, actor: ActorId) -> Sheet {
  play = chain.cast.play.value
  track = track_of(chain.cast, actor)
  var cues = List<Cue>()
  if track.first() is some(first) { cues.push(dress_cue(play, date, first)) }
  for at, appearance in track {
    if change_before(play, track, at) is some(change) { cues.push(change_cue(play, date, change)) }
    cues.push(scene_cue(chain, date, appearance))
  }

  Sheet {
    actor,
    name: play.actor_name(actor),
    roles: role_names(play, chain.cast.roles_of(actor)),
    news: news_for(chain, actor),
    cues,
  }
}

fn dress_cue(play: Play, date: TourDate, first: Appearance) -> Cue {
  role = play.roles[first.role]
  Cue {
    kind: :dress,
    time: date.clock(first.starts - role.minutes_to_dress),
    title: "Dress as {role.name}",
    detail: "It takes {role.minutes_to_dress} min.",
  }
}

fn change_cue(play: Play, date: TourDate, change: Change) -> Cue {
  Cue {
    kind: if change.is_quick() { :quick_change } else { :change },
    time: date.clock(change.starts),
    title: "{if change.is_quick() { "Quick change" } else { "Change" }} to {play.role_name(change.to)}",
    detail: "It takes {change.needs} min, and you have {change.has}.",
  }
}

fn scene_cue(chain: Chain, date: TourDate, appearance: Appearance) -> Cue {
  play = chain.cast.play.value
  Cue {
    kind: if chain.move_into(appearance.role) is none { :scene } else { :covered_scene },
    time: date.clock(appearance.starts),
    title: play.scenes[appearance.scene].title,
    detail: "On as {play.role_name(appearance.role)} until {date.clock(appearance.ends)}.",
  }
}

fn news_for(chain: Chain, actor: ActorId) -> List<Text> {
  play = chain.cast.play.value
  var news = List<Text>()
  for id, role in play.roles {
    player = chain.cast.players[id]
    if player == actor and role.usual_actor != actor {
      news.insert(0, "You cover {role.name}.")
    } else if player != actor and role.usual_actor == actor {
      news.push("{play.actor_name(player)} takes your {role.name}.")
    }
  }

  news
}

pub fn occasion(date: TourDate) -> Text {
  "{date.place}, {locale.date(date.day)}, curtain {date.clock(0)}"
}

// The sheet as a message, for an actor who has a phone and no printer.
pub fn Sheet.as_message(self, date: TourDate) -> Text {
  cues = @cues.map(cue => "{cue.time} {cue.title}. {cue.detail}")
  (["{@name}: {occasion(date)}"] + @news + [""] + cues).join("\n")
}
