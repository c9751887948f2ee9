// Giving a covered date more time. Only the clock may change.
import ./cast { Cast, keeps_rules }
import ./chain { Chain, Choice, Takeover }
import ./doubling { has_time, minutes_between }
import ./play { ActorId, Holds, Play, RoleId }
import ./production { DateId, TourDate, is_same_but_for_moves }
import ./replays

// If every role had an actor, everyone still has their roles.
pub spec fn is_full_cast_kept(before: Chain, after: Chain) -> Bool {
  if before.is_finished() {
    every role, actor in before.cast.players { after.cast.players.get(role) == actor }
  }
}

// `roomier` is the same night, except that some scenes or holds may be longer.
pub spec fn has_more_time(roomier: Play, night: Play) -> Bool {
  identical(roomier.actors, night.actors)
    and identical(roomier.roles, night.roles)
    and roomier.scenes.size == night.scenes.size
    and every position, scene in night.scenes {
      spec longer = roomier.scenes[position]
      longer.id == scene.id
        and longer.roles == scene.roles
        and longer.minutes >= scene.minutes
        and roomier.hold_after(scene.id) >= night.hold_after(scene.id)
    }
}

// Each of the holds is still there, and is at least as long.
pub spec fn shortens_no_hold(longer: Holds, holds: Holds) -> Bool {
  every scene, minutes in holds { longer.get(scene) is some(it) and it >= minutes }
}

// A cast that works still does with more time, since no change gets less.
pub proof fn more_time_breaks_no_rule(
  roomier: Play,
  night: Play,
  absent: [ActorId],
  players: Map<RoleId, ActorId>,
) {
  require has_more_time(roomier, night) and keeps_rules(night, absent, players)
  claim keeps_rules(roomier, absent, players)

  prove every earlier in 0..night.scenes.size {
    every later in earlier + 1..night.scenes.size {
      minutes_between(roomier, earlier, later) >= minutes_between(night, earlier, later)
    }
  }

  prove every from: RoleId {
    every to: RoleId {
      if has_time(night, from, to) { has_time(roomier, from, to) }
    }
  }
}

// The date's times have just changed, and `before` was its chain until then. If that was finished,
// and its cast still has time for every change, the saved moves are made to lead to it.
pub fn keep_full_cast(edit date: TourDate, play: Frozen<Play>, before: Chain) {
  proved require date.absent == before.cast.absent
  claim if has_more_time(date.chain(play).cast.play.value, before.cast.play.value)
      or keeps_rules(date.chain(play).cast.play.value, date.absent, before.cast.players) {
    is_full_cast_kept(before, date.chain(play))
  }

  claim is_same_but_for_moves(date, old date)
  claim before.is_finished() or identical(date, old date)

  if not before.is_finished() { return }
  replayed = date.chain(play)
  proof if has_more_time(replayed.cast.play.value, before.cast.play.value) {
    more_time_breaks_no_rule(replayed.cast.play.value, before.cast.play.value, date.absent, before.cast.players)
  }

  if not replayed.cast.allows(before.cast.players) { return }
  choices = chain_back_to(before, copy replayed.start.value).choices()
  proof replays.none_is_set_aside(replayed.start.value, choices)

  // If the chain is as it was, any moves that were set aside are still saved.
  if choices != before.choices() or choices != replayed.choices() { date.set_choices(choices) }
}

// The same for every date, once scenes have got longer in the play.
pub fn keep_full_casts(
  edit dates: Map<DateId, TourDate>,
  before: Frozen<Play>,
  play: Frozen<Play>,
) {
  proved require has_more_time(play.value, before.value)
  claim every id, date in old dates {
    dates.get(id) is some(after)
      and is_same_but_for_moves(after, date)
      and is_full_cast_kept(date.chain(before), after.chain(play))
  }

  for _, edit date in dates { keep_full_cast(edit date, play, date.chain(before)) }
}

// A chain from `start` to the cast of `before`. Its moves keep their order where they can.
fn chain_back_to(before: Chain, take start: Cast) -> Chain {
  proved require keeps_rules(start.play.value, start.absent, before.cast.players)
  claim identical(result.start.value, old start)
  claim every role, actor in before.cast.players { result.cast.players.get(role) == actor }

  var chain = Chain(start)
  roles = before.moves.map(move => move.role) + before.cast.players.keys()
  for role in roles {
    invariant agrees_with(chain, before)

    give(edit chain, before, role, takeover_of(before, role))
  }

  // A role that was empty from the start waits until now, in case a later move empties it. Then its
  // move is an ordinary one, which is set aside if the missing actor turns up.
  for at, role in roles {
    invariant agrees_with(chain, before)
    invariant every done in roles[..at] {
      chain.cast.players.get(done) == before.cast.players.get(done)
    }

    give(edit chain, before, role, takeover_of(before, role))
    give(edit chain, before, role, :always)
  }

  chain
}

spec fn agrees_with(chain: Chain, before: Chain) -> Bool {
  every move in chain.moves { before.cast.players.get(move.role) == move.actor }
}

// Gives a role to whoever had it in `before`, if that move fits.
fn give(edit chain: Chain, before: Chain, role: RoleId, takeover: Takeover?) {
  choice = Choice {
    role,
    actor: before.cast.players[role],
    takeover: if chain.cast.players.has(role) { takeover } else { none },
  }

  if chain.can_make(choice) { chain.make(choice) }
}

fn takeover_of(chain: Chain, role: RoleId) -> Takeover? {
  if chain.moves.first_where(move => move.gave_up.has(role)) is some(cause) {
    return :after_move_into(cause.role)
  }

  chain.moves[try chain.move_into(role)].takeover
}
