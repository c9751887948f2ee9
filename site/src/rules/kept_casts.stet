// A date's cast comes from its saved moves, and new times can change where those lead. This file
// rewrites the moves so that everyone keeps their roles, in one of two ways.
// - `keep_cast_if_covered` is for more time, and for any change of holds. It never refuses, and
//   leaves a date that has an empty role alone.
// - `keep_cast_or_refuse` is for a shorter scene, on any date. It keeps the moves too.
import ./cast { Cast, keeps_rules }
import ./chain { Chain, Choice, Takeover }
import ./doubling { Rush, is_true_rush }
import ./more_time { has_more_time, more_time_breaks_no_rule }
import ./play { ActorId, Play, RoleId }
import ./production { DateId, TourDate, is_same_but_for_moves }
import ./replays { choices_in }
import ./track { change_before, track_of }

// If every role had an actor, everyone still has their roles.
pub spec fn is_covered_cast_kept(before: Chain, after: Chain) -> Bool {
  if before.is_finished() {
    every role, actor in before.cast.players { after.cast.players.get(role) == actor }
  }
}

// The date's times have just changed, and `before` was its chain until then. If that was finished,
// and its cast still has time for every change, the saved moves are made to lead to it.
pub fn keep_cast_if_covered(edit date: TourDate, play: Frozen<Play>, before: Chain) {
  proved require date.absent == before.cast.absent
  claim if has_more_time(date.chain(play).cast.play.value, before.cast.play.value)
      or keeps_rules(date.chain(play).cast.play.value, date.absent, before.cast.players) {
    is_covered_cast_kept(before, date.chain(play))
  }

  claim is_same_but_for_moves(date, old date)
  claim before.is_finished() or identical(date, old date)

  if not before.is_finished() { return }
  replayed = date.chain(play)
  spec (roomier, night) = (replayed.cast.play.value, before.cast.play.value)
  proof if has_more_time(roomier, night) {
    more_time_breaks_no_rule(roomier, night, date.absent, before.cast.players)
  }

  if not replayed.cast.allows(before.cast.players) { return }
  choices = chain_back_to(before, copy replayed.start.value).choices()
  proof replays.none_is_set_aside(replayed.start.value, choices)

  // If the chain is as it was, any moves that were set aside are still saved.
  if choices != before.choices() or choices != replayed.choices() { date.set_choices(choices) }
}

// The same for every date, once scenes have got longer in the play.
pub fn keep_casts_on_covered_dates(
  edit dates: Map<DateId, TourDate>,
  before: Frozen<Play>,
  play: Frozen<Play>,
) {
  proved require has_more_time(play.value, before.value)
  claim every id, date in old dates {
    dates.get(id) is some(after)
      and is_same_but_for_moves(after, date)
      and is_covered_cast_kept(date.chain(before), after.chain(play))
  }

  for _, edit date in dates { keep_cast_if_covered(edit date, play, date.chain(before)) }
}

// A chain from `start` to the cast of `before`. Its moves keep their order where they can.
fn chain_back_to(before: Chain, take start: Cast) -> Chain {
  proved require keeps_rules(start.play.value, start.absent, before.cast.players)
  claim identical(result.start.value, old start)
  claim every role, actor in before.cast.players { result.cast.players.get(role) == actor }

  var chain = Chain(start)
  roles = before.moves.map(move => move.role) + before.cast.players.keys()
  for role in roles {
    invariant agrees_with(chain, before)

    give(edit chain, before, role, takeover_of(before, role))
  }

  // A role that was empty from the start waits until now, in case a later move empties it. Then its
  // move is an ordinary one, which is set aside if the missing actor turns up.
  for at, role in roles {
    invariant agrees_with(chain, before)
    invariant every done in roles[..at] {
      chain.cast.players.get(done) == before.cast.players.get(done)
    }

    // These are a first choice and its fallback, and at most one makes a move. A takeover that
    // lapses with its cause is better, since the role then goes back when the missing actor turns
    // up. `:always` is for a role that has no such cause, or whose cause isn't in this chain.
    give(edit chain, before, role, takeover_of(before, role))
    give(edit chain, before, role, :always)
  }

  chain
}

spec fn agrees_with(chain: Chain, before: Chain) -> Bool {
  every move in chain.moves { before.cast.players.get(move.role) == move.actor }
}

// Gives a role to whoever had it in `before`, if that move fits.
fn give(edit chain: Chain, before: Chain, role: RoleId, takeover: Takeover?) {
  choice = Choice {
    role,
    actor: before.cast.players[role],
    takeover: if chain.cast.players.has(role) { takeover } else { none },
  }

  if chain.can_make(choice) { chain.make(choice) }
}

// A role that an earlier move emptied is taken over only while that move stands.
fn takeover_of(chain: Chain, role: RoleId) -> Takeover? {
  if chain.moves.first_where(move => move.gave_up.has(role)) is some(cause) {
    return :after_move_into(cause.role)
  }

  chain.moves[try chain.move_into(role)].takeover
}

// Why a scene can't be given a running time.
pub type Refusal =
  | longer_than_play
  // This actor makes the change on that date, and would be late from it.
  | rushed(ActorId, Rush)
  // Every change would have its time, but the saved moves would no longer lead to the same cast.
  | recasts

// Everyone still has their roles, and the moves are still there in their order.
pub spec fn are_roles_and_moves_kept(before: Chain, after: Chain) -> Bool {
  (every role, actor in before.cast.players { after.cast.players.get(role) == actor })
    and before.moves.size <= after.moves.size
    and choices_in(after.moves)[..before.moves.size] == choices_in(before.moves)
}

// Sees that the date still has the roles and moves of `before`, which had longer scenes.
pub fn keep_cast_or_refuse(edit date: TourDate, play: Frozen<Play>, before: Chain) -> Refusal? {
  proved require has_same_parts(play.value, before.cast.play.value)
  claim is_same_but_for_moves(date, old date)
  claim result is not some(:longer_than_play)
  claim if result is none { are_roles_and_moves_kept(before, date.chain(play)) }
  claim if result is some(:rushed(actor, rush)) {
    would_be_late(before.cast, (old date).chain(play).cast.play.value, actor, rush)
  }

  after = date.chain(play)
  if still_has_roles_and_moves(after, before) { return none }
  if worst_rush(before.cast, after.cast.play.value) is some((actor, rush)) {
    return :rushed(actor, rush)
  }

  // The moves start from the usual cast, where an actor may now lose a role to one that they give
  // up later. A further move gives it back.
  var choices = before.choices()
  replayed = Chain.replay(copy after.start.value, choices)
  for role, actor in before.cast.players {
    if not replayed.cast.players.has(role) { choices.push(Choice { role, actor }) }
  }

  date.set_choices(choices)
  if still_has_roles_and_moves(date.chain(play), before) { none } else { :recasts }
}

fn still_has_roles_and_moves(after: Chain, before: Chain) -> Bool {
  claim result == are_roles_and_moves_kept(before, after)

  before.cast.players.all((role, actor) => after.cast.players.get(role) == actor)
    and before.moves.size <= after.moves.size
    and after.choices()[..before.moves.size] == before.choices()
}

spec fn has_same_parts(night: Play, play: Play) -> Bool {
  identical(night.roles, play.roles)
    and night.scenes.size == play.scenes.size
    and every position, scene in play.scenes {
      night.scenes[position].id == scene.id and night.scenes[position].roles == scene.roles
    }
}

// The actor has both roles, and the change between them lacks time on that night.
spec fn would_be_late(cast: Cast, night: Play, actor: ActorId, rush: Rush) -> Bool {
  cast.players.get(rush.from) == actor
    and cast.players.get(rush.to) == actor
    and is_true_rush(night, rush)
}

// Of the changes that the cast makes, the one that would lack the most with this night's times.
fn worst_rush(cast: Cast, night: Play) -> (ActorId, Rush)? {
  proved require has_same_parts(night, cast.play.value)
  claim if result is some((actor, rush)) { would_be_late(cast, night, actor, rush) }

  var rushes = List<(ActorId, Rush)>()
  for actor, _ in cast.play.actors {
    invariant every it in rushes { would_be_late(cast, night, it.0, it.1) }

    track = track_of(cast, actor)
    for at in 1..track.size {
      invariant every it in rushes { would_be_late(cast, night, it.0, it.1) }

      needs = change_before(cast.play.value, track, at)?.needs else continue
      (exit, entrance) = (track[at - 1], track[at])
      (leaves, enters) = (exit.scene, entrance.scene)
      has = night.start_of(enters) - night.end_of(leaves)
      if has < needs {
        rushes.push(
          (actor, Rush { from: exit.role, to: entrance.role, leaves, enters, has, needs })
        )
      }
    }
  }

  rushes.min_by(((_, rush)) => rush.has - rush.needs)
}
