// Who plays what on one night. A role may be empty, but no cast can break the company's rules.
import ./doubling { can_double, find_clash, is_playable, own_rush }
import ./play { ActorId, Play, RoleId, has_learned }

pub type Cast {
  pub readonly play: Frozen<Play>,
  pub readonly absent: List<ActorId>,
  pub readonly players: Map<RoleId, ActorId>,
}
  claim keeps_rules(@play.value, @absent, @players)

// The actor is there and knows the part, and its own changes have their time.
pub spec fn may_play(play: Play, absent: [ActorId], actor: ActorId, role: RoleId) -> Bool {
  has_learned(play, actor, role) and not absent.has(actor) and is_playable(play, role)
}

// Everyone may play each of their parts, and can double any two of them.
pub spec fn keeps_rules(play: Play, absent: [ActorId], players: Map<RoleId, ActorId>) -> Bool {
  every role, actor in players {
    may_play(play, absent, actor, role) and every other, player in players {
      other == role or player != actor or can_double(play, role, other)
    }
  }
}

// What must never happen to any cast, said from the stage and with none of the rules' helpers.
pub proof fn nobody_is_let_down(cast: Cast, actor: ActorId, first: RoleId, second: RoleId) {
  require cast.players.get(first) == actor and cast.players.get(second) == actor

  spec play = cast.play.value

  // Nobody is sent on who missed the bus, or who hasn't learned the lines.
  claim play.actors.has(actor) and not cast.absent.has(actor)
  claim play.roles.has(first) and play.roles[first].known_by.has(actor)

  // Nobody meets themselves on stage.
  claim every scene in play.scenes {
    if scene.roles.has(first) and scene.roles.has(second) { first == second }
  }

  // No scene starts while one of its actors is still changing, even within a role.
  claim every earlier, exit in play.scenes {
    every later, entrance in play.scenes {
      spec before = play.roles[first].further_costumes.first_where(it => it.scenes.has(exit.id))
      spec after = play.roles[second].further_costumes.first_where(it => it.scenes.has(entrance.id))
      if (first != second or before != after)
          and earlier < later
          and exit.roles.has(first)
          and entrance.roles.has(second) {
        spec comes_off = play.scenes[..earlier].sum(scene => scene.minutes)
          + play.scenes[..earlier].sum(scene => play.holds.get(scene.id) else 0)
          + exit.minutes
        spec goes_on = play.scenes[..later].sum(scene => scene.minutes)
          + play.scenes[..later].sum(scene => play.holds.get(scene.id) else 0)
        spec undresses = before?.minutes_to_undress else play.roles[first].minutes_to_undress
        spec dresses = after?.minutes_to_dress else play.roles[second].minutes_to_dress
        comes_off + undresses + dresses <= goes_on
      }
    }
  }
}

pub spec fn is_usual(cast: Cast) -> Bool {
  (every role, actor in cast.players { cast.play.roles.get(role)?.usual_actor == actor })
    and (every at in 0..cast.play.roles.size { gets_usual_actor(cast, at) })
}

// Nobody who may play it is kept from the role at this position in the list, if it's usually
// theirs, except by a clash with one that's listed before it.
spec fn gets_usual_actor(cast: Cast, at: Int) -> Bool {
  spec play = cast.play.value
  spec ids = play.roles.keys()
  if play.roles[ids[at]].usual_actor is some(actor)
      and may_play(play, cast.absent, actor, ids[at]) {
    cast.players.has(ids[at]) or any earlier in 0..at {
      cast.players.get(ids[earlier]) == actor and not can_double(play, ids[at], ids[earlier])
    }
  }
}

// The usual cast, without those who are absent. If an edit to the play has made two of an actor's
// usual roles clash, they keep the one that's listed first.
pub fn Cast.usual(take play: Frozen<Play>, absent: [ActorId]) -> Cast {
  claim identical(result.play, play) and result.absent == absent
  claim is_usual(result)

  var cast = Cast { play, absent, players: Map() }
  ids = play.roles.keys()
  for at, id in ids {
    invariant identical(cast.play, play) and cast.absent == absent
    invariant every role, actor in cast.players { play.roles.get(role)?.usual_actor == actor }
    invariant every later in at..ids.size { not cast.players.has(ids[later]) }
    invariant every done in 0..at { gets_usual_actor(cast, done) }

    actor = play.roles[id].usual_actor else continue
    if cast.can_offer(actor, id) and cast.must_give_up(actor, id).is_empty() {
      cast.assign(actor, id)
    }
  }

  cast
}

pub fn Cast.can_offer(self, actor: ActorId, role: RoleId) -> Bool {
  @play.knows(actor, role) and not @absent.has(actor) and own_rush(@play.value, role) is none
}

// Whether these actors could play these roles on this cast's night.
pub fn Cast.allows(self, players: Map<RoleId, ActorId>) -> Bool {
  claim result == keeps_rules(@play.value, @absent, players)

  players.all(
    (role, actor) => @can_offer(actor, role)
      and players.all(
        (other, player) => other == role
          or player != actor
          or find_clash(@play.value, role, other) is none
      )
  )
}

// The actors who are offered for a role.
pub fn Cast.covers_for(self, role: RoleId) -> List<ActorId> {
  claim every actor: ActorId {
    result.has(actor) == may_play(@play.value, @absent, actor, role)
  }

  @play.actors.keys().filter(actor => @can_offer(actor, role))
}

pub fn Cast.roles_of(self, actor: ActorId) -> List<RoleId> {
  claim every role: RoleId { result.has(role) == (@players.get(role) == actor) }

  @play.roles.keys().filter(role => @players.get(role) == actor)
}

// Whether the role is played by anyone but its usual actor. A move may have given it to them.
pub fn Cast.is_covered(self, role: RoleId) -> Bool {
  claim result == (@players.has(role) and @players.get(role) != @play.roles.get(role)?.usual_actor)

  actor = @players.get(role) else return false
  @play.roles[role].usual_actor != actor
}

// The roles that an actor would have to give up to take this one.
pub fn Cast.must_give_up(self, actor: ActorId, role: RoleId) -> List<RoleId> {
  claim every other: RoleId {
    result.has(other)
      == (other != role
        and @players.get(other) == actor
        and not can_double(@play.value, role, other))
  }

  var clashing = List<RoleId>()
  for other, player in @players {
    if player == actor and other != role and find_clash(@play.value, role, other) is not none {
      clashing.push(other)
    }
  }

  clashing
}

// Gives the actor the role, and empties just those of their roles that clash with it.
pub fn Cast.assign(edit self, actor: ActorId, role: RoleId) {
  proved require @can_offer(actor, role)
  claim identical(@play, old @play) and @absent == old @absent
  claim @players.get(role) == actor
  claim every other: RoleId {
    if other != role {
      spec held = (old @players).get(other)
      spec is_given_up = held == actor and not can_double(@play.value, role, other)
      @players.get(other) == if is_given_up { none } else { held }
    }
  }

  given_up = @must_give_up(actor, role)
  @players.retain((other, _) => not given_up.has(other))
  @players[role] = actor
}

pub fn Cast.vacate(edit self, role: RoleId) { @players.retain((other, _) => other != role) }

pub fn Cast.empty_roles(self) -> List<RoleId> {
  claim every role: RoleId {
    result.has(role) == (@play.roles.has(role) and not @players.has(role))
  }

  @play.roles.keys().filter(role => not @players.has(role))
}

// `players` has room for only one actor in each role, so this means that each has exactly one.
pub fn Cast.is_complete(self) -> Bool {
  claim result == every role, _ in @play.roles { @players.has(role) }

  @play.roles.all((role, _) => @players.has(role))
}
