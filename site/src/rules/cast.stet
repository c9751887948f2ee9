// Who plays what on one night. A role may be empty, but no cast can break the company's rules.
import ./doubling { can_double, find_clash }
import ./play { ActorId, Play, RoleId }

pub type Cast {
  pub readonly play: Frozen<Play>,
  pub readonly absent: List<ActorId>,
  pub readonly players: Map<RoleId, ActorId>,
}
  claim keeps_rules(@play.value, @absent, @players)

// Everyone is present and knows their parts, and can double any two of them.
pub spec fn keeps_rules(play: Play, absent: [ActorId], players: Map<RoleId, ActorId>) -> Bool {
  every role, actor in players {
    play.knows(actor, role) and not absent.has(actor) and every other, player in players {
      other == role or player != actor or can_double(play, role, other)
    }
  }
}

// The usual cast, without those who are absent. If an edit to the play has made two of an actor's
// usual roles clash, they keep the one that's listed first.
pub fn Cast.usual(take play: Frozen<Play>, absent: [ActorId]) -> Cast {
  claim identical(result.play, play) and result.absent == absent
  claim every role, actor in result.players { play.roles.get(role)?.usual_actor == actor }

  // Nobody who's there is kept from their usual role, except by a clash.
  claim every id, role in play.roles {
    if role.usual_actor is some(actor) and result.can_offer(actor, id) {
      result.players.has(id) or any other, player in result.players {
        player == actor and not can_double(play.value, id, other)
      }
    }
  }

  var cast = Cast { play, absent, players: Map() }
  for id, role in play.roles {
    actor = role.usual_actor else continue
    if cast.can_offer(actor, id) and cast.must_give_up(actor, id).is_empty() {
      cast.assign(actor, id)
    }
  }

  cast
}

pub fn Cast.can_offer(self, actor: ActorId, role: RoleId) -> Bool {
  @play.knows(actor, role) and not @absent.has(actor)
}

// The actors who are offered for a role.
pub fn Cast.covers_for(self, role: RoleId) -> List<ActorId> {
  claim every actor: ActorId {
    result.has(actor) == (@play.knows(actor, role) and not @absent.has(actor))
  }

  @play.actors.keys().filter(actor => @can_offer(actor, role))
}

pub fn Cast.roles_of(self, actor: ActorId) -> List<RoleId> {
  @play.roles.keys().filter(role => @players.get(role) == actor)
}

// The roles that an actor would have to give up to take this one.
pub fn Cast.must_give_up(self, actor: ActorId, role: RoleId) -> List<RoleId> {
  claim every other: RoleId {
    result.has(other)
      == (other != role
        and @players.get(other) == actor
        and not can_double(@play.value, role, other))
  }

  var clashing = List<RoleId>()
  for other, player in @players {
    if player == actor and other != role and find_clash(@play.value, role, other) is not none {
      clashing.push(other)
    }
  }

  clashing
}

// Gives the actor the role, and empties just those of their roles that clash with it.
pub fn Cast.assign(edit self, actor: ActorId, role: RoleId) {
  proved require @can_offer(actor, role)
  claim identical(@play, old @play) and @absent == old @absent
  claim @players.get(role) == actor
  claim every other: RoleId {
    if other != role {
      spec held = (old @players).get(other)
      spec is_given_up = held == actor and not can_double(@play.value, role, other)
      @players.get(other) == if is_given_up { none } else { held }
    }
  }

  given_up = @must_give_up(actor, role)
  @players.retain((other, _) => not given_up.has(other))
  @players[role] = actor
}

pub fn Cast.empty_roles(self) -> List<RoleId> {
  claim every role: RoleId {
    result.has(role) == (@play.roles.has(role) and not @players.has(role))
  }

  @play.roles.keys().filter(role => not @players.has(role))
}

// `players` has room for only one actor in each role, so this means that each has exactly one.
pub fn Cast.is_complete(self) -> Bool {
  claim result == every role, _ in @play.roles { @players.has(role) }

  @play.roles.all((role, _) => @players.has(role))
}
