// What it means to make a list of choices, one after another, from a starting cast. Nothing here is
// compiled into the page.
import ./cast { Cast, may_play }
import ./chain { Choice, Move }
import ./doubling { can_double }
import ./play { ActorId, RoleId }

pub spec fn choices_in(moves: [Move]) -> [Choice] {
  moves.map(move => Choice { role: move.role, actor: move.actor, takeover: move.takeover })
}

// Who plays a role once these choices have been made.
pub spec fn player_after(start: Cast, made: [Choice], role: RoleId) -> ActorId? {
  last = made.last() else return start.players.get(role)
  if role == last.role { return last.actor }
  held = player_after(start, made[..made.size - 1], role)
  if held == last.actor and not can_double(start.play.value, last.role, role) { none } else { held }
}

// The choice may take its role from another actor, who has had it from the start.
spec fn takes_over(start: Cast, made: [Choice], next: Choice) -> Bool {
  player_after(start, made, next.role) != next.actor
    and (every earlier in made { earlier.role != next.role })
    and match next.takeover {
      some(:after_move_into(cause)) => any earlier in made { earlier.role == cause }
      some(:always) => true
      none => false
    }
}

// The role is empty or is taken over, and its cover may play it, and has taken nothing that clashes
// with it.
pub spec fn fits(start: Cast, made: [Choice], next: Choice) -> Bool {
  (player_after(start, made, next.role) is none or takes_over(start, made, next))
    and may_play(start.play.value, start.absent, next.actor, next.role)
    and every earlier in made {
      earlier.actor != next.actor or can_double(start.play.value, next.role, earlier.role)
    }
}

// The saved choices that fit when their turn comes.
pub spec fn those_that_fit(start: Cast, saved: [Choice]) -> [Choice] {
  last = saved.last() else return []
  made = those_that_fit(start, saved[..saved.size - 1])
  if fits(start, made, last) { made + [last] } else { made }
}

pub spec fn all_fit(start: Cast, made: [Choice]) -> Bool {
  every at in 0..made.size { fits(start, made[..at], made[at]) }
}

pub spec fn gave_up_just_clashes(start: Cast, made: [Choice], move: Move) -> Bool {
  every role: RoleId {
    move.gave_up.has(role)
      == (player_after(start, made, role) == move.actor
        and not can_double(start.play.value, move.role, role))
  }
}

pub proof fn none_is_set_aside(start: Cast, saved: [Choice]) {
  require all_fit(start, saved)
  claim those_that_fit(start, saved) == saved

  if saved.size > 0 { none_is_set_aside(start, saved[..saved.size - 1]) }
}

// If no later choice is for this role, it stays with its actor or is left empty.
pub proof fn only_a_choice_fills(start: Cast, made: [Choice], kept: Size, role: RoleId) {
  require kept <= made.size
  claim player_after(start, made, role) is none
    or player_after(start, made, role) == player_after(start, made[..kept], role)
    or any at in kept..made.size { made[at].role == role }

  if made.size > kept {
    only_a_choice_fills(start, made[..made.size - 1], kept, role)
  }
}
