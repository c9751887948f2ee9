// The advised holds, compared with trying every set of holds and every cast of a small play.
import ../cast { Cast }
import ../chain { Chain }
import ../hold_advice { HoldAdvice, Plan, hold_to_shorten, holds_to_save }
import ../play { ActorId, HoldMinutes, Play }
import ./model { fewest_changes, working_lineups }
import ./small_plays { actor_count, rushed_play }

// The minutes that could be added after each scene but the last.
fn ways_to_hold(play: Play) -> List<List<Int>> {
  var ways: List<List<Int>> = [[]]
  for at in 0..play.scenes.size - 1 {
    most = min(5, 15 - (play.holds.get(play.scenes[at].id) else 0))
    ways = ways.flat_map(way => List.filled_by(most + 1, minutes => way + [minutes]))
  }

  ways
}

fn plan_adding(way: [Int], play: Play, absent: ActorId) -> Plan? {
  var held = copy play
  for at, minutes in way {
    scene = play.scenes[at].id
    if minutes > 0 {
      held.holds[scene] = HoldMinutes((play.holds.get(scene) else 0) + minutes)
    }
  }

  usual = Cast.usual(Frozen.of(held), [absent])
  Plan {
    holds: held.holds,
    moves: try fewest_changes(working_lineups(held, absent), usual.players, []),
  }
}

type SeenHolds =
  | no_holds
  | one_hold
  | several_holds
  | longer_hold
  | usual_cast_changes
  | shorter_chain
  | no_shorter_chain

fn check_shortening(usual: Cast, moves: Int, edit seen: List<SeenHolds>) {
  play = usual.play.value
  best = ways_to_hold(play)
    .filter(way => way.count(minutes => minutes > 0) == 1)
    .sorted_by(way => (way.sum(), -(way.find(way.sum()) else 0)))
    .filter_map(way => plan_adding(way, play, usual.absent[0]))
    .filter(plan => plan.moves < moves)
    .min_by(plan => plan.moves)
  expect hold_to_shorten(Chain(usual), moves) == HoldAdvice { plan: best, stopped_early: false }
  seen.push(if best is none { :no_shorter_chain } else { :shorter_chain })
}

fn check_holds(seed: u32, edit seen: List<SeenHolds>) {
  (play, absent) = (rushed_play(seed), ActorId(seed % actor_count))
  usual = Cast.usual(Frozen.of(play), [absent])
  if fewest_changes(working_lineups(play, absent), usual.players, []) is some(moves) {
    return check_shortening(usual, moves, edit seen)
  }

  ways = ways_to_hold(play)
  var best: Plan? = none
  if plan_adding(ways[ways.size - 1], play, absent) is not none {
    for total in 1..=20 {
      // The ways are in order, with the least after the first scene first.
      plans =
        ways.filter(way => way.sum() == total).filter_map(way => plan_adding(way, play, absent))
      best = plans.min_by(plan => plan.moves)
      if best is not none { break }
    }
  }

  expect holds_to_save(Chain(usual)) == HoldAdvice { plan: best, stopped_early: false }
  plan = best else return seen.push(:no_holds)
  changed = plan.holds.keys().filter(scene => plan.holds.get(scene) != play.holds.get(scene))
  seen.push(if changed.size == 1 { :one_hold } else { :several_holds })
  if changed.any(scene => play.holds.has(scene)) { seen.push(:longer_hold) }
  if Cast.usual(play.with_holds(plan.holds), [absent]).players != usual.players {
    seen.push(:usual_cast_changes)
  }
}

test "the advised holds agree with trying every set of holds and every cast" (seed: u32) {
  set_time_limit(2m)
  var seen = List<SeenHolds>()
  check_holds(seed, edit seen)
}

test "they agree on 1,500 plays, which lead to every kind of advice about holds" {
  set_time_limit(2m)
  var seen = List<SeenHolds>()
  for seed in 0..1500 { check_holds(u32(seed), edit seen) }
  expect SeenHolds.all.filter(kind => seen.count(it => it == kind) < 5) == []
}
