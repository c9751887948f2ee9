// Which running times are refused, compared with following each actor through a small play.
import random
import ../cast { Cast }
import ../chain { Choice }
import ../play { ActorId, Play, RoleId, SceneMinutes }
import ../production { DateId, Production }
import ../sample { goat_tour }
import ../timing { save_running_time }
import ./model { gets_through }
import ./small_plays { actor_count, role_count, small_play }

type SeenTimes = shortened | lengthened | rushed | role_given_back | recasts

// A date of a small play, part of the way along a chain.
fn small_tour(seed: u32) -> Production {
  var rng = random.new(seed), play = small_play(seed), date = copy goat_tour().dates[DateId(1)]
  date.holds = replace(edit play.holds, Map())
  date.absent = [ActorId(seed % actor_count)]
  for _ in 0..20 {
    next = Choice { role: RoleId(rng.below(role_count)), actor: ActorId(rng.below(actor_count)) }
    if rng.below(8) == 0 or date.chain(Frozen.of(play)).can_cover(next.actor, next.role) {
      date.choices.push(next)
    }
  }

  Production { play, dates: Map.of([DateId(1)], id => (id, date)) }
}

// Enters times at random, and follows each actor through the night that each would make.
fn check_running_times(seed: u32, edit seen: List<SeenTimes>) {
  var rng = random.new(seed), tour = small_tour(seed)
  (id, play) = (DateId(1), Frozen.of(tour.play))
  var night = Play { ..play.value, holds: tour.dates[id].holds }
  for _ in 0..play.scenes.size * 2 {
    position = rng.below(play.scenes.size)
    minutes = SceneMinutes(1 + rng.below(play.scenes[position].minutes))
    var wanted = copy night
    wanted.scenes[position].minutes = minutes
    is_shorter = minutes < night.scenes[position].minutes

    before = tour.dates[id].chain(play)
    lineup = play.roles.keys().map(role => before.cast.players.get(role) else ActorId(-1))
    late = play.actors.keys().filter(actor => not gets_through(wanted, lineup, actor))
    refusal = save_running_time(edit tour, id, position, minutes)
    if refusal is none { night = wanted }
    after = tour.dates[id].chain(play)
    expect after.cast.play.value == night
    match refusal {
      none if is_shorter => {
        expect late == [] and after.choices()[..before.moves.size] == before.choices()
        for role, actor in before.cast.players { expect after.cast.players.get(role) == actor }
        seen.push(if after.moves.size > before.moves.size { :role_given_back } else { :shortened })
      }
      none => seen.push(:lengthened)
      some(:rushed(actor, _)) => {
        expect late.has(actor)
        seen.push(:rushed)
      }
      // This takes a usual cast that had a clash already, and now leaves another role empty.
      some(why) => {
        expect why == :recasts and is_shorter and late == []
        usual = Cast.usual(Frozen.of(wanted), before.cast.absent)
        expect usual.players.any((role, _) => not before.start.players.has(role))
        seen.push(:recasts)
      }
    }
  }
}

test "a shorter time keeps the cast, or is refused for someone who'd be late" (seed: u32) {
  var seen = List<SeenTimes>()
  check_running_times(seed, edit seen)
}

test "that holds on 5,000 plays, which lead to every answer to a running time" {
  set_time_limit(2m)
  var seen = List<SeenTimes>()
  for seed in 0..5000 { check_running_times(u32(seed), edit seen) }
  expect SeenTimes.all.filter(kind => not seen.has(kind)) == []
}
