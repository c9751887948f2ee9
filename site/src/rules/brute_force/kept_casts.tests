// Any cast that works in a small play is kept when its date is given more time.
import random
import ../chain { Chain, Choice }
import ../play { ActorId, HoldMinutes }
import ../production { DateId, Production }
import ../sample { goat_tour }
import ../timing { save_holds, save_running_time }
import ./model { working_lineups }
import ./small_plays { actor_count, rushed_play }

type SeenKept = takeover_after_move | takeover_from_start | move_added | move_dropped

// A date of a rushed play that has shorter times, and a cast that's drawn from all that work. It's
// none if there's no such cast.
fn covered_tour(seed: u32) -> Production? {
  var rng = random.new(seed), play = rushed_play(seed), date = copy goat_tour().dates[DateId(1)]
  date.absent = [ActorId(seed % actor_count)]
  lineups = working_lineups(play, date.absent[0])
  if lineups.is_empty() or play.scenes.size < 2 { return none }
  date.holds = replace(edit play.holds, Map())
  for edit scene in play.scenes {
    date.shorter_times[scene.id] = scene.minutes
    scene.minutes += 3
  }

  lineup = lineups[rng.below(lineups.size)]
  loop {
    empty = date.chain(Frozen.of(play)).cast.empty_roles()
    if empty.is_empty() {
      return Production { play, dates: Map.of([DateId(1)], id => (id, date)) }
    }

    role = empty[rng.below(empty.size)]
    date.choices.push(Choice { role, actor: lineup[Int(role)] })
  }
}

// Gives a covered date more time in each way, and then takes the new holds off again in any order.
fn check_more_time(seed: u32, edit seen: List<SeenKept>) {
  var rng = random.new(seed), tour = covered_tour(seed) else return
  (id, play) = (DateId(1), Frozen.of(tour.play))
  (before, held) = (tour.dates[id].chain(play), copy tour.dates[id].holds)
  var scenes = play.scenes_before_last()
  for _ in 0..4 {
    position = rng.below(play.scenes.size)
    scene = play.scenes[position]
    if scenes.has(scene.id) and rng.below(3) > 0 {
      var holds = copy tour.dates[id].holds
      holds[scene.id] = HoldMinutes(min((holds.get(scene.id) else 0) + 1 + rng.below(3), 15))
      save_holds(edit tour, id, holds)
    } else {
      minutes = min(tour.dates[id].minutes_for(scene) + 1 + rng.below(3), scene.minutes)
      expect save_running_time(edit tour, id, position, minutes) is none
    }

    check_kept(tour, before, edit seen)
  }

  rng.shuffle(edit scenes)
  for scene in scenes {
    var holds = copy tour.dates[id].holds
    _ = holds.swap_remove(scene)
    if held.get(scene) is some(minutes) { holds[scene] = minutes }
    save_holds(edit tour, id, holds)
    check_kept(tour, before, edit seen)
  }
}

fn check_kept(tour: Production, before: Chain, edit seen: List<SeenKept>) {
  date = tour.dates[DateId(1)]
  chain = date.chain(Frozen.of(tour.play))
  expect chain.cast.players == before.cast.players and chain.choices() == date.choices
  if chain.moves.size > before.moves.size { seen.push(:move_added) }
  if chain.moves.size < before.moves.size { seen.push(:move_dropped) }
  for move in chain.moves {
    takeover = move.takeover else continue
    seen.push(if takeover is :always { :takeover_from_start } else { :takeover_after_move })
  }
}

test "a covered date keeps its cast, however it's given more time" (seed: u32) {
  var seen = List<SeenKept>()
  check_more_time(seed, edit seen)
}

test "it keeps it in 5,000 plays, which lead to every way of keeping it" {
  set_time_limit(2m)
  var seen = List<SeenKept>()
  for seed in 0..5000 { check_more_time(u32(seed), edit seen) }
  expect SeenKept.all.filter(kind => not seen.has(kind)) == []
}
