// The advice, compared with trying every cast of a small play. The model here reads only what was
// entered, and calls none of the rules' code.
import random
import ./advice { Prospect, offers_for }
import ./cast { Cast }
import ./chain { Chain, Choice }
import ./edits
import ./hold_advice { HoldAdvice, Plan, hold_to_shorten, holds_to_save }
import ./play {
  Actor, ActorId, Costume, HoldMinutes, Play, Role, RoleId, Scene, SceneId, SceneMinutes,
}
import ./production { DateId, Production }
import ./rescue { Lesson, Lessons }
import ./running_times { save_running_time }
import ./sample { goat_tour }

const actor_count = 4
const role_count = 5

// The actor for each role, in the roles' order.
type Lineup = List<ActorId>

fn small_play(seed: u32) -> Play {
  var rng = random.new(seed), play = Play { title: "Small" }
  for number in 0..actor_count {
    play.actors[ActorId(number)] = Actor { name: "Actor {number}" }
  }

  for number in 0..role_count {
    usual = ActorId((number + rng.below(2)) % actor_count)
    play.roles[RoleId(number)] = Role {
      name: "Role {number}",
      minutes_to_dress: rng.below(4),
      minutes_to_undress: rng.below(3),
      known_by: play.actors.keys().filter(actor => actor == usual or rng.below(2) == 0),
      usual_actor: if rng.below(8) > 0 { usual } else { none },
    }
  }

  for number in 0..rng.below(9) {
    roles = play.roles.keys().filter(_ => rng.below(5) == 0)
    play.scenes.push(Scene { id: SceneId(number), title: "", minutes: 1 + rng.below(4), roles })
  }

  for _, edit role in play.roles {
    for number in 0..max(rng.below(5) - 2, 0) {
      role.further_costumes.push(Costume {
        name: "Costume {number}",
        minutes_to_dress: rng.below(4),
        minutes_to_undress: rng.below(3),
        scenes: play.scenes.map(scene => scene.id).filter(_ => rng.below(3) == 0),
      })
    }
  }

  // Some holds are at their limit, or near it.
  for scene in play.scenes_before_last() {
    if rng.below(8) == 0 { play.holds[scene] = [1, 2, 14, 15][rng.below(4)] }
  }

  play
}

data Garment { role: RoleId, name: Text, minutes_on: Int, minutes_off: Int }

fn garment_for(play: Play, id: RoleId, scene: Scene) -> Garment {
  role = play.roles[id]
  for it in role.further_costumes {
    if not it.scenes.has(scene.id) { continue }
    return Garment {
      role: id,
      name: it.name,
      minutes_on: it.minutes_to_dress,
      minutes_off: it.minutes_to_undress,
    }
  }

  Garment {
    role: id,
    name: "",
    minutes_on: role.minutes_to_dress,
    minutes_off: role.minutes_to_undress,
  }
}

// Follows one actor from the curtain to the end.
fn gets_through(play: Play, lineup: Lineup, actor: ActorId) -> Bool {
  var wearing: Garment? = none, minutes_off = 0
  for scene in play.scenes {
    match scene.roles.filter(role => lineup[Int(role)] == actor) {
      [] => minutes_off += scene.minutes
      [role] => {
        next = garment_for(play, role, scene)
        if wearing is some(last)
            and last != next
            and minutes_off < last.minutes_off + next.minutes_on {
          return false
        }

        (wearing, minutes_off) = (next, 0)
      }
      else => return false
    }

    minutes_off += play.holds.get(scene.id) else 0
  }

  true
}

fn gets_through_alone(play: Play, role: RoleId) -> Bool {
  gets_through(play, play.roles.keys().map(other => ActorId(Int(other))), ActorId(Int(role)))
}

fn working_lineups(play: Play, absent: ActorId) -> List<Lineup> {
  var lineups: List<Lineup> = [[]]
  for _, role in play.roles {
    present = role.known_by.filter(actor => actor != absent)
    lineups = lineups.flat_map(lineup => present.map(actor => lineup + [actor]))
  }

  lineups.filter(lineup => play.actors.all((actor, _) => gets_through(play, lineup, actor)))
}

// The fewest roles that have to change hands, if any of the lineups keeps these choices.
fn fewest_changes(lineups: [Lineup], players: Map<RoleId, ActorId>, kept: [Choice]) -> Int? {
  lineups
    .filter(lineup => kept.all(choice => lineup[Int(choice.role)] == choice.actor))
    .map(
      lineup => List
        .filled_by(role_count, at => RoleId(at))
        .count(role => players.get(role) != lineup[Int(role)])
    )
    .min()
}

fn fewest_after_lesson(usual: Cast, actor: ActorId, role: RoleId) -> Int? {
  var play = copy usual.play.value
  play.roles[role].known_by.push(actor)
  fewest_changes(working_lineups(play, usual.absent[0]), usual.players, [])
}

type Seen =
  | finishes
  | takes_several
  | dead_end
  | tied_up
  | unplayable
  | first_wrong_turn
  | later_wrong_turn
  | lesson
  | lesson_for_filled_role

// Makes moves at random until none is left, and checks all of the advice on the way.
fn check_advice(seed: u32, edit seen: List<Seen>) {
  play = small_play(seed)
  var rng = random.new(seed)
  absent = ActorId(seed % actor_count)
  lineups = working_lineups(play, absent)
  usual = Cast.usual(Frozen.of(play), [absent])
  if lineups.is_empty() { check_lessons(usual, edit seen) }

  var made = List<Choice>()
  loop {
    chain = Chain.replay(copy usual, made)
    expect chain.choices() == made
    check_wrong_turn(chain, lineups, edit seen)
    open = check_offers(chain, lineups, edit seen)
    if open.is_empty() {
      expect chain.is_finished() == (fewest_changes(lineups, chain.cast.players, made) == 0)
      return
    }

    made.push(open[rng.below(open.size)])
  }
}

// Returns the choices that the page would have a button for.
fn check_offers(chain: Chain, lineups: [Lineup], edit seen: List<Seen>) -> List<Choice> {
  var open = List<Choice>()
  for role in chain.cast.empty_roles() {
    offers = offers_for(chain, role)
    is_playable = gets_through_alone(chain.cast.play.value, role)
    if not is_playable { seen.push(:unplayable) }
    expect offers.map(offer => Int(offer.actor)).sorted()
      == chain.cast.play.roles[role].known_by
        .filter(actor => is_playable and actor != chain.cast.absent[0])
        .map(actor => Int(actor))

    for offer in offers {
      choice = Choice { role, actor: offer.actor }
      if offer.prospect != :tied_up { open.push(choice) }
      match fewest_changes(lineups, chain.cast.players, chain.choices() + [choice]) {
        some(moves) => {
          expect offer.prospect == :finishes(moves - 1, true)
          seen.push(if moves > 2 { :takes_several } else { :finishes })
        }
        none => {
          expect offer.prospect is :dead_end | :tied_up
          seen.push(if offer.prospect == :tied_up { :tied_up } else { :dead_end })
        }
      }
    }
  }

  open
}

fn check_wrong_turn(chain: Chain, lineups: [Lineup], edit seen: List<Seen>) {
  made = chain.choices()
  for count in 0..=made.size {
    if fewest_changes(lineups, Map(), made[..count]) is not none { continue }
    expect rescue.wrong_turn(chain) == Size.of(count - 1)
    if count > 0 {
      seen.push(if count == 1 { :first_wrong_turn } else { :later_wrong_turn })
    }

    return
  }
}

// The lessons by their count of moves, then in the roles' order, each for the first in the company
// who needs no more.
fn check_lessons(usual: Cast, edit seen: List<Seen>) {
  var all = List<Lesson>()
  for role, _ in usual.play.roles {
    for actor, _ in usual.play.actors {
      moves = fewest_after_lesson(usual, actor, role) else continue
      all.push(Lesson { actor, role, moves, is_shortest: true })
    }
  }

  var expected = List<Lesson>()
  for moves in 0..=role_count {
    for lesson in all {
      if lesson.moves != moves or expected.any(other => other.role == lesson.role) { continue }
      expected.push(lesson)
      seen.push(if usual.players.has(lesson.role) { :lesson_for_filled_role } else { :lesson })
    }
  }

  expect rescue.lessons(Chain(usual)) == Lessons { found: expected, may_have_missed: false }
}

test "the advice agrees with trying every cast" (seed: u32) {
  var seen = List<Seen>()
  check_advice(seed, edit seen)
}

test "it agrees on 400 plays, which lead to every kind of advice" {
  var seen = List<Seen>()
  for seed in 0..400 { check_advice(u32(seed), edit seen) }
  expect Seen.all.filter(kind => seen.count(it => it == kind) < 5) == []
}

// Few enough scenes to try every set of holds, and busy enough to need them. No change takes more
// than 5 minutes, so no more need be added after any scene.
fn rushed_play(seed: u32) -> Play {
  var rng = random.new(seed), play = small_play(seed)
  play.scenes.truncate(5)
  for edit scene in play.scenes {
    scene.minutes = 1 + rng.below(2)
    if scene.roles.is_empty() { scene.roles.push(RoleId(rng.below(role_count))) }
  }

  play
}

// The minutes that could be added after each scene but the last.
fn ways_to_hold(play: Play) -> List<List<Int>> {
  var ways: List<List<Int>> = [[]]
  for at in 0..play.scenes.size - 1 {
    most = min(5, 15 - (play.holds.get(play.scenes[at].id) else 0))
    ways = ways.flat_map(way => List.filled_by(most + 1, minutes => way + [minutes]))
  }

  ways
}

fn plan_adding(way: [Int], play: Play, absent: ActorId) -> Plan? {
  var held = copy play
  for at, minutes in way {
    scene = play.scenes[at].id
    if minutes > 0 {
      held.holds[scene] = HoldMinutes((play.holds.get(scene) else 0) + minutes)
    }
  }

  usual = Cast.usual(Frozen.of(held), [absent])
  Plan {
    holds: held.holds,
    moves: try fewest_changes(working_lineups(held, absent), usual.players, []),
  }
}

type SeenHolds =
  | no_holds
  | one_hold
  | several_holds
  | longer_hold
  | usual_cast_changes
  | shorter_chain
  | no_shorter_chain

fn check_shortening(usual: Cast, moves: Int, edit seen: List<SeenHolds>) {
  play = usual.play.value
  best = ways_to_hold(play)
    .filter(way => way.count(minutes => minutes > 0) == 1)
    .sorted_by(way => (way.sum(), -(way.find(way.sum()) else 0)))
    .filter_map(way => plan_adding(way, play, usual.absent[0]))
    .filter(plan => plan.moves < moves)
    .min_by(plan => plan.moves)
  expect hold_to_shorten(Chain(usual), moves) == HoldAdvice { plan: best, stopped_early: false }
  seen.push(if best is none { :no_shorter_chain } else { :shorter_chain })
}

fn check_holds(seed: u32, edit seen: List<SeenHolds>) {
  (play, absent) = (rushed_play(seed), ActorId(seed % actor_count))
  usual = Cast.usual(Frozen.of(play), [absent])
  if fewest_changes(working_lineups(play, absent), usual.players, []) is some(moves) {
    return check_shortening(usual, moves, edit seen)
  }

  ways = ways_to_hold(play)
  var best: Plan? = none
  if plan_adding(ways[ways.size - 1], play, absent) is not none {
    for total in 1..=20 {
      // The ways are in order, with the least after the first scene first.
      plans =
        ways.filter(way => way.sum() == total).filter_map(way => plan_adding(way, play, absent))
      best = plans.min_by(plan => plan.moves)
      if best is not none { break }
    }
  }

  expect holds_to_save(Chain(usual)) == HoldAdvice { plan: best, stopped_early: false }
  plan = best else return seen.push(:no_holds)
  changed = plan.holds.keys().filter(scene => plan.holds.get(scene) != play.holds.get(scene))
  seen.push(if changed.size == 1 { :one_hold } else { :several_holds })
  if changed.any(scene => play.holds.has(scene)) { seen.push(:longer_hold) }
  if Cast.usual(play.with_holds(plan.holds), [absent]).players != usual.players {
    seen.push(:usual_cast_changes)
  }
}

test "the advised holds agree with trying every set of holds and every cast" (seed: u32) {
  set_time_limit(2m)
  var seen = List<SeenHolds>()
  check_holds(seed, edit seen)
}

test "they agree on 1,500 plays, which lead to every kind of advice about holds" {
  set_time_limit(2m)
  var seen = List<SeenHolds>()
  for seed in 0..1500 { check_holds(u32(seed), edit seen) }
  expect SeenHolds.all.filter(kind => seen.count(it => it == kind) < 5) == []
}

type SeenTimes = shortened | lengthened | rushed | role_given_back | recasts

// A date of a small play, part of the way along a chain.
fn small_tour(seed: u32) -> Production {
  var rng = random.new(seed), play = small_play(seed), date = copy goat_tour().dates[DateId(1)]
  date.holds = replace(edit play.holds, Map())
  date.absent = [ActorId(seed % actor_count)]
  for _ in 0..20 {
    next = Choice { role: RoleId(rng.below(role_count)), actor: ActorId(rng.below(actor_count)) }
    if rng.below(8) == 0 or date.chain(Frozen.of(play)).can_cover(next.actor, next.role) {
      date.choices.push(next)
    }
  }

  Production { play, dates: Map.of([DateId(1)], id => (id, date)) }
}

// Enters times at random, and follows each actor through the night that each would make.
fn check_running_times(seed: u32, edit seen: List<SeenTimes>) {
  var rng = random.new(seed), tour = small_tour(seed)
  (id, play) = (DateId(1), Frozen.of(tour.play))
  var night = Play { ..play.value, holds: tour.dates[id].holds }
  for _ in 0..play.scenes.size * 2 {
    position = rng.below(play.scenes.size)
    minutes = SceneMinutes(1 + rng.below(play.scenes[position].minutes))
    var wanted = copy night
    wanted.scenes[position].minutes = minutes
    is_shorter = minutes < night.scenes[position].minutes

    before = tour.dates[id].chain(play)
    lineup = play.roles.keys().map(role => before.cast.players.get(role) else ActorId(-1))
    late = play.actors.keys().filter(actor => not gets_through(wanted, lineup, actor))
    refusal = save_running_time(edit tour, id, position, minutes)
    if refusal is none { night = wanted }
    after = tour.dates[id].chain(play)
    expect after.cast.play.value == night
    match refusal {
      none if is_shorter => {
        expect late == [] and after.choices()[..before.moves.size] == before.choices()
        for role, actor in before.cast.players { expect after.cast.players.get(role) == actor }
        seen.push(if after.moves.size > before.moves.size { :role_given_back } else { :shortened })
      }
      none => seen.push(:lengthened)
      some(:rushed(actor, _)) => {
        expect late.has(actor)
        seen.push(:rushed)
      }
      // This takes a usual cast that had a clash already, and now leaves another role empty.
      some(why) => {
        expect why == :recasts and is_shorter and late == []
        usual = Cast.usual(Frozen.of(wanted), before.cast.absent)
        expect usual.players.any((role, _) => not before.start.players.has(role))
        seen.push(:recasts)
      }
    }
  }
}

test "a shorter time keeps the cast, or is refused for someone who'd be late" (seed: u32) {
  var seen = List<SeenTimes>()
  check_running_times(seed, edit seen)
}

test "that holds on 5,000 plays, which lead to every answer to a running time" {
  set_time_limit(2m)
  var seen = List<SeenTimes>()
  for seed in 0..5000 { check_running_times(u32(seed), edit seen) }
  expect SeenTimes.all.filter(kind => not seen.has(kind)) == []
}

type SeenKept = takeover_after_move | takeover_from_start | move_added | move_dropped

// A date of a rushed play that has shorter times, and a cast that's drawn from all that work. It's
// none if there's no such cast.
fn covered_tour(seed: u32) -> Production? {
  var rng = random.new(seed), play = rushed_play(seed), date = copy goat_tour().dates[DateId(1)]
  date.absent = [ActorId(seed % actor_count)]
  lineups = working_lineups(play, date.absent[0])
  if lineups.is_empty() or play.scenes.size < 2 { return none }
  date.holds = replace(edit play.holds, Map())
  for edit scene in play.scenes {
    date.shorter_times[scene.id] = scene.minutes
    scene.minutes += 3
  }

  lineup = lineups[rng.below(lineups.size)]
  loop {
    empty = date.chain(Frozen.of(play)).cast.empty_roles()
    if empty.is_empty() {
      return Production { play, dates: Map.of([DateId(1)], id => (id, date)) }
    }

    role = empty[rng.below(empty.size)]
    date.choices.push(Choice { role, actor: lineup[Int(role)] })
  }
}

// Gives a covered date more time in each way, and then takes the new holds off again in any order.
fn check_more_time(seed: u32, edit seen: List<SeenKept>) {
  var rng = random.new(seed), tour = covered_tour(seed) else return
  (id, play) = (DateId(1), Frozen.of(tour.play))
  (before, held) = (tour.dates[id].chain(play), copy tour.dates[id].holds)
  var scenes = play.scenes_before_last()
  for _ in 0..4 {
    position = rng.below(play.scenes.size)
    scene = play.scenes[position]
    if scenes.has(scene.id) and rng.below(3) > 0 {
      var holds = copy tour.dates[id].holds
      holds[scene.id] = HoldMinutes(min((holds.get(scene.id) else 0) + 1 + rng.below(3), 15))
      edits.save_holds(edit tour, id, holds)
    } else {
      minutes = min(tour.dates[id].minutes_for(scene) + 1 + rng.below(3), scene.minutes)
      expect save_running_time(edit tour, id, position, minutes) is none
    }

    check_kept(tour, before, edit seen)
  }

  rng.shuffle(edit scenes)
  for scene in scenes {
    var holds = copy tour.dates[id].holds
    _ = holds.swap_remove(scene)
    if held.get(scene) is some(minutes) { holds[scene] = minutes }
    edits.save_holds(edit tour, id, holds)
    check_kept(tour, before, edit seen)
  }
}

fn check_kept(tour: Production, before: Chain, edit seen: List<SeenKept>) {
  date = tour.dates[DateId(1)]
  chain = date.chain(Frozen.of(tour.play))
  expect chain.cast.players == before.cast.players and chain.choices() == date.choices
  if chain.moves.size > before.moves.size { seen.push(:move_added) }
  if chain.moves.size < before.moves.size { seen.push(:move_dropped) }
  for move in chain.moves {
    takeover = move.takeover else continue
    seen.push(if takeover is :always { :takeover_from_start } else { :takeover_after_move })
  }
}

test "a covered date keeps its cast, however it's given more time" (seed: u32) {
  var seen = List<SeenKept>()
  check_more_time(seed, edit seen)
}

test "it keeps it in 5,000 plays, which lead to every way of keeping it" {
  set_time_limit(2m)
  var seen = List<SeenKept>()
  for seed in 0..5000 { check_more_time(u32(seed), edit seen) }
  expect SeenKept.all.filter(kind => not seen.has(kind)) == []
}
