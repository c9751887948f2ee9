import ./examples { chain_of, holds_after }
import ./play { Actor, ActorId, ChangeMinutes, HoldMinutes, Play, Role, RoleId, Scene, SceneId }
import ./sample { Member }

fn moves_with(holds: Holds, cast: Cast) -> Int? {
  usual = Cast.usual(cast.play.with_holds(holds), cast.absent)
  :finishes(ending, true) = look_ahead(Chain(usual)) else return none
  ending.moves.size
}

test "holds can save a date after as many scenes as it takes" {
  holds = holds_after([("The Gong", 9), ("Market Day", 4), ("The Shrine", 1)])
  expect holds_to_save(chain_of([:funke, :tunde], []))
    == HoldAdvice { plan: Plan { holds, moves: 12 }, stopped_early: false }
}

fn role_for(known_by: [Int], usual: Int?, dress: ChangeMinutes, undress: ChangeMinutes) -> Role {
  Role {
    name: "",
    minutes_to_dress: dress,
    minutes_to_undress: undress,
    known_by: known_by.map(it => ActorId(it)),
    usual_actor: usual.map(it => ActorId(it)),
  }
}

// Actor 0 has to take role 3, and so leave role 0 to actor 1, who then lacks a minute before role
// 2. It can follow either scene, but after the first it also lets actor 0 start out in role 1.
test "an earlier hold wins if it gives a role back to its usual actor, and so saves a move" {
  roles = [
    role_for([0, 1], 0, 0, 1),
    role_for([0], 0, 0, 0),
    role_for([1], 1, 1, 0),
    role_for([0], none, 0, 0),
  ]
  on_stage: List<List<RoleId>> = [[RoleId(0), RoleId(3)], [RoleId(1)], [RoleId(2)]]
  play = Play {
    title: "",
    actors: Map.of([0, 1], id => (ActorId(id), Actor { name: "" })),
    roles: Map.of([0, 1, 2, 3], id => (RoleId(id), roles[id])),
    scenes: List.filled_by(3, at => Scene {
      id: SceneId(at),
      title: "",
      minutes: 1,
      roles: on_stage[at],
    }),
  }

  plan = holds_to_save(Chain(Cast.usual(Frozen.of(play), []))).plan else panic("there's one")
  expect plan.holds.keys() == [SceneId(0)] and plan.holds[SceneId(0)] == 1 and plan.moves == 2
}

test "the moves that have been made don't change the advice" {
  expect holds_to_save(chain_of([:ibrahim], [(:chidi, :teacher)])).plan
    == Plan { holds: holds_after([("The Gong", 1)]), moves: 7 }
}

test "for any absences in the sample, no search stops early, and the forecast bears the advice out" {
  set_time_limit(2m)
  var pairs_saved = 0
  for set in 0..512 {
    absent = Member.all.filter(it => (set >> Int(it)) & 1 == 1)
    chain = chain_of(absent, [])
    if look_ahead(chain) is :finishes(_, true) { continue }
    expect look_ahead(chain) is :dead_end
    advice = holds_to_save(chain)
    expect not advice.stopped_early
    plan = advice.plan else continue
    expect moves_with(plan.holds, chain.cast) == plan.moves
    if absent.size == 2 { pairs_saved += 1 }
  }

  expect pairs_saved == 26
}

// Tries each hold in turn, from the shortest and the latest.
fn shortening_one_by_one(cast: Cast, moves: Int) -> Plan? {
  var best: Plan? = none
  for added in 1..=5 {
    for scene in reverse cast.play.scenes[..cast.play.scenes.size - 1] {
      var holds = copy cast.play.holds
      holds[scene.id] = HoldMinutes.of((holds.get(scene.id) else 0) + added) else continue
      left = moves_with(holds, cast) else panic("the search reaches an answer")
      if left < (best?.moves else moves) { best = Plan { holds, moves: left } }
    }
  }

  best
}

test "for any absences in the sample, the hold that shortens the chain is the best of them all" {
  set_time_limit(2m)
  var offered = 0
  for set in 1..512 {
    chain = chain_of(Member.all.filter(it => (set >> Int(it)) & 1 == 1), [])

    // A lost date is tried with the holds that save it.
    holds = holds_to_save(chain).plan?.holds else continue
    held = Cast.usual(chain.cast.play.with_holds(holds), chain.cast.absent)
    moves = moves_with(holds, held) else panic("they save it")
    plan = shortening_one_by_one(held, moves)
    expect hold_to_shorten(Chain(held), moves) == HoldAdvice { plan, stopped_early: false }
    if plan is not none { offered += 1 }
  }

  expect offered > 10
}

test "no hold is offered where a long forecast can be beaten without one" {
  expect hold_to_shorten(chain_of([:tunde], []), 7)
    == HoldAdvice { plan: none, stopped_early: false }
}
