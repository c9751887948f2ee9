import ./examples { chain_of, holds_after }
import ./sample { Member }

fn moves_with(holds: Holds, cast: Cast) -> Int? {
  usual = Cast.usual(cast.play.with_holds(holds), cast.absent)
  :finishes(ending, true) = look_ahead(Chain(usual)) else return none
  ending.moves.size
}

test "holds can save a date after as many scenes as it takes" {
  holds = holds_after([("The Gong", 9), ("Market Day", 4), ("The Shrine", 1)])
  expect holds_to_save(chain_of([:funke, :tunde], []))
    == HoldAdvice { plan: Plan { holds, moves: 12 }, stopped_early: false }
}

test "the moves that have been made don't change the advice" {
  expect holds_to_save(chain_of([:ibrahim], [(:chidi, :teacher)])).plan
    == Plan { holds: holds_after([("The Gong", 1)]), moves: 7 }
}

test "for any absences in the sample, no search stops early, and the forecast bears the advice out" {
  set_time_limit(2m)
  var pairs_saved = 0
  for set in 0..512 {
    absent = Member.all.filter(it => (set >> Int(it)) & 1 == 1)
    chain = chain_of(absent, [])
    if look_ahead(chain) is :finishes(_, true) { continue }
    expect look_ahead(chain) is :dead_end
    advice = holds_to_save(chain)
    expect not advice.stopped_early
    plan = advice.plan else continue
    expect moves_with(plan.holds, chain.cast) == plan.moves
    if absent.size == 2 { pairs_saved += 1 }
  }

  expect pairs_saved == 26
}
