// The offers, the wrong turn and the lessons, compared with trying every cast of a small play.
import random
import ../advice { offers_for }
import ../cast { Cast }
import ../chain { Chain, Choice }
import ../play { ActorId, RoleId }
import ../rescue { Lesson, Lessons }
import ./model { Lineup, fewest_changes, gets_through_alone, working_lineups }
import ./small_plays { actor_count, role_count, small_play }

fn fewest_after_lesson(usual: Cast, actor: ActorId, role: RoleId) -> Int? {
  var play = copy usual.play.value
  play.roles[role].known_by.push(actor)
  fewest_changes(working_lineups(play, usual.absent[0]), usual.players, [])
}

type Seen =
  | finishes
  | takes_several
  | dead_end
  | tied_up
  | unplayable
  | first_wrong_turn
  | later_wrong_turn
  | lesson
  | lesson_for_filled_role

// Makes moves at random until none is left, and checks all of the advice on the way.
fn check_advice(seed: u32, edit seen: List<Seen>) {
  play = small_play(seed)
  var rng = random.new(seed)
  absent = ActorId(seed % actor_count)
  lineups = working_lineups(play, absent)
  usual = Cast.usual(Frozen.of(play), [absent])
  if lineups.is_empty() { check_lessons(usual, edit seen) }

  var made = List<Choice>()
  loop {
    chain = Chain.replay(copy usual, made)
    expect chain.choices() == made
    check_wrong_turn(chain, lineups, edit seen)
    open = check_offers(chain, lineups, edit seen)
    if open.is_empty() {
      expect chain.is_finished() == (fewest_changes(lineups, chain.cast.players, made) == 0)
      return
    }

    made.push(open[rng.below(open.size)])
  }
}

// Returns the choices that the page would have a button for.
fn check_offers(chain: Chain, lineups: [Lineup], edit seen: List<Seen>) -> List<Choice> {
  var open = List<Choice>()
  for role in chain.cast.empty_roles() {
    offers = offers_for(chain, role)
    is_playable = gets_through_alone(chain.cast.play.value, role)
    if not is_playable { seen.push(:unplayable) }
    expect offers.map(offer => Int(offer.actor)).sorted()
      == chain.cast.play.roles[role].known_by
        .filter(actor => is_playable and actor != chain.cast.absent[0])
        .map(actor => Int(actor))

    for offer in offers {
      choice = Choice { role, actor: offer.actor }
      if offer.prospect != :tied_up { open.push(choice) }
      match fewest_changes(lineups, chain.cast.players, chain.choices() + [choice]) {
        some(moves) => {
          expect offer.prospect == :finishes(moves - 1, true)
          seen.push(if moves > 2 { :takes_several } else { :finishes })
        }
        none => {
          expect offer.prospect is :dead_end | :tied_up
          seen.push(if offer.prospect == :tied_up { :tied_up } else { :dead_end })
        }
      }
    }
  }

  open
}

fn check_wrong_turn(chain: Chain, lineups: [Lineup], edit seen: List<Seen>) {
  made = chain.choices()
  for count in 0..=made.size {
    if fewest_changes(lineups, Map(), made[..count]) is not none { continue }
    expect rescue.wrong_turn(chain) == Size.of(count - 1)
    if count > 0 {
      seen.push(if count == 1 { :first_wrong_turn } else { :later_wrong_turn })
    }

    return
  }
}

// The lessons by their count of moves, then in the roles' order, each for the first in the company
// who needs no more.
fn check_lessons(usual: Cast, edit seen: List<Seen>) {
  var all = List<Lesson>()
  for role, _ in usual.play.roles {
    for actor, _ in usual.play.actors {
      moves = fewest_after_lesson(usual, actor, role) else continue
      all.push(Lesson { actor, role, moves, is_shortest: true })
    }
  }

  var expected = List<Lesson>()
  for moves in 0..=role_count {
    for lesson in all {
      if lesson.moves != moves or expected.any(other => other.role == lesson.role) { continue }
      expected.push(lesson)
      seen.push(if usual.players.has(lesson.role) { :lesson_for_filled_role } else { :lesson })
    }
  }

  expect rescue.lessons(Chain(usual)) == Lessons { found: expected, may_have_missed: false }
}

test "the advice agrees with trying every cast" (seed: u32) {
  var seen = List<Seen>()
  check_advice(seed, edit seen)
}

test "it agrees on 400 plays, which lead to every kind of advice" {
  var seen = List<Seen>()
  for seed in 0..400 { check_advice(u32(seed), edit seen) }
  expect Seen.all.filter(kind => seen.count(it => it == kind) < 5) == []
}
