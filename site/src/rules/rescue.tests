import random
import ./chain { Choice }
import ./examples { chain_of, play_with_hidden_way_out }
import ./sample { Member, Part, goat_play }

test "the wrong turn is the first move after which there was no way out" {
  expect wrong_turn(chain_of([:tunde], [(:efosa, :governor), (:chidi, :driver)])) == 0
  expect wrong_turn(chain_of([:tunde], [(:chidi, :driver), (:efosa, :governor)])) == 1
}

test "a date that was lost from the start has no wrong turn" {
  expect wrong_turn(chain_of([:ibrahim], [])) is none
  expect wrong_turn(chain_of([:ibrahim], [(:chidi, :teacher)])) is none
}

test "going back stops at a chain that's too tangled to tell" {
  usual = Cast.usual(Frozen.of(play_with_hidden_way_out()), [ActorId(0)])
  soloist = ActorId(10)
  chain = Chain.replay(usual, [Choice { role: RoleId(0), actor: soloist }])
  expect look_ahead(Chain(usual)) is :unknown and look_ahead(chain) is :dead_end
  expect wrong_turn(chain) == 0
}

test "no lesson fills an empty bus" {
  expect lessons(chain_of(Member.all, [])) == Lessons { found: [], may_have_missed: false }
}

// These answers are from a separate program. Nobody's learning the Aide would help.
test "lessons name the best person for each role" {
  expect lessons(chain_of([:ibrahim], [])).found == [
    Lesson { actor: Member.chidi.id(), role: Part.tapper.id(), moves: 8, is_shortest: true },
    Lesson { actor: Member.adaeze.id(), role: Part.teacher.id(), moves: 10, is_shortest: true },
    Lesson { actor: Member.chidi.id(), role: Part.pepper.id(), moves: 10, is_shortest: true },
  ]
}

// The sample, with one or two actors away and a few parts learned and forgotten.
fn drawn_date(seed: u32) -> Cast {
  var rng = random.new(seed), play = goat_play(), company = play.actors.keys()
  for _, edit role in play.roles {
    role.known_by.retain(actor => role.usual_actor == actor or rng.below(12) > 0)
    learner = company[rng.below(company.size)]
    if rng.below(3) == 0 and not role.known_by.has(learner) { role.known_by.push(learner) }
  }

  rng.shuffle(edit company)
  Cast.usual(Frozen.of(play), company[..1 + rng.below(2)])
}

// Teaches each role to each actor in turn, and searches to the end.
fn lessons_one_by_one(usual: Cast) -> List<Lesson> {
  var best = List<Lesson>()
  for role, _ in usual.play.roles {
    saving = usual.play.actors.keys().filter_map(actor => {
      var play = copy usual.play.value
      play.roles[role].known_by.push(actor)
      outlook = look_ahead(Chain(Cast.usual(Frozen.of(play), usual.absent)), effort: 1_000_000)
      :finishes(ending, is_shortest) = outlook else return none
      some(Lesson { actor, role, moves: ending.moves.size, is_shortest })
    })

    if saving.min_by(lesson => lesson.moves) is some(lesson) { best.push(lesson) }
  }

  best.sorted_by(lesson => lesson.moves)
}

test "at the sample's size, the list of lessons is complete and exact" {
  set_time_limit(2m)
  var lessons_seen = 0
  for seed in 0..60 {
    usual = drawn_date(u32(seed))
    if look_ahead(Chain(usual)) is not :dead_end { continue }
    found = lessons_one_by_one(usual)
    expect lessons(Chain(usual)) == Lessons { found, may_have_missed: false }
    lessons_seen += found.size
  }

  expect lessons_seen > 30
}
