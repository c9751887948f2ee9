import ./chain { Choice }
import ./examples { chain_of, play_with_hidden_way_out }
import ./sample { Member, Part }

test "the wrong turn is the first move after which there was no way out" {
  expect wrong_turn(chain_of([:tunde], [(:efosa, :governor), (:chidi, :driver)])) == 0
  expect wrong_turn(chain_of([:tunde], [(:chidi, :driver), (:efosa, :governor)])) == 1
}

test "a date that was lost from the start has no wrong turn" {
  expect wrong_turn(chain_of([:ibrahim], [])) is none
  expect wrong_turn(chain_of([:ibrahim], [(:chidi, :teacher)])) is none
}

test "going back stops at a chain that's too tangled to tell" {
  usual = Cast.usual(Frozen.of(play_with_hidden_way_out()), [ActorId(0)])
  soloist = ActorId(10)
  chain = Chain.replay(usual, [Choice { role: RoleId(0), actor: soloist }])
  expect look_ahead(Chain(usual)) is :unknown and look_ahead(chain) is :dead_end
  expect wrong_turn(chain) == 0
}

test "no lesson fills an empty bus" { expect lessons(chain_of(Member.all, [])).is_empty() }

// These answers are from a separate program. Nobody's learning the Aide would help.
test "lessons name the best person for each role" {
  expect lessons(chain_of([:ibrahim], [])) == [
    Lesson { actor: Member.adaeze.id(), role: Part.teacher.id(), moves: 10, is_shortest: true },
    Lesson { actor: Member.chidi.id(), role: Part.tapper.id(), moves: 8, is_shortest: true },
  ]
}
