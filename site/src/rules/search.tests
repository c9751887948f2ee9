import random
import ./examples { chain_of }
import ./sample { Member }

fn fewest_moves(chain: Chain) -> Int? {
  match look_ahead(chain) {
    :finishes(ending, true) => ending.moves.size
    :dead_end => none
    else => panic("the search stopped early")
  }
}

// These answers are from a separate program.
test "it finds the fewest moves for each absence" {
  expect Member.all.map(member => fewest_moves(chain_of([member], [])))
    == [6, 9, 4, 13, 9, 5, none, 8, 4]
}

test "it keeps to the moves that have been made" {
  expect fewest_moves(chain_of([:tunde], [(:ibrahim, :governor)])) == 4
  expect fewest_moves(chain_of([:tunde], [(:chidi, :governor)])) == 5
  expect fewest_moves(chain_of([:tunde], [(:efosa, :governor)])) is none
}

test "a full cast needs no moves, and an empty bus has no ending" {
  expect fewest_moves(chain_of([], [])) == 0
  expect fewest_moves(chain_of(Member.all, [])) is none
}

test "a search that stops early doesn't call it a dead end" {
  expect look_ahead(chain_of([:tunde], []), effort: 1) is :unknown
}

test "what's remembered of a role gives the right count of covers, in any chain" (seed: u32) {
  var rng = random.new(seed), facts = Map<RoleId, RoleFacts>()
  for _ in 0..3 {
    var chain = chain_of([:tunde, :halima], [])
    while chain.next_role() is some(role) {
      for empty in chain.cast.empty_roles() {
        expect count_open_covers(edit facts, chain, empty) == open_covers(chain, empty).size
      }

      covers = open_covers(chain, role)
      if covers.is_empty() { break }
      chain.cover(covers[rng.below(covers.size)], role)
    }
  }
}
