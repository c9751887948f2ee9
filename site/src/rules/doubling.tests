import ./play { ChangeMinutes, Costume, Role, Scene, SceneId, SceneMinutes }

const king = RoleId(1)
const thief = RoleId(2)

// The king takes 2 minutes to undress and the thief 3 to dress, so that change needs 5. The change
// back needs 4 and 6, which is 10.
fn play_of(scenes: [(SceneMinutes, List<RoleId>)]) -> Play {
  var play = Play { title: "Two Roles" }
  play.roles[king] = costume(6, 2)
  play.roles[thief] = costume(3, 4)
  for position, (minutes, roles) in scenes {
    play.scenes.push(Scene { id: SceneId(position), title: "", minutes, roles })
  }

  play
}

fn costume(minutes_to_dress: ChangeMinutes, minutes_to_undress: ChangeMinutes) -> Role {
  Role { name: "", minutes_to_dress, minutes_to_undress, known_by: [], usual_actor: none }
}

test "roles that share a scene clash there" {
  play = play_of([(9, [king]), (30, []), (9, [thief, king])])
  expect find_clash(play, king, thief) == some(:together(2))
}

test "a change may take exactly the time that it needs, and no less" {
  expect find_clash(play_of([(9, [king]), (2, []), (3, []), (9, [thief])]), king, thief) is none

  rush = Rush { from: king, to: thief, leaves: 0, enters: 3, has: 4, needs: 5 }
  play = play_of([(9, [king]), (2, []), (2, []), (9, [thief])])
  expect find_clash(play, king, thief) == some(:rushed(rush))
  expect find_clash(play, thief, king) == some(:rushed(rush))
}

test "the change back has to fit too" {
  play = play_of([(9, [king]), (5, []), (9, [thief]), (9, []), (9, [king])])
  rush = Rush { from: thief, to: king, leaves: 2, enters: 4, has: 9, needs: 10 }
  expect find_clash(play, king, thief) == some(:rushed(rush))
}

test "a rushed change is timed from the last exit" {
  play = play_of([(9, [king]), (3, [king]), (9, [thief])])
  rush = Rush { from: king, to: thief, leaves: 1, enters: 2, has: 0, needs: 5 }
  expect find_clash(play, king, thief) == some(:rushed(rush))
}

test "a role that's in no scene clashes with nothing" {
  expect find_clash(play_of([(9, [king])]), king, thief) is none
  expect find_clash(play_of([]), king, thief) is none
}

// The king's robe takes 7 minutes to put on and 1 to take off.
fn with_robe(take play: Play, scenes: [Int]) -> Play {
  play.roles[king].further_costumes = [
    Costume {
      name: "robe",
      minutes_to_dress: 7,
      minutes_to_undress: 1,
      scenes: scenes.map(id => SceneId(id)),
    },
  ]
  play
}

test "a role's own change needs its time, and staying in a costume needs none" {
  play = play_of([(9, [king]), (9, [king]), (7, []), (9, [king])])
  expect own_rush(play, king) is none and own_rush(with_robe(play, [0, 1, 3]), king) is none
  expect own_rush(with_robe(play, [0, 1]), king) is none
  expect own_rush(with_robe(play, [3]), king)
    == Rush { from: king, to: king, leaves: 1, enters: 3, has: 7, needs: 9 }
}

test "a change between roles is timed by the costumes on either side of it" {
  play = play_of([(9, [king]), (9, []), (9, [king]), (4, []), (9, [thief]), (10, []), (9, [king])])
  expect find_clash(play, king, thief) is not none
  expect find_clash(with_robe(play, [2]), king, thief) is none
  expect find_clash(with_robe(play, [2, 6]), king, thief)
    == some(:rushed(Rush { from: thief, to: king, leaves: 4, enters: 6, has: 10, needs: 11 }))
}

type ShortScene = Int where 1 <= it <= 8
type OnStage = nobody | king_alone | thief_alone | both

test "it agrees with an actor who lives through the night" (scenes: List<(ShortScene, OnStage)>) {
  var running_order = List<(SceneMinutes, List<RoleId>)>()
  var wearing = OnStage.nobody, minutes_off = 0, gets_through = true
  for (minutes, on_stage) in scenes {
    running_order.push(
      (
        minutes,
        match on_stage {
          :nobody => []
          :king_alone => [king]
          :thief_alone => [thief]
          :both => [king, thief]
        },
      )
    )

    match (wearing, on_stage) {
      (_, :both) => gets_through = false
      (:king_alone, :thief_alone) if minutes_off < 5 => gets_through = false
      (:thief_alone, :king_alone) if minutes_off < 10 => gets_through = false
      else => {}
    }

    if on_stage == :nobody {
      minutes_off += minutes
    } else {
      (wearing, minutes_off) = (on_stage, 0)
    }
  }

  expect (find_clash(play_of(running_order), king, thief) is none) == gets_through
}
