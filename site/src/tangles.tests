// What the page says when a search stops early. It may be unsure, but it mustn't be wrong.
import test_tabs { css }
import ./helpers { find, open_play, row_of }
import ./rules/examples {
  add_song, crowded_play, play_with_hidden_way_out, play_with_long_way_out,
  play_with_missed_shortcut,
}
import ./rules/play { Actor, ActorId, Costume, Play, Role, RoleId }

with test_tabs

const too_many_ways =
  "There are too many ways to try them all. Make a move, and the rest may become clear."

const no_hold_found = "There are too many ways to try them all, so a hold that would shorten the chain may have been missed."

test "an ending that may not be the shortest is marked as an upper limit" {
  tab = open_play("/", play_with_long_way_out(), [ActorId(0)])
  expect tab.texts(css(".mark"))
    == ["Then 6 more moves"] + List<Text>.filled(9, "Then at most 7 more moves")
  expect tab.texts(css("li:has([aria-label=Promising]) .actor-name")) == ["Spare"]
  expect tab.texts(css(".forecast p")) == ["It can be finished in at most 7 moves.", no_hold_found]
  tab.click("Finish it for me")
  expect tab.count(css(".takes")) == 7 and tab.is_visible("The show goes on.")
}

test "a cover that's too tangled to tell comes before a dead end, and isn't drawn as one" {
  tab = open_play("/", play_with_hidden_way_out(), [ActorId(0)])
  expect tab.texts(css(".mark"))
    == ["Then 2 more moves"] + List<Text>.filled(9, "Too tangled to tell") + ["Dead end"]
  expect tab.texts(css("li:has([aria-label=Promising]) .actor-name")) == ["Spare"]
  expect tab.texts(css("li[data-thread=faint] .actor-name")) == ["Soloist"]
}

test "a date isn't given up for lost because the search stopped" {
  tab = open_play("/", crowded_play(10, 1), [ActorId(0)])
  expect tab.texts(css(".forecast p")) == [too_many_ways] and tab.count(css(".stuck")) == 0
}

test "the forecast has the star's chain where its own search can't tell, even after a wrong turn" {
  tab = open_play("/", play_with_hidden_way_out(), [ActorId(0)])
  expect tab.texts(css(".forecast p")) == ["It can be finished in at most 3 moves."]
  expect tab.count(css(".stuck")) == 0

  // It keeps that chain while something else is centered.
  find(tab, "Soloist")
  expect tab.texts(css(".forecast p")) == ["It can be finished in at most 3 moves."]
  tab.click("Back")

  tab.click("Choose Soloist")
  expect tab.texts(css(".stuck p")) == ["There’s no way to finish the chain after move 1."]
  tab.click("Go back to before move 1")
  tab.click("Choose Spare")
  tab.click("Finish it for me")
  expect tab.texts(css(".takes .actor-name")) == ["Spare", "Extra", "Extra"]
  expect tab.is_visible("The show goes on.")
}

test "the company doesn't call someone irreplaceable because the search stopped" {
  tab = open_play("/play?part=company", play_with_hidden_way_out(), [])
  expect row_of(tab, "Actor 0").last() == "Too tangled to tell"
  expect row_of(tab, "Soloist").last() == "Can’t be covered"
  expect tab.texts(css("tr:has(.badge.danger) b")) == ["Soloist"]
}

test "the company marks a count that may not be the fewest" {
  tab = open_play("/play?part=company", play_with_long_way_out(), [])
  expect row_of(tab, "Actor 0").last() == "At most 7 moves"
  expect row_of(tab, "Spare").last() == "6 moves"
}

test "the forecast and its button take the star's three moves, where their own search finds seven" {
  tab = open_play("/", play_with_missed_shortcut(), [ActorId(0)])
  expect tab.texts(css(".mark")).first() == "Then 2 more moves"
  expect tab.texts(css(".forecast p")) == ["It can be finished in at most 3 moves."]
  tab.click("Finish it for me")
  expect tab.count(css(".takes")) == 3 and tab.is_visible("The show goes on.")
}

// Actor 0's Song is listed first, so it's centered first, and its cover's search misses the
// shortcut.
test "the button keeps up with the star of a role that's centered out of turn" {
  var play = play_with_missed_shortcut()
  song = add_song(edit play, [ActorId(0), ActorId(1)])
  play.roles = Map.of(play.roles.keys().sorted_by(id => id != song), id => (id, play.roles[id]))
  tab = open_play("/", play, [ActorId(0)])
  expect tab.texts(css(".mark")) == ["Then at most 7 more moves"]
  expect tab.texts(css(".forecast p")) == ["It can be finished in at most 8 moves.", no_hold_found]
  find(tab, "Role 0")
  expect tab.texts(css(".mark")).first() == "Then 3 more moves"
  tab.click("Finish it for me")
  expect tab.count(css(".takes")) == 4 and tab.is_visible("The show goes on.")
}

test "the page says that a lesson may have been missed, where it can't tell" {
  set_time_limit(2m)
  var play = crowded_play(10, 1)
  _ = add_song(edit play, [ActorId(0)])
  expect open_play("/", play, [ActorId(0)]).texts(css(".forecast p")) == [
    "No chain can cover this date.",
    "No holds would save it.",
    "There are too many ways to try them all, so a lesson may have been missed.",
  ]
}

// A newcomer usually plays this, and needs 7 minutes to change between the first and third scenes,
// where there are 5.
fn add_rushed_role(edit play: Play) {
  (id, actor) = (RoleId(play.roles.size), ActorId(play.actors.size))
  play.actors[actor] = Actor { name: "Newcomer" }
  cloak = Costume {
    name: "cloak",
    minutes_to_dress: 7,
    minutes_to_undress: 0,
    scenes: [play.scenes[2].id],
  }

  play.roles[id] = Role {
    name: "Ghost",
    minutes_to_dress: 0,
    minutes_to_undress: 0,
    known_by: [actor],
    usual_actor: actor,
    further_costumes: [cloak],
  }

  for at in [0, 2] { play.scenes[at].roles.push(id) }
}

test "the page doesn't say that no holds would do because their search stopped" {
  set_time_limit(2m)
  var play = crowded_play(12, 1)
  add_rushed_role(edit play)
  expect open_play("/", play, [ActorId(0)]).texts(css(".forecast p")) == [
    "No chain can cover this date.",
    "Ghost’s change before Scene 2 needs 7 min, and would get 5.",
    "There are too many ways to try them all, so holds that would save it may have been missed.",
  ]
}

test "holds that may not be the best are marked, and still cover the date" {
  set_time_limit(2m)
  var play = play_with_long_way_out()
  add_rushed_role(edit play)
  tab = open_play("/", play, [ActorId(0)])
  expect tab.texts(css(".forecast p"))[2..] == [
    "Hold 2 min after Scene 1, and at most 7 moves would do it.",
    "There are too many ways to try them all, so better holds may have been missed.",
  ]
  tab.click("Hold the show")
  tab.click("Finish it for me")
  expect tab.count(css(".takes")) == 7 and tab.is_visible("The show goes on.")
}

// Spare has to leave the Song for the crowd, unless the show waits a minute before it.
test "a hold that may not be the best is marked, and still shortens the chain" {
  set_time_limit(2m)
  var play = play_with_long_way_out()
  late = add_song(edit play, [ActorId(10), ActorId(16)])
  play.scenes[9].roles.push(late)
  tab = open_play("/", play, [ActorId(0)])
  expect tab.texts(css(".forecast p")) == [
    "It can be finished in at most 8 moves.",
    "Hold 1 min after Scene 8, and at most 7 moves would do it.",
    "There are too many ways to try them all, so a better hold may have been missed.",
  ]
}

type Count = forecast | cost_of_absence | lesson

// The offers aren't here, since their counts are proved.
test "a count of moves is the fewest, or else says that it's an upper limit" {
  set_time_limit(2m)
  count = each(Count.all)
  var play = play_with_missed_shortcut(), fewest = 3
  if count == :lesson {
    // Nobody else knows this, and it takes one more move once someone has learned it.
    _ = add_song(edit play, [ActorId(0)])
    fewest += 1
  }

  tab = open_play(if count == :cost_of_absence { "/play?part=company" } else { "/" }, play, [
    ActorId(0),
  ])
  lines = if count == :cost_of_absence {
    row_of(tab, "Actor 0")
  } else {
    tab.texts(css(".forecast p"))
  }

  [said] = lines.filter(line => line.contains(" moves")) else panic("there's one count")
  expect said.contains("{fewest} moves") or said.lower_ascii().contains("at most")
}
