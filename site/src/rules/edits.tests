import ./examples { holds_after }
import ./sample { Member, Part, goat_play, goat_tour }
import ./timing { save_holds }

test "a scene is changed in its place, and a new one goes last" {
  var tour = goat_tour()
  save_scene(edit tour, SceneId(2), "The Throne", 3, [])
  save_scene(edit tour, none, "Bows", 2, [Part.goat.id()])
  expect tour.play.scenes[1] == Scene { id: SceneId(2), title: "The Throne", minutes: 3, roles: [] }
  expect tour.play.scenes[12..]
    == [Scene { id: SceneId(13), title: "Bows", minutes: 2, roles: [Part.goat.id()] }]
}

test "a role is in just the scenes that it's saved with" {
  var play = goat_play()
  save_role(edit play, Part.goat.id(), goat_play().roles[Part.goat.id()], [SceneId(1), SceneId(4)])
  expect play.scenes_of(Part.goat.id()) == [0, 3]
  expect play.scenes[3] == goat_play().scenes[3]
}

test "a date keeps its absences when it's moved, and the last date stays" {
  var tour = goat_tour()
  save_date(edit tour, DateId(1), tour.dates[DateId(2)])
  expect tour.dates[DateId(1)].place == "Benin City"
  expect tour.dates[DateId(1)].absent == [Member.tunde.id()]
  for id in 1..=4 { remove_date(edit tour, DateId(id)) }
  expect tour.dates.keys() == [DateId(4)]
}

test "a date keeps its holds when it's moved" {
  var tour = goat_tour()
  save_holds(edit tour, DateId(1), holds_after([("The Gong", 3)]))
  save_date(edit tour, DateId(1), tour.dates[DateId(2)])
  expect tour.dates[DateId(1)].holds == holds_after([("The Gong", 3)])
}

test "a date keeps its shorter times when it's moved" {
  var tour = goat_tour()
  tour.dates[DateId(1)].shorter_times[SceneId(7)] = 11
  save_date(edit tour, DateId(1), tour.dates[DateId(2)])
  expect tour.dates[DateId(1)].shorter_times.get(SceneId(7)) == 11
}
