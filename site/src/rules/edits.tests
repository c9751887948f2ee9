import ./chain { Choice }
import ./examples { holds_after, play_with_costume }
import ./sample { Member, Part, goat_play, goat_tour }
import ./timing { save_holds }

test "a scene is changed in its place, and a new one goes last" {
  var play = goat_play()
  save_scene(edit play, SceneId(2), "The Throne", 3, [])
  save_scene(edit play, none, "Bows", 2, [Part.goat.id()])
  expect play.scenes[1] == Scene { id: SceneId(2), title: "The Throne", minutes: 3, roles: [] }
  expect play.scenes[12..]
    == [Scene { id: SceneId(13), title: "Bows", minutes: 2, roles: [Part.goat.id()] }]
}

test "a role is in just the scenes that it's saved with" {
  var play = goat_play()
  save_role(edit play, Part.goat.id(), goat_play().roles[Part.goat.id()], [SceneId(1), SceneId(4)])
  expect play.scenes_of(Part.goat.id()) == [0, 3]
  expect play.scenes[3] == goat_play().scenes[3]
}

test "an actor who no longer knows a part is no longer its usual actor" {
  var tour = goat_tour()
  save_actor(edit tour.play, Member.tunde.id(), "Tunde", [Part.driver.id()])
  tidy(edit tour)
  expect tour.play.roles[Part.governor.id()].usual_actor is none
  expect tour.play.roles[Part.driver.id()].usual_actor == Member.tunde.id()
}

test "a new actor or role inherits nothing from one that was removed" {
  var tour = goat_tour()
  (tunde, goat) = (Member.tunde.id(), Part.goat.id())
  tour.dates[DateId(3)].choices = [Choice { role: goat, actor: Member.chidi.id() }]
  _ = tour.play.actors.swap_remove(tunde)
  _ = tour.play.roles.swap_remove(goat)
  tidy(edit tour)
  expect tour.play.scenes_of(goat).is_empty() and tour.dates[DateId(3)].choices.is_empty()

  save_actor(edit tour.play, none, "Ime", [])
  expect tour.play.actor_name(tunde) == "Ime" and tour.dates[DateId(1)].absent.is_empty()
  expect not tour.play.roles.any((_, role) => role.usual_actor == tunde)
}

type Exit = by_scene | by_role | scene_removed

test "a role that leaves a scene comes back to it in its first costume" {
  (risi, shrine) = (Part.risi.id(), SceneId(9))
  play = play_with_costume(:risi, "white wrapper", 6, 4, ["Market Day", "The Shrine"])
  var tour = Production { ..goat_tour(), play }
  match each(Exit.all) {
    :by_scene => save_scene(edit tour.play, shrine, "The Shrine", 7, [])
    :by_role => save_role(edit tour.play, risi, play.roles[risi], [SceneId(4), SceneId(5)])
    :scene_removed => tour.play.scenes.retain(scene => scene.id != shrine)
  }

  tidy(edit tour)
  save_scene(edit tour.play, shrine, "The Shrine", 7, [risi])
  tidy(edit tour)
  expect tour.play.roles[risi].further_costumes
    == play_with_costume(:risi, "white wrapper", 6, 4, ["Market Day"]).roles[risi].further_costumes
}

test "a date keeps its absences when it's moved, and the last date stays" {
  var tour = goat_tour()
  save_date(edit tour, DateId(1), tour.dates[DateId(2)])
  expect tour.dates[DateId(1)].place == "Benin City"
  expect tour.dates[DateId(1)].absent == [Member.tunde.id()]
  for id in 1..=4 { remove_date(edit tour, DateId(id)) }
  expect tour.dates.keys() == [DateId(4)]
}

test "a date keeps its holds when it's moved" {
  var tour = goat_tour()
  save_holds(edit tour, DateId(1), holds_after([("The Gong", 3)]))
  save_date(edit tour, DateId(1), tour.dates[DateId(2)])
  expect tour.dates[DateId(1)].holds == holds_after([("The Gong", 3)])
}

test "a hold is forgotten when its scene is removed or becomes the last" {
  var tour = goat_tour()
  save_holds(
    edit tour,
    DateId(2),
    holds_after([("The Gong", 3), ("The Trial", 2), ("The Drums", 1)]),
  )
  tour.play.scenes.retain(scene => scene.title != "The Gong" and scene.title != "The Festival")
  tidy(edit tour)

  // The new scene gets The Gong's id, and comes after The Drums.
  save_scene(edit tour.play, none, "Bows", 2, [])
  tidy(edit tour)
  expect tour.dates[DateId(2)].holds == holds_after([("The Trial", 2)])
}

test "a date keeps its shorter times when it's moved" {
  var tour = goat_tour()
  tour.dates[DateId(1)].shorter_times[SceneId(7)] = 11
  save_date(edit tour, DateId(1), tour.dates[DateId(2)])
  expect tour.dates[DateId(1)].shorter_times.get(SceneId(7)) == 11
}

test "a shorter time is forgotten when its scene is edited to that time or less" {
  minutes: SceneMinutes = each(10, 11, 12)
  var tour = goat_tour()
  tour.dates[DateId(2)].shorter_times[SceneId(7)] = 11
  save_scene(edit tour.play, SceneId(7), "Interval", minutes, [])
  tidy(edit tour)
  expect tour.dates[DateId(2)].shorter_times.has(SceneId(7)) == (minutes == 12)
}

test "a new scene doesn't inherit the shorter time of one that was removed" {
  var tour = goat_tour()
  tour.dates[DateId(2)].shorter_times[SceneId(7)] = 11
  tour.play.scenes.retain(scene => scene.title != "Interval")
  tidy(edit tour)
  save_scene(edit tour.play, none, "Bows", 20, [])
  tidy(edit tour)
  expect tour.play.scenes[11].id == SceneId(7) and tour.dates[DateId(2)].shorter_times.is_empty()
}

test "a name can't be blank, or differ from another only in case" {
  expect name_problem("  ", []) == "Enter a name."
  expect name_problem(" ọlá ", ["Ọlá"]) == "There’s already one called Ọlá."
  expect name_problem("Ola", ["Ọlá"]) is none
}

test "a new actor doesn't inherit the moves for the absence of one who was removed" {
  var tour = goat_tour()
  (id, tunde) = (DateId(1), Member.tunde.id())
  tour.dates[id].choices = [Choice { role: Part.driver.id(), actor: Member.chidi.id() }]
  tour.dates[id].set_absent(Frozen.of(goat_play()), tunde, false)
  tidy(edit tour)
  expect tour.dates[id].choices == [] and tour.dates[id].before_tap?.choices.size == 1
  _ = tour.play.actors.swap_remove(tunde)
  tidy(edit tour)
  expect tour.dates[id].choices == [] and tour.dates[id].before_tap is none
}
