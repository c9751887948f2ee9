import ./chain { Choice }
import ./edits { save_actor, save_role, save_scene }
import ./examples { holds_after, play_with_costume }
import ./play { SceneMinutes }
import ./production { DateId }
import ./sample { Member, Part, goat_play, goat_tour }
import ./timing { save_holds }

test "an actor who no longer knows a part is no longer its usual actor" {
  var tour = goat_tour()
  save_actor(edit tour.play, Member.tunde.id(), "Tunde", [Part.driver.id()])
  tidy(edit tour)
  expect tour.play.roles[Part.governor.id()].usual_actor is none
  expect tour.play.roles[Part.driver.id()].usual_actor == Member.tunde.id()
}

test "a new actor or role inherits nothing from one that was removed" {
  var tour = goat_tour()
  (tunde, goat) = (Member.tunde.id(), Part.goat.id())
  tour.dates[DateId(3)].choices = [Choice { role: goat, actor: Member.chidi.id() }]
  _ = tour.play.actors.swap_remove(tunde)
  _ = tour.play.roles.swap_remove(goat)
  tidy(edit tour)
  expect tour.play.scenes_of(goat).is_empty() and tour.dates[DateId(3)].choices.is_empty()

  save_actor(edit tour.play, none, "Ime", [])
  expect tour.play.actor_name(tunde) == "Ime" and tour.dates[DateId(1)].absent.is_empty()
  expect not tour.play.roles.any((_, role) => role.usual_actor == tunde)
}

type Exit = by_scene | by_role | scene_removed

test "a role that leaves a scene comes back to it in its first costume" {
  (risi, shrine) = (Part.risi.id(), SceneId(9))
  play = play_with_costume(:risi, "white wrapper", 6, 4, ["Market Day", "The Shrine"])
  var tour = Production { ..goat_tour(), play }
  match each(Exit.all) {
    :by_scene => save_scene(edit tour, shrine, "The Shrine", 7, [])
    :by_role => save_role(edit tour.play, risi, play.roles[risi], [SceneId(4), SceneId(5)])
    :scene_removed => tour.play.scenes.retain(scene => scene.id != shrine)
  }

  tidy(edit tour)
  save_scene(edit tour, shrine, "The Shrine", 7, [risi])
  tidy(edit tour)
  expect tour.play.roles[risi].further_costumes
    == play_with_costume(:risi, "white wrapper", 6, 4, ["Market Day"]).roles[risi].further_costumes
}

test "a hold is forgotten when its scene is removed or becomes the last" {
  var tour = goat_tour()
  save_holds(
    edit tour,
    DateId(2),
    holds_after([("The Gong", 3), ("The Trial", 2), ("The Drums", 1)]),
  )
  tour.play.scenes.retain(scene => scene.title != "The Gong" and scene.title != "The Festival")
  tidy(edit tour)

  // The new scene gets The Gong's id, and comes after The Drums.
  save_scene(edit tour, none, "Bows", 2, [])
  tidy(edit tour)
  expect tour.dates[DateId(2)].holds == holds_after([("The Trial", 2)])
}

test "a shorter time is forgotten when its scene is edited to that time or less" {
  minutes: SceneMinutes = each(10, 11, 12)
  var tour = goat_tour()
  tour.dates[DateId(2)].shorter_times[SceneId(7)] = 11
  save_scene(edit tour, SceneId(7), "Interval", minutes, [])
  tidy(edit tour)
  expect tour.dates[DateId(2)].shorter_times.has(SceneId(7)) == (minutes == 12)
}

test "a new scene doesn't inherit the shorter time of one that was removed" {
  var tour = goat_tour()
  tour.dates[DateId(2)].shorter_times[SceneId(7)] = 11
  tour.play.scenes.retain(scene => scene.title != "Interval")
  tidy(edit tour)
  save_scene(edit tour, none, "Bows", 20, [])
  tidy(edit tour)
  expect tour.play.scenes[11].id == SceneId(7) and tour.dates[DateId(2)].shorter_times.is_empty()
}

test "a new actor doesn't inherit the moves for the absence of one who was removed" {
  var tour = goat_tour()
  (id, tunde) = (DateId(1), Member.tunde.id())
  tour.dates[id].choices = [Choice { role: Part.driver.id(), actor: Member.chidi.id() }]
  tour.dates[id].set_absent(Frozen.of(goat_play()), tunde, false)
  tidy(edit tour)
  expect tour.dates[id].choices == [] and tour.dates[id].before_tap?.choices.size == 1
  _ = tour.play.actors.swap_remove(tunde)
  tidy(edit tour)
  expect tour.dates[id].choices == [] and tour.dates[id].before_tap is none
}
