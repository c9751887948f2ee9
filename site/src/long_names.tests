// The sample's names are short, but a real company's may be long, and start alike.
import test_tabs { css }
import ./helpers { open_play }
import ./rules/play { Play }
import ./rules/sample { Member, goat_play }

with test_tabs

fn play_with_names(start: Str) -> Play {
  var play = goat_play()
  for _, edit actor in play.actors { actor.name = "{start}{actor.name}" }
  for _, edit role in play.roles { role.name = "{start}{role.name}" }
  for edit scene in play.scenes { scene.title = "{start}{scene.title}" }
  play
}

test "a cover who has a long name can be chosen on a phone" {
  tab = open_play("/", play_with_names("Oluwadamilola "), [Member.tunde.id()])
  tab.resize(360, 740)
  stage = tab.bounding_box(css("#stage"))
  button = tab.bounding_box("Choose Oluwadamilola Ibrahim")
  expect button.x + button.width <= stage.x + stage.width
}

test "the bus doesn't call everyone Oluwa…" {
  tab = open_play("/", play_with_names("Oluwadamilola "), [])
  expect not tab.overflows_horizontally(css(".seat .name"))
}
