import test_tabs { open_tab }
import ../rules/sample { goat_tour }

with test_tabs

// A form that opened with a wrong time or a missing part would change the rules' data unasked.
test "saving any form as it opened changes nothing" {
  set_time_limit(2m)
  part = each(Part.all)
  tour = goat_tour()
  names: List<Text> = match part {
    :scenes => tour.play.scenes.map(scene => scene.title)
    :roles => tour.play.roles.map((_, role) => role.name)
    :company => tour.play.actors.map((_, actor) => actor.name)
    :tour => tour.dates.map((_, date) => date.place)
  }

  tab = open_tab("/play?part={part.name}")
  for name in names {
    tab.click("Edit {name}")
    tab.click("Save")
    expect not tab.is_visible("Save") and tab.is_disabled("Undo")
  }
}
