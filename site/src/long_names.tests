// The sample's names are short, but a real company's may be long, and start alike.
import test_tabs { BrowserTab, css }
import ./helpers { find, hold, open_play, run_in }
import ./rules/play { Costume, Play, SceneId }
import ./rules/sample { Member, Part, goat_play }

with test_tabs

fn play_with_names(start: Str) -> Play {
  var play = goat_play()
  for _, edit actor in play.actors { actor.name = "{start}{actor.name}" }
  for _, edit role in play.roles { role.name = "{start}{role.name}" }
  play.roles[Part.crier.id()].further_costumes = [
    Costume {
      name: "{start}cloak",
      minutes_to_dress: 2,
      minutes_to_undress: 1,
      scenes: [SceneId(2), SceneId(3)],
    },
  ]
  for edit scene in play.scenes { scene.title = "{start}{scene.title}" }
  play
}

test "a cover who has a long name can be chosen on a phone" {
  tab = open_play("/", play_with_names("Oluwadamilola "), [Member.tunde.id()])
  tab.resize(360, 740)
  stage = tab.bounding_box(css("#stage"))
  button = tab.bounding_box("Choose Oluwadamilola Ibrahim")
  expect button.x + button.width <= stage.x + stage.width
}

test "the bus doesn't call everyone Oluwa…" {
  tab = open_play("/", play_with_names("Oluwadamilola "), [])
  expect not tab.overflows_horizontally(css(".seat .name"))
}

// These are all the boxes that have a name in them, except for the night's chart, which is to
// scale.
const boxes: List<Text> = [
  "html", ".bus", ".seat .name", ".spotlight", ".orbit-card", ".finale li", ".ledger", ".paper",
  ".scene-row", ".date-form",
]

fn overflowing(tab: BrowserTab) -> List<Text> {
  boxes.filter(box => tab.count(css(box)) > 0 and tab.overflows_horizontally(css(box)))
}

test "no name spills out of its box or is cut off" {
  set_time_limit(2m)
  start = each("Oluwadamilola Adébáyọ̀-", "Oluwafunmilayoanuoluwapo")
  tab = open_play("/", play_with_names(start), [Member.tunde.id()])
  tab.resize(each(360, 1000), 740)
  expect overflowing(tab) == []
  for name in ["Town Crier", "Chidi", "The Motorcade"] {
    find(tab, "{start}{name}")
    expect overflowing(tab) == []
  }

  hold(tab, "{start}The Motorcade", 1)
  run_in(tab, "{start}Interval", 11)
  run_in(tab, "{start}The Drums", 1)
  expect overflowing(tab) == []
  for button in ["Finish it for me", "Running sheets", "The play"] {
    tab.click(button)
    expect overflowing(tab) == []
  }
}
