import random
import test_tabs { BrowserTab, css, open_tab, role, wait }
import ../helpers { centered, cover_for_tunde, hold, open_date, open_play }
import ../rules/examples { play_with_costume }
import ../rules/play { Play, Scene, SceneId, SceneMinutes }
import ../rules/sample { Part, goat_play }

with test_tabs

fn span_of(tab: BrowserTab, selector: Str) -> Text {
  (tab.attribute(css(selector), "style") else "").replace(" ", "")
}

test "each lane has an actor's scenes, and the empty roles come first" {
  tab = open_tab("/")
  expect tab.texts(css(".track .vacant")) == ["Governor", "Governor", "Lorry Driver"]
  expect tab.texts(css("[aria-label='Ngozi’s night'] .block"))
    == ["Mama Risi", "Sergeant", "Sergeant", "Mama Risi"]
  expect tab.count(css(".lane .actor")) == 8
  expect tab.texts(css(".heading"))[..3] == ["19:00 Prologue", "19:06 The Palace", "19:18 The Gong"]

  cover_for_tunde(tab)
  expect tab.count(css(".track .vacant")) == 0
  expect tab.texts(css("[aria-label='Ngozi’s night'] .block")) == ["Mama Risi", "Aide", "Mama Risi"]
  expect tab.texts(css("[aria-label='Ngozi’s night'] .new")) == ["Aide"]
}

// The play lasts 124 minutes. Halima's Reporter is on from minute 69 to 79, after 4 minutes to get
// out of the Goat and 2 to dress.
test "scenes and changes are drawn to scale" {
  tab = open_tab("/")
  expect span_of(tab, "[data-tip='Lorry Driver, 19:37–19:54']") == "left:29.8387%;width:13.7097%;"
  lane = "[aria-label='Halima’s night']"
  expect span_of(tab, "{lane} [data-tip='Reporter, 20:09–20:19']") == "left:55.6452%;width:8.0645%;"
  expect span_of(tab, "{lane} [data-tip='The change needs 6 min, and has 32.']")
    == "left:50.8065%;width:4.8387%;"
}

// Chidi's Magistrate is on from minute 86 to 102, and the Governor's first scene from 69 to 79.
test "a cover's drawing marks the scenes that clash" {
  tab = open_tab("/")
  card = "li:has([aria-label='Choose Chidi'])"
  expect span_of(tab, "{card} .clashing") == "left:69.3548%;width:12.9032%;"
  expect span_of(tab, "{card} .wanted:first-child") == "left:55.6452%;width:8.0645%;"
  expect tab.count(css("{card} .held")) == 3 and tab.count(css("{card} .wanted")) == 2
}

test "a block brings its role to the center" {
  tab = open_tab("/")
  tab.click(css(".block", text: "Masquerade"))
  expect centered(tab) == "Masquerade" and tab.texts(css(".block.centered")) == ["Masquerade"]
}

test "a cover's drawing has the roles that they've taken in this chain" {
  tab = open_tab("/")
  tab.click("Choose Ibrahim")
  card = ".right li:has([aria-label=Ibrahim])"
  expect tab.count(css("{card} .held")) == 5 and tab.count(css("{card} .clashing")) == 2
}

test "the keyboard can find out a change's minutes before the chain is finished" {
  tab = open_tab("/")
  tab.focus(css("[aria-label='Halima’s night'] [data-tip^=Reporter]"))
  tab.press("shift+tab")
  wait(1s)
  expect tab.texts(role(:tooltip)) == ["The change needs 6 min, and has 32."]
}

// The Shrine starts at minute 79, and The Festival at 111.
test "a change within a role is drawn like any other" {
  tab = open_play("/", play_with_costume(:risi, "white wrapper", 6, 4, ["The Shrine"]), [])
  lane = "[aria-label='Funke’s night']"
  within = "{lane} [aria-label='Change to Risi (white wrapper)'][data-tip$='8 min, and has 33.']"
  expect span_of(tab, within) == "left:57.2581%;width:6.4516%;"
  expect span_of(tab, "{lane} [data-tip$='16 min, and has 25.']") == "left:76.6129%;width:12.9032%;"
  expect tab.texts(css("{lane} [data-tip='Risi (white wrapper), 20:19–20:26']")) == ["Risi"]
  expect tab.count(css("{lane} .change")) == 2
}

test "scenes that follow each other aren't joined across a change, whether or not it has time" {
  play = play_with_costume(:risi, "white wrapper", 0, 4, ["The Motor Park", "The Shrine"])
  var instant = copy play
  instant.roles[Part.risi.id()].minutes_to_undress = 0
  (shown, lane) = each((play, "Nobody for Risi"), (instant, "Funke’s night"))
  tab = open_play("/", shown, [])
  expect tab.count(css("[aria-label='{lane}'] [data-tip^=Risi]")) == 3
  expect tab.count(css("[aria-label='{lane}'] [aria-label='Change to Risi (white wrapper)']")) == 1
}

// The night lasts 125 minutes, and The Motor Park ends at minute 46.
test "a hold is a marked gap in every lane, even in a role that stays on" {
  tab = open_date("Benin City")
  expect tab.count(css(".hold")) == 0
  hold(tab, "The Motor Park", 1)
  expect span_of(tab, "[data-tip='Hold of 1 min after The Motor Park, 19:46–19:47']")
    == "left:36.8%;width:0.8%;"
  lane = "[aria-label='Tunde’s night']"
  expect span_of(tab, "{lane} .hold") == "left:36.8%;width:0.8%;"
  expect span_of(tab, "{lane} [data-tip='Lorry Driver, 19:37–19:46']") == "left:29.6%;width:7.2%;"
  expect span_of(tab, "{lane} [data-tip='Lorry Driver, 19:47–19:55']") == "left:37.6%;width:6.4%;"
  expect tab.count(css(".track .hold")) == 10 and tab.texts(css(".key li")).last() == "Hold"
  expect tab.texts(css(".heading"))[4..6] == ["19:37 The Motor Park", "19:47 The Checkpoint"]
}

test "a hold counts in an empty role's times, and in a change's minutes" {
  tab = open_tab("/")
  hold(tab, "Interval", 6)
  expect tab.count(css(".vacant[data-tip='Governor, 20:15–20:25']")) == 1
  expect tab.count(css("[aria-label='Halima’s night'] [data-tip$='6 min, and has 38.']")) == 1
}

test "a short hold doesn't stretch the time scale" {
  tab = open_tab("/")
  tab.resize(800, 900)
  before = tab.bounding_boxes(css(".heading"))[1].width
  hold(tab, "The Gong", 1)
  expect (tab.bounding_boxes(css(".heading"))[1].width - before).abs() < 1.0
  expect (tab.bounding_box(css(".headings .hold")).width - before / 12.0).abs() < 1.0
}

// The sample's scenes over and over, with these lengths.
fn play_of_scenes(lengths: [SceneMinutes]) -> Play {
  sample = goat_play()
  scenes = List.filled_by(lengths.size, at => Scene {
    id: SceneId(at),
    title: "Scene {at + 1}, in which the goat is lost",
    minutes: lengths[at],
    roles: sample.scenes[at % sample.scenes.size].roles,
  })

  Play { ..sample, scenes }
}

test "the start times of forty scenes don't run into each other" {
  tab = open_play("/", play_of_scenes(List<SceneMinutes>.filled(40, 3)), [])
  tab.resize(1280, 900)
  expect not tab.overflows_horizontally(css(".heading"))
}

table Night     | scenes: Size | shortest: Int | longest: Int {
  one_scene     | 1            | 1             | 1
  split_up      | 40           | 1             | 6
  all_day       | 40           | 8             | 20
  at_the_limits | 60           | 1             | 600
}

fn lengths_for(night: Night) -> List<SceneMinutes> {
  var rng = random.new(7), lengths = List<SceneMinutes>()
  for at in 0..night.scenes {
    extra = if at % 3 == 0 { 0 } else { rng.below(night.longest - night.shortest + 1) }
    lengths.push(night.shortest + extra)
  }

  lengths
}

test "any night is drawn to one scale, with room for each time, and scrolls under the names" {
  set_time_limit(2m)
  lengths = lengths_for(each(Night.all))
  tab = open_play("/", play_of_scenes(lengths), [])
  tab.resize(each(360, 1280), 900)
  expect not tab.overflows_horizontally(css("html, .timeline, .heading, .heading small"))

  // A minute is at least as wide as in the sample, and a scene as its shortest.
  headings = tab.bounding_boxes(css(".heading"))
  scale = tab.bounding_box(css(".headings .track")).width / F64(lengths.sum(it => Int(it)))
  expect scale > 8.4 and headings.all(it => it.width > 41.0)
  for at, heading in headings {
    starts = F64(lengths[..at].sum(it => Int(it)))
    expect (heading.x - headings[0].x - starts * scale).abs() < 1.0
    expect (heading.width - F64(lengths[at]) * scale).abs() < 1.0
  }

  titles = tab.bounding_boxes(css(".heading span"))
  for at, time in tab.bounding_boxes(css(".heading small")) { expect not time.overlaps(titles[at]) }

  names = tab.bounding_boxes(css(".who")).map(it => it.x)
  tab.focus(css(".slot:last-child .heading"))
  expect tab.bounding_box(css(".slot:last-child .heading")).x < tab.bounding_box(css("html")).width
  expect tab.bounding_boxes(css(".who")).map(it => it.x) == names
}

test "the mouse and the keyboard get each title whole, and the names don't hide the focus" {
  set_time_limit(2m)
  lengths = lengths_for(:split_up)
  tab = open_play("/", play_of_scenes(lengths), [])
  tab.resize(each(360, 1280), 900)
  tab.focus(css(".slot:last-child .heading"))
  for at in reverse 0..lengths.size - 1 {
    tab.press("shift+tab")
    wait(1s)
    expect tab.texts(css(".scene-tip"))
      == ["Scene {at + 1}, in which the goat is lost, {lengths[at]} min"]
    (names, heading) = (tab.bounding_box(css(".headings .who")), tab.bounding_box(css(":focus")))
    expect heading.x + heading.width > names.x + names.width
  }

  tab.press("escape")
  tab.hover(css(".slot:last-child .heading"))
  wait(1s)
  expect tab.texts(css(".scene-tip")) == ["Scene 40, in which the goat is lost, 1 min"]
}
