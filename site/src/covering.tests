// What's marked as covered, on the chart, in the cast list and on the sheets.
import test_tabs { BrowserTab, css }
import ./helpers { make_moves, open_date, open_play, run_in }
import ./rules/sample { Part, goat_play }

with test_tabs

fn covered_scenes(tab: BrowserTab, name: Str) -> List<Text> {
  tab.texts(css("[aria-label='{name}’s sheet'] [data-kind=covered_scene] b"))
}

fn roles_in(tab: BrowserTab, selector: Str) -> List<Text> {
  Set.of(tab.texts(css(selector))).keys().sorted()
}

test "a role that a move gives back to its usual actor isn't marked" {
  set_time_limit(2m)
  tab = open_date("Benin City")
  for button in ["Efosa is on the bus", "Finish it for me"] { tab.click(button) }
  run_in(tab, "Interval", 5)
  expect roles_in(tab, "button.block:not(.new)").has("Lorry Driver")
  expect roles_in(tab, ".finale span:not(.new) > .role").has("Lorry Driver")
  tab.click("Running sheets")
  expect covered_scenes(tab, "Tunde") == ["The Palace", "The Motorcade", "The Festival"]
}

test "nor is one that's chosen from two usual roles that clash" {
  set_time_limit(2m)
  var play = goat_play()
  play.roles[Part.pastor.id()].minutes_to_dress = 30
  tab = open_play("/", play, [])
  make_moves(tab, [("Efosa", "Pastor")])
  expect tab.texts(css(".cost")).any(cost => cost.starts_with("Already chosen for Pastor"))
  make_moves(tab, [("Tunde", "Chief"), ("Efosa", "Governor"), ("Tunde", "Herbalist")])
  for selector in ["button.block.new", ".finale .new"] {
    expect roles_in(tab, selector) == ["Chief", "Governor", "Herbalist"]
  }

  tab.click("Running sheets")
  expect covered_scenes(tab, "Efosa") == ["The Motorcade", "The Festival"]
}
