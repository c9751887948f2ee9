// What's marked as covered, on the chart, in the cast list and on the sheets.
import test_tabs { BrowserTab, css }
import ./helpers { make_moves, open_date, open_play, run_in, save_elsewhere }
import ./rules/chain { Chain }
import ./rules/production { DateId, Production }
import ./rules/search { look_ahead }
import ./rules/sample { Part, goat_play, goat_tour }

with test_tabs

fn covered_scenes(tab: BrowserTab, name: Str) -> List<Text> {
  tab.texts(css("[aria-label='{name}’s sheet'] [data-kind=covered_scene] b"))
}

fn roles_in(tab: BrowserTab, selector: Str) -> List<Text> {
  Set.of(tab.texts(css(selector))).keys().sorted()
}

test "a role that a move gives back to its usual actor isn't marked" {
  set_time_limit(2m)
  tab = open_date("Benin City")
  for button in ["Efosa is on the bus", "Finish it for me"] { tab.click(button) }
  run_in(tab, "Interval", 5)
  expect roles_in(tab, "button.block:not(.new)").has("Lorry Driver")
  expect roles_in(tab, ".finale span:not(.new) > .role").has("Lorry Driver")
  tab.click("Running sheets")
  expect covered_scenes(tab, "Tunde") == ["The Palace", "The Motorcade", "The Festival"]
}

test "nor is one that's chosen from two usual roles that clash" {
  set_time_limit(2m)
  var play = goat_play()
  play.roles[Part.pastor.id()].minutes_to_dress = 30
  tab = open_play("/", play, [])
  make_moves(tab, [("Efosa", "Pastor")])
  expect tab.texts(css(".cost")).any(cost => cost.starts_with("Already chosen for Pastor"))
  make_moves(tab, [("Tunde", "Chief"), ("Efosa", "Governor"), ("Tunde", "Herbalist")])
  for selector in ["button.block.new", ".finale .new"] {
    expect roles_in(tab, selector) == ["Chief", "Governor", "Herbalist"]
  }

  tab.click("Running sheets")
  expect covered_scenes(tab, "Efosa") == ["The Motorcade", "The Festival"]
}

// The part has no usual actor, or else takes so long to dress for that it may clash with their
// other roles. They take any of their own roles that are empty, and the search does the rest.
fn tour_with_odd_part(part: Part, has_usual_actor: Bool) -> (Production, Chain)? {
  var tour = goat_tour()
  edit role = tour.play.roles[part.id()]
  if has_usual_actor { role.minutes_to_dress = 30 } else { role.usual_actor = none }
  tour.dates[DateId(1)].absent.clear()
  var chain = tour.dates[DateId(1)].chain(Frozen.of(tour.play))
  for own in chain.cast.empty_roles() {
    actor = tour.play.roles[own].usual_actor else continue
    if chain.can_cover(actor, own) { chain.cover(actor, own) }
  }

  :finishes(ending, _) = look_ahead(chain) else return none
  tour.dates[DateId(1)].set_choices(ending.choices())
  (tour, ending)
}

test "in each place, a role is marked exactly when its actor isn't its usual one" {
  set_time_limit(3m)
  has_usual_actor = each(true, false)
  tab = open_play("/", goat_play(), [])
  var own_moves = 0
  for part in Part.all {
    (tour, chain) = tour_with_odd_part(part, has_usual_actor) else continue
    (play, players) = (tour.play, chain.cast.players)
    covered = play.roles.keys().filter(id => play.roles[id].usual_actor != players[id])
    own_moves += chain.moves.count(move => not covered.has(move.role))
    save_elsewhere(tab, tour)
    for selector in ["button.block.new", ".finale .new"] {
      expect roles_in(tab, selector) == covered.map(id => play.role_name(id)).sorted()
    }

    expect tab.count(css(".finale .recast")) == Set.of(covered.map(id => players[id])).size
    tab.click("Running sheets")
    for id, actor in play.actors {
      expect covered_scenes(tab, actor.name)
        == play.scenes
          .filter(scene => scene.roles.any(role => covered.has(role) and players[role] == id))
          .map(scene => scene.title)
    }

    tab.click("Recast")
  }

  expect own_moves > 0 or not has_usual_actor
}
