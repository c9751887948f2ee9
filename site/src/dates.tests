import test_tabs { BrowserTab, becomes_true, css, open_tab }
import time
import ./helpers { save_elsewhere, ticket }
import ./rules/edits
import ./rules/production { TourDate }
import ./rules/sample { goat_tour }

with test_tabs

const march: List<Text> = [
  "Ibadan", "Lagos", "Abeokuta", "Akure", "Ilorin", "Enugu", "Calabar", "Jos", "Kano", "Sokoto",
]

data Screen { width: Int, height: Int }

// The sample, with a date at each of these places from 1 March on.
fn open_tour(places: [Text], screen: Screen) -> BrowserTab {
  var tour = goat_tour(), day = time.Date { year: 2027, month: 3, day: 1 }
  for place in places {
    edits.save_date(edit tour, none, TourDate {
      place,
      day,
      curtain: tour.dates.values()[0].curtain,
    })

    day = day.plus_days(1) else panic("it's in 2027")
  }

  tab = open_tab("/play")
  tab.resize(screen.width, screen.height)
  save_elsewhere(tab, tour)
  tab.click("Recast")
  tab
}

// A click would scroll to its target, which a plain mouse can't.
fn is_in_sight(tab: BrowserTab, target: Str, screen: Screen) -> Bool {
  (it, row) = (tab.bounding_box(target), tab.bounding_box(css("[role=tablist]")))
  row.x <= it.x
    and it.x + it.width <= row.x + row.width
    and max(row.y, 0.0) <= it.y
    and it.y + it.height <= min(row.y + row.height, F64(screen.height))
}

// It uses the arrow if there is one, and otherwise the wheel.
fn open_by_sight(tab: BrowserTab, place: Str, screen: Screen, arrow: Str) {
  for _ in 0..20 {
    if is_in_sight(tab, ticket(place), screen) { break }
    if tab.is_visible(arrow) {
      tab.click(arrow)
    } else {
      tab.scroll_by(css("[role=tablist]"), 0.0, if arrow == "Later date" { 60.0 } else { -60.0 })
    }
  }

  expect is_in_sight(tab, ticket(place), screen)
  tab.click(ticket(place))
}

fn check_stays_in_sight(tab: BrowserTab, place: Str, screen: Screen) {
  for step in ["Running sheets", "Recast", "reload"] {
    if step == "reload" { tab.reload() } else { tab.click(step) }
    expect tab.texts(css("[aria-selected=true] b")) == [place]
    expect is_in_sight(tab, css("[aria-selected=true]"), screen)
  }
}

test "the last of 14 dates can be opened with a plain mouse, and stays in sight" {
  set_time_limit(2m)
  screen = Screen { width: each(1366, 390), height: 768 }
  tab = open_tour(march, screen)
  expect is_in_sight(tab, ticket("Sokoto"), screen) == (screen.width == 1366)
  open_by_sight(tab, "Sokoto", screen, "Later date")
  check_stays_in_sight(tab, "Sokoto", screen)
}

test "the open date is in sight after a reload or Back, though the page had been scrolled" {
  set_time_limit(2m)
  screen = Screen { width: 390, height: 768 }
  tab = open_tour(march, screen)
  tab.press_in(css("[aria-selected=true]"), "end")
  tab.scroll_by(css("h1"), 0.0, 900.0)
  expect not is_in_sight(tab, ticket("Sokoto"), screen)
  if each(false, true) {
    tab.reload()
  } else {
    tab.click("The play")
    tab.back()
  }

  expect becomes_true(1s, () => is_in_sight(tab, ticket("Sokoto"), screen))
}

table Device  | width: Int | height: Int | is_phone: Bool {
  small_phone | 320        | 640         | true
  on_its_side | 844        | 390         | true
  tablet      | 820        | 600         | false
  laptop      | 1366       | 768         | false
}

// The tabs and the gap under them, when they're in one row.
const height_of_one_row = 73.0

test "on any screen, the open date is in sight, and the dates on either side can be opened" {
  set_time_limit(3m)
  device = each(Device.all)
  screen = Screen { width: device.width, height: device.height }
  places = List.filled_by(60, at => "{march[at % march.size]} {at}")
  tab = open_tour(places, screen)
  if device.is_phone {
    top = tab.bounding_box(css("[role=tablist]")).y
    expect tab.bounding_box(css("[role=tabpanel]")).y - top <= height_of_one_row
  }

  expect not tab.overflows_horizontally(css("html"))
  tab.press_in(css("[aria-selected=true]"), "end")
  check_stays_in_sight(tab, places[59], screen)
  open_by_sight(tab, places[48], screen, "Earlier date")
  check_stays_in_sight(tab, places[48], screen)
  open_by_sight(tab, places[59], screen, "Later date")
}
