// Moves that an edit or a tap on the bus sets aside, and the form that they're saved in.
import test_tabs { BrowserTab, css, open_tab }
import ../helpers {
  choose_date, cover_for_tunde, covered_nsukka, hold, set_minutes_to_dress, status,
}

with test_tabs

fn roles_taken(tab: BrowserTab) -> List<Text> { tab.texts(css(".takes .role")) }

fn has_moves_set_aside(tab: BrowserTab) -> Bool { tab.has_text(css(".ledger"), "earlier move") }

test "a quicker costume sets moves aside, and they return when it's as it was" {
  set_time_limit(2m)
  tab = covered_nsukka()
  set_minutes_to_dress(tab, "Goat", 6)
  expect status(tab) == "Covered" and roles_taken(tab) == ["Goat", "Town Crier", "Reporter"]
  expect tab.is_visible("2 earlier moves don’t fit any more.")
  set_minutes_to_dress(tab, "Goat", 8)
  expect roles_taken(tab) == ["Goat", "Town Crier", "Magistrate", "Herbalist", "Reporter"]
  expect not has_moves_set_aside(tab)
}

test "a longer scene whose roles change too doesn't keep the cast" {
  set_time_limit(2m)
  tab = covered_nsukka()
  for button in ["The play", "Edit The Drums"] { tab.click(button) }
  tab.type("Running time in minutes", "11")
  tab.press_in("Roles on stage", "backspace")
  for button in ["Save", "Recast"] { tab.click(button) }
  expect status(tab) == "Covered" and roles_taken(tab) == ["Goat", "Town Crier", "Reporter"]
  expect tab.is_visible("2 earlier moves don’t fit any more.")
}

test "removing a role forgets the moves that a tap set aside, until that's undone" {
  set_time_limit(2m)
  tab = open_tab("/")
  cover_for_tunde(tab)
  for button in ["Tunde is on the bus", "The play", "Roles", "Remove Aide", "Recast"] {
    tab.click(button)
  }

  expect not has_moves_set_aside(tab)
  tab.click("Tunde is on the bus")
  expect roles_taken(tab) == [] and tab.texts(css(".to-fill .role")) == ["Governor", "Lorry Driver"]
  for _ in 0..2 { tab.click("Undo") }
  expect has_moves_set_aside(tab) and tab.is_visible("4 earlier moves don’t fit any more.")
  tab.click("Tunde is on the bus")
  expect roles_taken(tab) == ["Governor", "Aide", "Sergeant", "Lorry Driver"]
}

const saved_dates: List<Text> = [
  `[1,{"place":"Ile-Ife","day":"2027-02-12","curtain":"19:00:00","absent":[],"choices":[],`
    + `"holds":[],"shorter_times":[],"before_tap":{"absent":[9],"choices":[{"role":1,"actor":7},`
    + `{"role":16,"actor":8},{"role":14,"actor":2},{"role":12,"actor":3}]}}]`,
  `[2,{"place":"Benin City","day":"2027-02-15","curtain":"19:00:00","absent":[],"choices":[],`
    + `"holds":[],"shorter_times":[]}]`,
  `[3,{"place":"Nsukka","day":"2027-02-18","curtain":"18:00:00","absent":[6],"choices":[`
    + `{"role":9,"actor":3},{"role":5,"actor":9},`
    + `{"role":19,"actor":4,"takeover":{"after_move_into":9}},{"role":18,"actor":3},`
    + `{"role":17,"actor":2}],"holds":[[11,2]],"shorter_times":[]}]`,
  `[4,{"place":"Zaria","day":"2027-02-23","curtain":"16:00:00","absent":[7],"choices":[],`
    + `"holds":[],"shorter_times":[]}]`,
]

test "a kept cast, and the moves that a tap set aside, are saved in just this form" {
  set_time_limit(2m)
  tab = covered_nsukka()
  hold(tab, "The Drums", 2)
  choose_date(tab, "Ile-Ife")
  cover_for_tunde(tab)
  tab.click("Tunde is on the bus")
  saved = tab.stored(:unsent, "production") else panic("there have been changes")
  expect saved.cut_text(`"dates":`).1 == "[{saved_dates.join(",")}]}"
}
