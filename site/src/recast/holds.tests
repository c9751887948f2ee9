import test_tabs { BrowserTab, css, open_tab, role }
import ../helpers {
  centered, choose_date, find, hold, holds_listed, make_moves, move_scene, open_date, row_of,
  saved_tour,
}
import ../rules/production { DateId }
import ../rules/sample { goat_tour }

with test_tabs

const field = "Hold after this scene"

test "holds are listed in order, with their total and the end of the show, on their own date" {
  tab = open_date("Benin City")
  expect tab.count(css(".holds")) == 0
  hold(tab, "The Trial", 2)
  hold(tab, "The Gong", 15)
  expect holds_listed(tab) == [
    "15 min after The Gong 19:23–19:38",
    "2 min after The Trial 20:57–20:59",
    "17 min in all. The show ends at 21:21.",
  ]

  var others = saved_tour(tab)
  others.dates[DateId(2)].holds.clear()
  expect others == goat_tour()
  choose_date(tab, "Zaria")
  expect tab.count(css(".holds")) == 0
}

test "a scene ends at its own time, and the next starts after the hold" {
  tab = open_date("Zaria")
  hold(tab, "The Gong", 1)
  expect centered(tab) == "The Gong" and tab.is_visible("16:18–16:23, 5 min")
  expect tab.texts(css(".left .orbit-card")) == ["The Palace 16:06–16:18", "Market Day 16:24–16:38"]
  find(tab, "Tunde")
  expect tab.is_visible("On stage for 40 of 125 minutes.")
  tab.click("The play")
  expect tab.is_visible("12 scenes, 124 minutes in all. Drag one to move it.")
}

test "a hold can be changed and removed, on its scene or in the list, and each is a step of Undo" {
  tab = open_date("Benin City")
  hold(tab, "The Gong", 3)
  hold(tab, "The Gong", 4)
  tab.click(each("Remove the hold", "Remove the hold after The Gong"))
  expect saved_tour(tab) == goat_tour() and tab.value(field) == ""
  for minutes in ["4", "3", ""] {
    tab.click("Undo")
    expect tab.value(field) == minutes
  }

  expect tab.is_disabled("Undo")
}

test "a double click removes one hold" {
  tab = open_date("Benin City")
  for scene in ["The Gong", "The Trial"] { hold(tab, scene, 2) }
  tab.double_click("Remove the hold after The Gong")
  expect holds_listed(tab)[0] == "2 min after The Trial 20:42–20:44"
}

test "anything but 1 to 15 whole minutes is refused, with the reason" {
  set_time_limit(2m)
  tab = open_date("Benin City")
  hold(tab, "The Trial", 2)
  tab.type(field, each("0", "16", "2.5", "-1", "two", "", " "))
  tab.click("Change the hold")
  expect tab.texts(role(:alert)) == ["Enter whole minutes, from 1 to 15."]
  expect holds_listed(tab)[0] == "2 min after The Trial 20:42–20:44"
}

test "there's no hold after the last scene" {
  tab = open_date("Benin City")
  find(tab, "The Festival")
  expect not tab.is_visible(field)
  expect tab.is_visible("The show ends with this scene, so there’s no hold after it.")
}

test "the offers, their reasons and the costs of absences follow the open date's holds" {
  tab = open_date("Nsukka")
  hold(tab, "The Drums", 1)
  find(tab, "Goat")
  expect tab.texts(css("li:has([aria-label='Choose Chidi']) .cost"))
    .has("Gives up Magistrate The change before The Festival needs 11 min, and would get 10.")

  hold(tab, "The Drums", 2)
  tab.visit("/play?part=company")
  expect row_of(tab, "Halima").last() == "3 moves"
  expect tab.is_visible("The cost of an absence counts the holds at Nsukka.")
  tab.click("Recast")
  choose_date(tab, "Benin City")
  tab.visit("/play?part=company")
  expect row_of(tab, "Halima").last() == "5 moves" and not tab.has_text(css("main"), "holds")
}

test "the saved moves are made again when a hold is shortened, and starting over keeps it" {
  tab = open_date("Nsukka")
  hold(tab, "The Drums", 2)
  make_moves(tab, [("Chidi", "Goat"), ("Tunde", "Town Crier"), ("Bisi", "Reporter")])
  expect tab.is_visible("The show goes on.")
  tab.click("Running sheets")
  expect tab.texts(css("[aria-label='Chidi’s sheet'] li"))
    .has("19:42 Quick change to Goat It takes 11 min, and you have 11.")

  tab.click("Recast")
  hold(tab, "The Drums", 1)
  expect tab.texts(css(".takes .role")) == ["Goat", "Town Crier", "Reporter"]
  expect tab.texts(css(".gives .role")) == ["Town Crier", "Magistrate"]
  expect tab.texts(css(".to-fill .role")) == ["Magistrate"]
  expect tab.is_visible("It can be finished in 2 moves.")
  tab.click("Running sheets")
  expect tab.count(css(".paper")) == 0

  tab.click("Recast")
  tab.click("Start over")
  expect holds_listed(tab)[0] == "1 min after The Drums 19:51–19:52"
}

test "a hold moves with its scene, and is forgotten at the end until that's undone" {
  set_time_limit(2m)
  tab = open_date("Benin City")
  hold(tab, "The Gong", 3)
  move_scene(tab, 3, "up", 1)
  expect holds_listed(tab)[0] == "3 min after The Gong 19:11–19:14"
  move_scene(tab, 2, "down", 10)
  expect tab.count(css(".holds")) == 0 and saved_tour(tab).dates[DateId(2)].holds.is_empty()
  tab.click("Undo")
  expect holds_listed(tab)[0] == "3 min after The Gong 19:11–19:14"
}

test "two tabs keep each other's holds, and a field follows the other's change" {
  (first, second) = (open_date("Benin City"), open_date("Benin City"))
  hold(first, "The Gong", 3)
  hold(second, "The Trial", 2)
  hold(second, "The Gong", 5)
  expect first.value(field) == "5" and holds_listed(first) == holds_listed(second)
  expect holds_listed(first).last() == "7 min in all. The show ends at 21:11."
}
