import test_tabs { css, open_tab }
import ../helpers { centered, choose_date, find, open_play }
import ../rules/examples { play_with_costume }

with test_tabs

test "the first empty role starts in the center, with its scenes" {
  tab = open_tab("/")
  expect centered(tab) == "Governor"
  expect tab.is_visible("Tunde missed the bus.") and tab.is_visible("Costume: 7 min on, 3 off")
  expect tab.texts(css(".left .scene")) == ["The Motorcade", "The Festival"]
  expect tab.texts(css(".left small")) == ["20:09–20:19", "20:51–21:04"]
}

test "links lead from a role to a scene to an actor, and back" {
  tab = open_tab("/")
  tab.click(css(".left .scene", text: "The Motorcade"))
  expect tab.is_visible("20:09–20:19, 10 min")
  expect tab.texts(css(".left .scene")) == ["Interval", "The Shrine"]
  expect tab.texts(css(".right .role")) == ["Governor", "Aide", "Reporter", "Sergeant"]
  expect tab.texts(css(".right .actor-name")) == ["Ibrahim", "Halima", "Ngozi"]

  tab.click(css(".right .actor-name", text: "Ngozi"))
  expect tab.is_visible("On stage for 48 of 124 minutes.")
  expect tab.texts(css(".left .role")) == ["Mama Risi", "Sergeant"]
  expect tab.texts(css(".right .role")) == ["Risi", "Pepper Seller", "Pastor", "Aide", "Reporter"]

  tab.click("Back")
  expect centered(tab) == "The Motorcade"
  tab.click("Return to the chain")
  expect centered(tab) == "Governor" and not tab.is_visible("Back")
}

test "a role that has an actor shows who else knows it" {
  tab = open_tab("/")
  find(tab, "town")
  expect centered(tab) == "Town Crier"
  expect tab.texts(css(".spotlight .actor-name")) == ["Chidi"]
  expect tab.texts(css(".right .actor-name")) == ["Funke", "Tunde"]
  expect tab.texts(css(".right small")) == ["Clashes with Risi", "Missed the bus"]
}

test "another date starts from its own empty role" {
  tab = open_tab("/")
  find(tab, "prologue")
  expect tab.texts(css(".left .scene")) == ["The Palace"]
  choose_date(tab, "Nsukka")
  expect centered(tab) == "Goat"
  expect tab.texts(css(".left small")) == ["18:23–18:37", "19:51–20:04"]
}

test "an actor shows which of their other parts they're free for" {
  tab = open_tab("/")
  find(tab, "chidi")
  expect tab.texts(css(".left small")) == ["2 scenes", "1 scene"]
  expect tab.texts(css(".right .role"))
    == ["Governor", "Teacher", "Goat", "Lorry Driver", "Herbalist"]
  expect tab.texts(css(".right small")) == [
    "Clashes with Magistrate",
    "Clashes with Town Crier and Magistrate",
    "Clashes with Town Crier and Magistrate",
    "Free for it",
    "Clashes with Magistrate",
  ]
}

test "after a move, everything on the stage is about the new cast" {
  tab = open_tab("/")
  tab.click("Choose Ibrahim")
  expect tab.is_visible("Curtain is at 19:00, and nobody is playing Lorry Driver and Aide.")

  find(tab, "motorcade")
  expect tab.texts(css(".right .role")) == ["Governor", "Aide", "Reporter", "Sergeant"]
  expect tab.texts(css(".right .player :is(.actor-name, .danger)"))
    == ["Ibrahim", "No actor", "Halima", "Ngozi"]
  expect tab.texts(css(".right .vacant")) == ["Aide"]

  find(tab, "ibrahim")
  expect tab.texts(css(".left .role")) == ["Governor", "Teacher", "Palm-wine Tapper"]
  expect tab.texts(css(".right .role-card:has(.vacant) :is(.role, small)"))
    == ["Lorry Driver", "Clashes with Palm-wine Tapper", "Aide", "Clashes with Governor"]
}

test "a role that an edit has emptied doesn't blame the bus" {
  tab = open_tab("/play")
  tab.click("Remove The Gong")
  tab.click("Recast")
  find(tab, "palm")
  expect tab.texts(css(".spotlight > p")).last()
    == "It clashes with another of Ibrahim’s usual roles."
}

test "a centered role lists its costumes" {
  play = play_with_costume(:risi, "white wrapper", 6, 4, ["Market Day", "The Motor Park"])
  tab = open_play("/", play, [])
  find(tab, "risi")
  expect tab.texts(css(".spotlight small")) == [
    "First costume: 3 min on, 2 off",
    "white wrapper: 6 min on, 4 off, in Market Day and The Motor Park",
  ]
}

test "nobody can play a role whose own change lacks time, and each screen says why" {
  why = "Risi’s change before The Motor Park needs 8 min, and would get 0."
  play = play_with_costume(:risi, "white wrapper", 6, 4, ["The Motor Park", "The Shrine"])
  tab = open_play("/", play, [])
  expect centered(tab) == "Risi" and tab.texts(css(".spotlight > p")) == ["Empty role", why]
  expect tab.count(css(".choose")) == 0
  expect tab.is_visible("Nobody can play this part until its change has time.")
  expect tab.texts(css(".forecast p")) == [
    "No chain can cover this date.",
    why,
    "Hold 8 min after Market Day, and the usual cast can go on.",
  ]

  find(tab, "funke")
  expect tab.texts(css(".role-card:has(.vacant) small")) == ["Its own change lacks time"]
  tab.click("Running sheets")
  expect tab.count(css(".paper")) == 0 and tab.is_visible("Nobody is playing Risi in Ile-Ife.")
  tab.click("The play")
  expect tab.texts(css(".alert")) == ["{why} Nobody can play it, so it’s left empty."]
}
