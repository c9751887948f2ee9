import test_tabs { css, open_tab }
import ../helpers { centered, find, open_play }
import ../rules/examples { play_with_costume }
import ../rules/sample { Member }

with test_tabs

test "each cover shows where it leads, and what it costs" {
  tab = open_tab("/")
  expect tab.texts(css(".offer .actor-name")) == ["Ibrahim", "Chidi", "Efosa"]
  expect tab.texts(css(".mark")) == ["Then 3 more moves", "Then 4 more moves", "Dead end"]
  expect tab.texts(css("li:has([aria-label=Promising]) .actor-name")) == ["Ibrahim"]
  expect tab.texts(css(".cost")) == [
    "Gives up Aide Both are on in The Motorcade.",
    "Gives up Magistrate The change before The Trial needs 9 min, and would get 7.",
    "Gives up Chief Both are on in The Festival.",
    "Gives up Herbalist The change before The Shrine needs 10 min, and would get 0.",
  ]
}

test "a choice centers the role that's given up, which can't be taken straight back" {
  tab = open_tab("/")
  tab.click("Choose Ibrahim")
  expect centered(tab) == "Aide" and tab.is_focused(css("#stage"))
  expect tab.is_visible("Ibrahim gave it up to play Governor.")
  expect tab.texts(css(".mark")).last() == "Tied up"
  expect tab.texts(css(".cost")).last() == "Already covers Governor Both are on in The Motorcade."
  expect not tab.is_visible("Choose Ibrahim")
}

test "empty roles can be covered in any order" {
  tab = open_tab("/")
  find(tab, "lorry")
  expect tab.texts(css(".offer .actor-name")).sorted() == ["Chidi", "Halima", "Ibrahim"]
  tab.click("Choose Chidi")
  expect centered(tab) == "Governor"
}

test "a role that nobody on the bus knows says so" {
  tab = open_tab("/")
  for name in ["Ibrahim", "Chidi", "Efosa"] { tab.click("{name} is on the bus") }
  expect centered(tab) == "Governor"
  expect tab.is_visible("Nobody on the bus knows this part.")
}

test "a line runs to the middle of each cover's row, and shows its prospect" {
  tab = open_tab("/")
  tab.click(css(".to-fill .role", text: "Lorry Driver"))
  expect tab.count(css(".right > svg path")) == 3 and tab.count(css(".right .bright")) == 1
  expect tab.attribute(css(".right > svg path:nth-child(2)"), "d") == "M0 50 C6 50 4 50 10 50"
  expect tab.attribute(css(".right > svg path:first-child"), "class")?.contains("bright") == true
}

// The Goat clashes with Chidi's Town Crier too, but he can't be chosen, so he gives up nothing.
test "someone who's tied up shows only the move that ties them" {
  tab = open_tab("/")
  tab.click("Choose Chidi")
  tab.click("Halima is on the bus")
  find(tab, "goat")
  card = ".right li:has([aria-label=Chidi])"
  expect tab.texts(css("{card} .mark")) == ["Tied up"]
  expect tab.texts(css("{card} .cost")) == ["Already covers Governor Both are on in The Festival."]
}

test "a role that's been covered isn't offered again" {
  tab = open_tab("/")
  tab.click("Choose Ibrahim")
  find(tab, "governor")
  expect tab.texts(css(".spotlight .actor-name")) == ["Ibrahim"] and tab.count(css(".offer")) == 0
  expect tab.texts(css(".right .actor-name")) == ["Chidi", "Efosa", "Tunde"]
}

test "a costume that's a minute too slow to take off empties the next role" {
  tab = open_play("/", play_with_costume(:risi, "white wrapper", 6, 14, ["The Shrine"]), [])
  expect tab.texts(css(".to-fill .role")) == ["Masquerade"]
  expect tab.is_visible("It can be finished in 4 moves.")
  expect tab.texts(css(".offer .actor-name")) == ["Tunde", "Adaeze", "Funke"]
  expect tab.texts(css(".mark")) == ["Then 3 more moves", "Then 6 more moves", "Then 6 more moves"]
  expect tab.texts(css("li:has([aria-label=Promising]) .actor-name")) == ["Tunde"]
}

test "a further costume's minutes decide what a cover gives up" {
  tab = open_play("/", play_with_costume(:governor, "agbada", 8, 3, ["The Festival"]), [
    Member.tunde.id(),
  ])
  ibrahim = "li:has([aria-label='Choose Ibrahim'])"
  expect tab.texts(css("{ibrahim} .mark")) == ["Dead end"]
  expect tab.texts(css("{ibrahim} .cost")).sorted() == [
    "Gives up Aide Both are on in The Motorcade.",
    "Gives up Teacher The change before The Festival needs 10 min, and would get 9.",
  ]
  expect tab.texts(css("li:has([aria-label=Promising]) :is(.actor-name, .mark)"))
    == ["Chidi", "Then 4 more moves"]
  expect tab.is_visible("It can be finished in 5 moves.")
}

test "a further costume that just has its time costs a cover nothing" {
  tab = open_play("/", play_with_costume(:governor, "agbada", 7, 3, ["The Festival"]), [
    Member.tunde.id(),
  ])
  expect tab.texts(css("li:has([aria-label=Promising]) :is(.actor-name, .mark)"))
    == ["Ibrahim", "Then 3 more moves"]
}
