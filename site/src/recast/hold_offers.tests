import test_tabs { BrowserTab, css, open_tab }
import ../helpers {
  centered, choose_date, find, hold, holds_listed, open_date, save_elsewhere, saved_tour,
}
import ../rules/examples { play_with_costume }
import ../rules/play { ChangeMinutes }
import ../rules/production { Production }
import ../rules/sample { goat_tour }

with test_tabs

fn forecast(tab: BrowserTab) -> List<Text> { tab.texts(css(".forecast p")) }

fn benin_without(names: [Text]) -> BrowserTab {
  tab = open_date("Benin City")
  for name in names { tab.click("{name} is on the bus") }
  tab
}

test "holding the show saves Zaria, and starts its chain over, in one step of Undo" {
  tab = open_date("Zaria")
  tab.click("Choose Chidi")
  before = saved_tour(tab)
  expect forecast(tab)[1] == "Hold 1 min after The Gong, and 7 moves would do it."
  tab.click("Hold the show")
  expect forecast(tab) == ["It can be finished in 7 moves."] and not tab.is_visible("Start over")
  expect holds_listed(tab)
    == ["1 min after The Gong 16:23–16:24", "1 min in all. The show ends at 18:05."]
  expect tab.texts(css(".heading"))[3] == "16:24 Market Day"

  tab.click("Undo")
  expect saved_tour(tab) == before and forecast(tab)[0] == "No chain can cover this date."
  tab.click("Redo")
  tab.click("Finish it for me")
  expect tab.count(css(".takes")) == 7 and tab.is_visible("The show goes on.")
}

test "the advice has as many holds as it takes, or says that none would do" {
  tab = benin_without(["Bisi", "Chidi"])
  expect forecast(tab)[1]
    == "Hold 1 min after The Gong and 1 min after The Shrine, and 9 moves would do it."
  for name in ["Bisi", "Chidi", "Funke", "Tunde"] { tab.click("{name} is on the bus") }
  expect forecast(tab)[1]
    == "Hold 9 min after The Gong, 4 min after Market Day and 1 min after The Shrine, and 12 moves would do it."
  for name in ["Funke", "Tunde", "Adaeze", "Bisi"] { tab.click("{name} is on the bus") }
  expect forecast(tab)[1] == "No holds would save it." and not tab.is_visible("Hold the show")
}

test "the advice adds to a hold that's there" {
  tab = benin_without(["Chidi", "Tunde"])
  hold(tab, "The Gong", 1)
  expect forecast(tab)[1]
    == "Hold 3 more min after The Gong and 1 min after The Shrine, and 9 moves would do it."
  tab.click("Hold the show")
  expect holds_listed(tab) == [
    "4 min after The Gong 19:23–19:27",
    "1 min after The Shrine 20:30–20:31",
    "5 min in all. The show ends at 21:09.",
  ]
  expect centered(tab) == "Governor"
}

test "a hold is offered where it would shorten a chain that hasn't begun" {
  tab = open_tab("/")
  expect forecast(tab) == ["It can be finished in 4 moves."]
  choose_date(tab, "Nsukka")
  expect forecast(tab)
    == ["It can be finished in 5 moves.", "Hold 2 min after The Drums, and 3 moves would do it."]
  tab.click("Choose Chidi")
  expect forecast(tab).size == 1
  tab.click("Start over")
  tab.click("Hold the show")
  expect forecast(tab) == ["It can be finished in 3 moves."]
  expect forecast(benin_without(["Efosa"]))
    == ["It can be finished in 13 moves.", "Hold 5 min after Market Day, and 6 moves would do it."]
}

test "a double click takes one piece of advice, though another follows in its place" {
  tab = benin_without(["Chidi"])
  tab.double_click("Hold the show")
  expect holds_listed(tab).last() == "2 min in all. The show ends at 21:06."
  expect tab.is_visible("Hold the show")
}

fn benin_with_wrapper(dress: ChangeMinutes) -> BrowserTab {
  play = play_with_costume(:risi, "white wrapper", dress, 4, ["The Motor Park", "The Shrine"])
  tab = open_date("Benin City")
  save_elsewhere(tab, Production { ..goat_tour(), play })
  tab
}

test "a hold gives a role's own change its time, on that date alone" {
  tab = benin_with_wrapper(6)
  expect forecast(tab) == [
    "No chain can cover this date.",
    "Risi’s change before The Motor Park needs 8 min, and would get 0.",
    "Hold 8 min after Market Day, and the usual cast can go on.",
  ]
  hold(tab, "Market Day", 3)
  expect forecast(tab)[1] == "Risi’s change before The Motor Park needs 8 min, and would get 3."
  tab.click("Hold the show")
  expect tab.texts(css(".ticket .status"))
    == ["3 roles empty", "Usual cast", "3 roles empty", "4 roles empty"]
  find(tab, "Risi")
  expect not tab.has_text(css("#stage"), "lacks time")
  tab.click("Running sheets")
  expect tab.texts(css("[aria-label='Funke’s sheet'] li"))
    .has("19:37 Quick change to Risi (white wrapper) It takes 8 min, and you have 8.")

  // The play itself still has the fault.
  tab.click("The play")
  expect tab.has_text(css(".alert"), "needs 8 min, and would get 0.")
}

test "no hold is advised past 15 minutes" {
  expect forecast(benin_with_wrapper(13)).last()
    == "Hold 15 min after Market Day, and the usual cast can go on."
  expect forecast(benin_with_wrapper(14)).last() == "No holds would save it."
}
