import test_tabs { css, open_tab }
import ../helpers { centered, choose_date, find, hold, make_moves, open_date, run_in }

with test_tabs

test "the first visit shows who's missing, and how each date stands" {
  tab = open_tab("/")
  expect tab.texts(css("h1")) == ["Tunde missed the bus to Ile-Ife."]
  expect tab.is_visible("Curtain is at 19:00, and nobody is playing Governor and Lorry Driver.")
  expect tab.texts(css(".ticket")) == [
    "Ile-Ife Feb 12 2 roles empty",
    "Benin City Feb 15 Usual cast",
    "Nsukka Feb 18 2 roles empty",
    "Zaria Feb 23 3 roles empty",
  ]
}

test "each date has its own absences, which outlast a reload" {
  tab = open_tab("/")
  choose_date(tab, "Benin City")
  expect tab.texts(css("h1")) == ["Everyone is on the bus to Benin City."]
  tab.click("Efosa is on the bus")
  tab.click("Bisi is on the bus")
  tab.reload()
  expect tab.texts(css("h1")) == ["Efosa and Bisi missed the bus to Benin City."]
  expect tab.is_visible("Curtain is at 19:00, and 5 roles have no actor.")
  expect tab.texts(css(".seat[aria-pressed=false] .name")) == ["Bisi", "Efosa"]

  choose_date(tab, "Ile-Ife")
  tab.click("Tunde is on the bus")
  expect tab.is_visible("Curtain is at 19:00, and every role has an actor.")
}

test "the stage returns to the chain when Undo changes a move or an absence, but not a hold" {
  set_time_limit(2m)
  tab = open_tab("/")
  for button in ["Choose Ibrahim", "Adaeze is on the bus"] { tab.click(button) }
  hold(tab, "The Trial", 2)
  for subject in ["The Trial", "Aide", "Governor"] {
    find(tab, "The Trial")
    tab.click("Undo")
    expect centered(tab) == subject
  }
}

test "a shorter time leaves its scene centered, unless it adds a move" {
  set_time_limit(2m)
  tab = open_date("Benin City")
  tab.click("Halima is on the bus")
  make_moves(tab, [("Tunde", "Reporter")])
  run_in(tab, "Interval", 12)
  expect centered(tab) == "Interval" and tab.count(css(".takes")) == 1
  run_in(tab, "Interval", 7)
  expect centered(tab) == "Governor" and tab.count(css(".takes")) == 2
}

test "starting over returns to the chain, even if it only forgets what a tap set aside" {
  set_time_limit(2m)
  tab = open_tab("/")
  for button in ["Choose Ibrahim", "Tunde is on the bus"] { tab.click(button) }
  find(tab, "The Trial")
  tab.click("Start over")
  expect tab.is_visible("The usual cast goes on.")
}
