import test_tabs { css, open_tab }
import ../helpers { choose_date }

with test_tabs

test "the first visit shows who's missing, and how each date stands" {
  tab = open_tab("/")
  expect tab.texts(css("h1")) == ["Tunde missed the bus to Ile-Ife."]
  expect tab.is_visible("Curtain is at 19:00, and nobody is playing Governor and Lorry Driver.")
  expect tab.texts(css(".ticket")) == [
    "Ile-Ife Feb 12 2 roles empty",
    "Benin City Feb 15 Usual cast",
    "Nsukka Feb 18 2 roles empty",
    "Zaria Feb 23 3 roles empty",
  ]
}

test "each date has its own absences, which outlast a reload" {
  tab = open_tab("/")
  choose_date(tab, "Benin City")
  expect tab.texts(css("h1")) == ["Everyone is on the bus to Benin City."]
  tab.click("Efosa is on the bus")
  tab.click("Bisi is on the bus")
  tab.reload()
  expect tab.texts(css("h1")) == ["Efosa and Bisi missed the bus to Benin City."]
  expect tab.is_visible("Curtain is at 19:00, and 5 roles have no actor.")
  expect tab.texts(css(".seat[aria-pressed=false] .name")) == ["Bisi", "Efosa"]

  choose_date(tab, "Ile-Ife")
  tab.click("Tunde is on the bus")
  expect tab.is_visible("Curtain is at 19:00, and every role has an actor.")
}
