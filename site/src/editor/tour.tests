import test_tabs { css, open_tab }
import ../helpers { choose_date, cover_for_tunde }

with test_tabs

test "a new date needs a place, and takes its turn in the tour" {
  tab = open_tab("/play?part=tour")
  tab.click("Add a date")
  expect tab.value("Day") == "2027-02-24"
  tab.click("Save")
  expect tab.is_visible("Enter a place.")
  tab.type("Place", "Jos")
  tab.type("Day", "2027-02-20")
  tab.click("Save")
  expect tab.texts(css(".list b")) == ["Ile-Ife", "Benin City", "Nsukka", "Jos", "Zaria"]
  expect tab.texts(css(".list small"))[3] == "Saturday, February 20, 2027, curtain 16:00"
}

test "a later curtain moves the sheets' times, and keeps the chain" {
  tab = open_tab("/")
  cover_for_tunde(tab)
  tab.visit("/play?part=tour")
  tab.click("Edit Ile-Ife")
  tab.type("Curtain", "23:15")
  tab.click("Save")
  tab.click("Running sheets")
  expect tab.texts(css("[aria-label='Ibrahim’s sheet'] li")).last()
    == "01:06 The Festival On as Governor until 01:19."
}

test "any date but the last can be removed, even the one that's open" {
  tab = open_tab("/")
  choose_date(tab, "Zaria")
  tab.visit("/play?part=tour")
  for place in ["Zaria", "Ile-Ife", "Benin City"] { tab.click("Remove {place}") }
  expect tab.is_disabled("Remove Nsukka")
  tab.click("Recast")
  expect tab.is_visible("Halima missed the bus to Nsukka.")
}
