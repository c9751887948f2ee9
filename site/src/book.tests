import test_tabs { css, open_blank_tab, open_tab }
import ./helpers { cover_for_tunde, saved_tour }
import ./rules/examples { tortoise_file }

with test_tabs

// A test can't kill the browser, so this checks that the play is in the one area that outlasts
// that.
test "a chain is saved where a killed browser can't lose it" {
  tab = open_tab("/")
  cover_for_tunde(tab)
  saved = saving.parse(tab.stored(:unsent, "production") else "")
  expect saved.map(tour => tour.dates[DateId(1)].choices.size) == 4
}

test "a play that an earlier build saved is opened, and the next change keeps it" {
  tab = open_blank_tab()
  tab.store(:local, "production", tortoise_file)
  tab.visit("/")
  expect tab.texts(css("h1")) == ["Ada missed the bus to Jos."]
  tab.click("Choose Obi")
  tab.reload()
  expect tab.is_visible("The show goes on.") and saved_tour(tab).play.title == "Tortoise"

  tab.store(:unsent, "production", "oops")
  expect tab.texts(css(".alert"))
    == ["The play that was saved here couldn’t be read, so this is an older copy."]
}

test "an earlier build's damaged save is reported only until there's a good one" {
  tab = open_tab("/")
  tab.store(:local, "production", "oops")
  expect tab.count(css(".alert")) == 1
  tab.click("Choose Ibrahim")
  expect tab.count(css(".alert")) == 0 and tab.stored(:local, "production") == "oops"
}

test "a chain goes on while the storage is full, and is saved once there's room" {
  tab = open_tab("/")
  tab.click("Choose Ibrahim")
  tab.set_storage_full(true)
  for name in ["Ngozi", "Bisi"] { tab.click("Choose {name}") }
  tab.set_storage_full(false)
  tab.click("Choose Chidi")
  tab.reload()
  expect tab.is_visible("The show goes on.")
}
