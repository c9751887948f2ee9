import test_tabs { css, open_tab }
import ../helpers { centered, choose_date, pick, row_of }

with test_tabs

test "a role's row has its people, its costume and its scenes" {
  tab = open_tab("/play?part=roles")
  expect row_of(tab, "Risi") == ["Risi", "Funke", "Bisi and Ngozi", "3", "2", "3"]
}

test "a new role needs its own name, and is empty until someone plays it" {
  tab = open_tab("/play?part=roles")
  tab.click("Add a role")
  tab.type("Name", "goat ")
  tab.click("Save")
  expect tab.is_visible("There’s already one called Goat.")
  tab.type("Name", "Drummer")
  tab.type("Minutes to dress", "")
  tab.click("Save")
  expect tab.is_visible("Enter both costume times. Either can be 0.")
  tab.type("Minutes to dress", "0")
  pick(tab, "Also known by", "tunde")
  pick(tab, "On stage in", "prologue")
  tab.click("Save")

  tab.click("Recast")
  choose_date(tab, "Benin City")
  expect centered(tab) == "Drummer" and tab.is_visible("It has no usual actor.")
  expect tab.texts(css(".mark")) == ["Finishes the chain"]
  expect tab.texts(css(".cost")) == ["No clash, and time for every change."]
}

test "a new usual actor knows the part, and the old one still does" {
  tab = open_tab("/play?part=roles")
  tab.click("Edit Risi")
  pick(tab, "Also known by", "adaeze")
  tab.type("Usual actor", "Halima")
  tab.type("Minutes to undress", "9")
  tab.click("Save")
  expect row_of(tab, "Risi") == ["Risi", "Halima", "Bisi, Ngozi, Adaeze, and Funke", "3", "9", "3"]
}

test "a role that's removed needs no cover" {
  tab = open_tab("/play?part=roles")
  tab.click("Remove Governor")
  tab.click("Recast")
  expect tab.texts(css(".to-fill .role")) == ["Lorry Driver"]
}
