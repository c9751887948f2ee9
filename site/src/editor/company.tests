import test_tabs { css, open_tab }
import ../helpers { pick, row_of }

with test_tabs

test "the company shows what each absence would cost" {
  tab = open_tab("/play?part=company")
  expect row_of(tab, "Efosa") == [
    "Efosa",
    "Chief, Pastor, and Herbalist",
    "Governor, Teacher, Goat, and Magistrate",
    "13 moves",
  ]
  expect row_of(tab, "Ibrahim").last() == "Can’t be covered"
  expect row_of(tab, "Tunde").last() == "4 moves"
}

test "an actor who learns a part saves a lost date" {
  tab = open_tab("/play?part=company")
  tab.click("Edit Chidi")
  pick(tab, "Parts that they know", "palm")
  tab.click("Save")
  expect row_of(tab, "Ibrahim").last() == "8 moves"
}

test "a new actor is offered for just the parts that they know" {
  tab = open_tab("/play?part=company")
  tab.click("Add an actor")
  tab.click("Save")
  expect tab.is_visible("Enter a name.")
  tab.type("Name", "Ime")
  pick(tab, "Parts that they know", "governor")
  tab.click("Save")
  tab.click("Recast")
  expect tab.texts(css(".offer .actor-name")) == ["Ime", "Ibrahim", "Chidi", "Efosa"]
  tab.click("Choose Ime")
  expect tab.texts(css(".offer .actor-name")).sorted() == ["Chidi", "Halima", "Ibrahim"]
}

test "an actor who leaves the company leaves their roles empty" {
  tab = open_tab("/play?part=company")
  tab.click("Remove Tunde")
  tab.click("Recast")
  expect tab.is_visible("Everyone is on the bus to Ile-Ife.")
  expect tab.texts(css(".to-fill .role")) == ["Governor", "Lorry Driver"]
}

test "an actor who learns Risi doesn't learn Mama Risi instead" {
  tab = open_tab("/play?part=company")
  tab.click("Edit Chidi")
  pick(tab, "Parts that they know", "Risi")
  tab.click("Save")
  expect row_of(tab, "Chidi")[2] == "Governor, Teacher, Risi, Goat, Lorry Driver, and Herbalist"
}
