// Nothing that's done in one tab may erase what was saved in another, unseen.
import test_tabs { open_tab }
import ./helpers { pick, row_of }

with test_tabs

test "a form that was left open doesn't make an actor forget a part" {
  (first, second) = (open_tab("/play?part=roles"), open_tab("/play?part=company"))
  first.click("Edit Palm-wine Tapper")
  second.click("Edit Chidi")
  pick(second, "Parts that they know", "palm")
  second.click("Save")
  first.type("Minutes to dress", "2")
  first.press("enter")
  expect row_of(second, "Chidi")[2].contains("Palm-wine Tapper")
}

test "a form for an actor who has left doesn't replace their successor" {
  (first, second) = (open_tab("/play?part=company"), open_tab("/play?part=company"))
  first.click("Edit Tunde")
  second.click("Remove Tunde")
  second.click("Add an actor")
  second.type("Name", "Ime")
  second.click("Save")
  first.press_in("Name", "enter")
  expect row_of(second, "Ime") == ["Ime", "Nothing", "Nothing", "4 moves"]
}
