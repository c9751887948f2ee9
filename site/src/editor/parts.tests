import test_tabs { css, open_tab }

with test_tabs

test "a running time of 2.5 is refused with a reason" {
  tab = open_tab("/play")
  tab.click("Edit The Gong")
  tab.type("Running time in minutes", "2.5")
  tab.click("Save")
  expect tab.texts(css("form [role=alert]")) == ["Enter whole minutes, from 1 to 600."]
}
