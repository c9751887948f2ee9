import test_tabs { css, open_tab, role }
import ../helpers { cover_for_tunde, pick }

with test_tabs

test "a scene needs a title and a length, and is added last" {
  tab = open_tab("/play")
  expect tab.is_visible("12 scenes, 124 minutes in all. Drag one to move it.")
  tab.click("Add a scene")
  tab.click("Save")
  expect tab.is_visible("Enter a title.")
  tab.type("Title", " Bows ")
  tab.click("Save")
  expect tab.is_visible("Enter how long it runs.")
  tab.type("Running time in minutes", "0")
  tab.click("Save")
  expect tab.count(css(".scene-row")) == 12

  tab.type("Running time in minutes", "3")
  pick(tab, "Roles on stage", "goat")
  pick(tab, "Roles on stage", "chief")
  tab.click("Save")
  expect tab.texts(css(".about b")).last() == "Bows"
  expect tab.texts(css(".about small")).last() == "Goat and Chief"
  expect tab.is_visible("13 scenes, 127 minutes in all. Drag one to move it.")
}

test "a canceled edit changes nothing, and isn't there the next time" {
  tab = open_tab("/play")
  tab.click("Edit The Gong")
  tab.type("Title", "The Bell")
  tab.click("Cancel")
  tab.click("Edit The Gong")
  expect tab.value("Title") == "The Gong" and tab.value("Running time in minutes") == "5"
  expect tab.is_disabled("Undo")
}

// Ibrahim's change from Teacher to Governor had exactly the 9 minutes that it needs.
test "a scene that's cut by a minute reopens a finished chain" {
  tab = open_tab("/")
  cover_for_tunde(tab)
  tab.click("The play")
  tab.click("Edit The Drums")
  tab.type("Running time in minutes", "8")
  tab.click("Save")
  tab.click("Running sheets")
  expect tab.is_visible("Nobody is playing Teacher in Ile-Ife.")
}

test "an edit that spoils the usual cast gets a warning, until it's undone" {
  tab = open_tab("/play")
  tab.click("Remove The Gong")
  expect tab.texts(css(".alert"))
    == ["Ibrahim can’t play Palm-wine Tapper as well as Teacher, so it’s left empty."]
  tab.click("Undo")
  expect tab.count(css(".alert")) == 0 and tab.count(css(".scene-row")) == 12
}

test "a scene can be moved" {
  tab = open_tab("/play")
  tab.focus(css("li:first-child > button"))
  for key in ["space", "down", "space"] { tab.press(key) }
  tab.reload()
  expect tab.texts(css(".about b"))[..3] == ["The Palace", "Prologue", "The Gong"]
}

test "a role that's typed but not chosen isn't left out of the scene unasked" {
  tab = open_tab("/play")
  tab.click("Add a scene")
  tab.type("Title", "Bows")
  tab.type("Running time in minutes", "3")
  tab.type("Roles on stage", "Goat")
  tab.click("Save")
  expect tab.count(css(".scene-row")) == 12 and tab.value("Roles on stage") == "Goat"

  tab.click("Roles on stage")
  tab.click(role(:option, "Goat"))
  tab.click("Save")
  expect tab.texts(css(".about small")).last() == "Goat"
}
