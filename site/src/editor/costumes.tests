import test_tabs { BrowserTab, css, in_row, open_tab, role }
import ../helpers { choose_date, open_play, pick, reopen_download, saved_tour }
import ../rules/examples { play_with_costume }
import ../rules/play { SceneId }
import ../rules/sample { Part, goat_play }

with test_tabs

const wrapper = play_with_costume(:risi, "white wrapper", 6, 4, ["The Shrine"])

fn add_costume(tab: BrowserTab, heading: Str, name: Str, scenes: [Text]) {
  tab.click("Add a costume")
  expect tab.is_focused(in_row(heading, "Costume’s name"))
  tab.type(in_row(heading, "Costume’s name"), name)
  tab.type(in_row(heading, "Minutes to dress"), "6")
  tab.type(in_row(heading, "Minutes to undress"), "4")
  for scene in scenes { pick(tab, in_row(heading, "Worn in"), scene) }
}

fn open_risi() -> BrowserTab {
  tab = open_play("/play?part=roles", wrapper, [])
  tab.click("Edit Risi")
  tab
}

// Each of Risi's further costumes, with the ids of its scenes.
fn saved_costumes(tab: BrowserTab) -> List<Text> {
  saved_tour(tab).play.roles[Part.risi.id()].further_costumes
    .map(it => "{it.name}: {it.scenes.map(scene => "{Int(scene)}").join(" ")}")
}

test "a costume outlasts a reload, and a download and reopening" {
  tab = open_tab("/play?part=roles")
  tab.click("Edit Risi")
  add_costume(tab, "Costume 2", " white wrapper ", ["shrine"])
  tab.click("Save")
  expect saved_tour(tab).play == wrapper
  tab.reload()
  other = reopen_download(tab)
  other.click("Running sheets")
  choose_date(other, "Benin City")
  expect other.texts(css("[aria-label='Funke’s sheet'] li"))[3]
    == "19:46 Change to Risi (white wrapper) It takes 8 min, and you have 33."
}

test "a change that lacks time is saved, empties the role on every date, and can be undone" {
  tab = open_tab("/play?part=roles")
  tab.click("Edit Risi")
  add_costume(tab, "Costume 2", "white wrapper", ["motor park", "shrine"])
  tab.click("Save")
  tab.click("Recast")
  for (place, advice) in [
    ("Ile-Ife", "Hold 8 min after Market Day, and 4 moves would do it."),
    ("Nsukka", "Hold 8 min after Market Day, and 5 moves would do it."),
    ("Zaria", "Hold 1 min after The Gong and 8 min after Market Day, and 7 moves would do it."),
    ("Benin City", "Hold 8 min after Market Day, and the usual cast can go on."),
  ] {
    choose_date(tab, place)
    expect tab.texts(css(".to-fill .role")).has("Risi")
    expect tab.texts(css(".forecast p")) == [
      "No chain can cover this date.",
      "Risi’s change before The Motor Park needs 8 min, and would get 0.",
      advice,
    ]
  }

  tab.click("Undo")
  choose_date(tab, "Benin City")
  expect tab.is_visible("The usual cast goes on.")
}

test "a costume can be kept as it is, edited and removed" {
  tab = open_risi()
  tab.click("Save")
  expect not tab.is_visible("Save") and tab.is_disabled("Undo")

  tab.click("Edit Risi")
  tab.type("Costume’s name", "gele")
  tab.type(in_row("Costume 2", "Minutes to undress"), "13")
  tab.click("Save")
  expect saved_tour(tab).play == play_with_costume(:risi, "gele", 6, 13, ["The Shrine"])

  tab.click("Edit Risi")
  add_costume(tab, "Costume 3", "apron", ["market"])
  tab.click("Remove Costume 2")
  expect tab.value("Costume’s name") == "apron"
  tab.click("Save")
  expect saved_costumes(tab) == ["apron: 4"]

  tab.click("Edit Risi")
  tab.click("Remove Costume 2")
  tab.click("Save")
  expect saved_tour(tab).play == goat_play()
}

test "a costume needs both its times, and a name of its own in the role" {
  tab = open_risi()
  tab.click("Add a costume")
  tab.type(in_row("Costume 3", "Minutes to dress"), "")
  for (name, why) in [
    (" ", "Enter a name."),
    ("White Wrapper", "There’s already one called white wrapper."),
    ("gele", "Enter both costume times. Either can be 0."),
  ] {
    tab.type(in_row("Costume 3", "Costume’s name"), name)
    tab.click("Save")
    expect tab.texts(css("form [role=alert]")) == ["Costume 3: {why}"]
  }

  expect saved_tour(tab).play == wrapper
}

test "a costume is offered the role's scenes, and takes one from any other costume" {
  tab = open_risi()
  add_costume(tab, "Costume 3", "gele", [])
  tab.click(in_row("Costume 3", "Worn in"))
  expect tab.texts(css("[role=option]")) == ["Market Day", "The Motor Park", "The Shrine"]
  tab.click(role(:option, "The Shrine"))
  tab.press("tab")
  tab.click("Save")
  expect saved_costumes(tab) == ["white wrapper: ", "gele: 9"]
}

test "a scene that's taken off the form and put back has forgotten its costume" {
  tab = open_risi()
  tab.press_in("On stage in", "backspace")
  pick(tab, "On stage in", "shrine")
  tab.click("Save")
  expect saved_costumes(tab) == ["white wrapper: "]
  expect saved_tour(tab).play.scenes == goat_play().scenes
}

test "a new scene doesn't inherit the costume of one that was removed" {
  tab = open_play("/play", wrapper, [])
  tab.click("Remove The Shrine")
  tab.click("Add a scene")
  tab.type("Title", "Bows")
  tab.type("Running time in minutes", "3")
  pick(tab, "Roles on stage", "risi")
  tab.click("Save")
  expect saved_tour(tab).play.scenes.last()?.id == SceneId(9)
  expect saved_costumes(tab) == ["white wrapper: "]
}
