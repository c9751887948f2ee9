import test_tabs { BrowserTab, css, open_tab }
import ../helpers { centered, hold, holds_listed, pick, reopen_download }

with test_tabs

fn start_new_play(tab: BrowserTab) {
  tab.click("More")
  tab.click("Start a new play")
  tab.click("Replace")
}

test "a play can be entered from nothing, and recast" {
  tab = open_tab("/play")
  start_new_play(tab)
  tab.click("Running sheets")
  tab.click("Start with the company")
  for name in ["Ada", "Obi"] {
    tab.click("Add an actor")
    tab.type("Name", name)
    tab.click("Save")
  }

  tab.click("Roles")
  tab.click("Add a role")
  tab.type("Name", "Tortoise")
  tab.type("Usual actor", "Ada")
  pick(tab, "Also known by", "obi")
  tab.click("Save")
  tab.click("Recast")
  tab.click("Ada is on the bus")
  expect centered(tab) == "Tortoise" and tab.is_visible("No scenes yet.")
  tab.click("Choose Obi")
  tab.click("See the running sheets")
  expect tab.texts(css(".paper h2")) == ["Obi"] and tab.is_visible("You aren’t on stage tonight.")
}

test "nothing is replaced without a yes" {
  tab = open_tab("/play")
  tab.click("More")
  tab.click("Start a new play")
  tab.click("Cancel")
  expect tab.texts(css("h1")) == ["A Goat for the Governor"]
}

test "a download can be opened again, with its chains and holds" {
  tab = open_tab("/")
  hold(tab, "The Trial", 2)
  tab.click("Finish it for me")
  tab.click("The play")
  tab.click("More")
  tab.click("Rename the play")
  tab.type("Title", "Ewúrẹ́")
  tab.click("Save")
  other = reopen_download(tab)
  expect tab.downloads()[0].name == "Ewúrẹ́.json"
  expect other.is_visible("Ewúrẹ́") and other.is_visible("The show goes on.")
  expect holds_listed(other)[0] == "2 min after The Trial 20:42–20:44"
}

test "a file that isn't a play changes nothing" {
  tab = open_tab("/play")
  tab.add_file("notes.json", "application/json", "[1, 2]".bytes)
  tab.type("Open a file", "notes.json")
  expect tab.is_visible("That isn’t a file that this page saved.") and tab.is_disabled("Undo")
}

test "damaged storage is reported" {
  tab = open_tab("/")
  tab.store(each(:local, :unsent), "production", "oops")
  tab.reload()
  expect tab.is_visible("The play that was saved here couldn’t be read, so this is the sample.")
}
