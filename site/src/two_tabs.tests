// Nothing that's done in one tab may erase what was saved in another, unseen.
import test_tabs { BrowserTab, css, open_tab, role }
import ./helpers { pick, row_of, save_elsewhere, saved_tour }
import ./rules/chain { Choice }
import ./rules/edits
import ./rules/examples { play_with_costume }
import ./rules/play { Play, SceneId }
import ./rules/production { DateId, Production }
import ./rules/sample { Member, Part, goat_tour }
import ./rules/tidying { tidy }

with test_tabs

test "a form that was left open doesn't make an actor forget a part" {
  (first, second) = (open_tab("/play?part=roles"), open_tab("/play?part=company"))
  first.click("Edit Palm-wine Tapper")
  second.click("Edit Chidi")
  pick(second, "Parts that they know", "palm")
  second.click("Save")
  first.type("Minutes to dress", "2")
  first.press("enter")
  expect row_of(second, "Chidi")[2].contains("Palm-wine Tapper")
}

test "a form for an actor who has left doesn't replace their successor" {
  (first, second) = (open_tab("/play?part=company"), open_tab("/play?part=company"))
  first.click("Edit Tunde")
  second.click("Remove Tunde")
  second.click("Add an actor")
  second.type("Name", "Ime")
  second.click("Save")
  first.press_in("Name", "enter")
  expect row_of(second, "Ime") == ["Ime", "Nothing", "Nothing", "4 moves"]
}

const chidi = Member.chidi.id()
const crier = Part.crier.id()
const gong = 2
const zaria = DateId(4)

table Form | part: Str | opener: Str       | field: Str {
  scene    | "scenes"  | "Edit The Gong"   | "Title"
  role     | "roles"   | "Edit Town Crier" | "Name"
  actor    | "company" | "Edit Chidi"      | "Name"
  date     | "tour"    | "Edit Zaria"      | "Place"
  title    | "tour"    | "Rename the play" | "Title"
}

fn open_form(tab: BrowserTab, form: Form) {
  if form == :title { tab.click("More") }
  tab.click(form.opener)
  tab.type(form.field, "Renamed")
}

fn renamed(take tour: Production, form: Form) -> Production {
  match form {
    :scene => tour.play.scenes[gong].title = "Renamed"
    :role => tour.play.roles[crier].name = "Renamed"
    :actor => tour.play.actors[chidi].name = "Renamed"
    :date => tour.dates[zaria].place = "Renamed"
    :title => tour.play.title = "Renamed"
  }

  tour
}

// What another tab may do, and which of those forms would then be out of date.
table Edit       | outdates: List<Form> {
  lengthen_scene | [:scene]
  empty_scene    | [:scene, :role]
  remove_scene   | [:scene, :role]
  slow_costume   | [:role]
  add_costume    | [:role]
  remove_role    | [:scene, :role, :actor]
  teach_role     | [:role]
  teach_actor    | [:actor]
  rename_actor   | [:actor]
  replace_actor  | [:role, :actor]
  delay_curtain  | [:date]
  remove_date    | [:date]
  recast_date    | []
  rename_play    | [:title]
}

fn edited(change: Edit) -> Production {
  var tour = goat_tour()
  match change {
    :lengthen_scene => tour.play.scenes[gong].minutes = 8
    :empty_scene => tour.play.scenes[gong].roles = []
    :remove_scene => _ = tour.play.scenes.remove(gong)
    :slow_costume => tour.play.roles[crier].minutes_to_undress = 9
    :add_costume => tour.play = play_with_costume(:crier, "cloak", 0, 0, ["The Gong"])
    :remove_role => _ = tour.play.roles.swap_remove(crier)
    :teach_role => tour.play.roles[crier].known_by.push(Member.bisi.id())
    :teach_actor => tour.play.roles[Part.tapper.id()].known_by.push(chidi)
    :rename_actor => tour.play.actors[chidi].name = "Chidiebere"
    :replace_actor => edits.save_actor(edit tour.play, chidi, "Ime", [])
    :delay_curtain => tour.dates[zaria].curtain.hour = 20
    :remove_date => edits.remove_date(edit tour, zaria)
    :recast_date => {
      tour.dates[zaria].absent = [Member.tunde.id()]
      tour.dates[zaria].choices = [Choice { role: Part.driver.id(), actor: chidi }]
    }
    :rename_play => tour.play.title = "The Goat"
  }

  tidy(edit tour)
  tour
}

test "a form adds its change to another tab's, or else says that it's out of date" {
  set_time_limit(3m)
  form = each(Form.all)
  tab = open_tab("/play?part={form.part}")
  for change in Edit.all {
    save_elsewhere(tab, goat_tour())
    open_form(tab, form)
    save_elsewhere(tab, edited(change))
    tab.press_in(form.field, "enter")
    if change.outdates.has(form) {
      expect saved_tour(tab) == edited(change)
      expect tab.has_text(role(:alert), "another tab") and tab.value(form.field) == "Renamed"
      tab.click("Cancel")
    } else {
      expect saved_tour(tab) == renamed(edited(change), form)
    }
  }
}

test "Undo in a tab that was frozen doesn't erase a scene that was entered meanwhile" {
  tab = open_tab("/")
  tab.click("Choose Ibrahim")
  var theirs = saved_tour(tab)
  edits.save_scene(edit theirs, none, "Bows", 3, [])
  save_elsewhere(tab, theirs, is_heard: false)
  tab.click("Undo")
  expect saved_tour(tab).play.scenes.last()?.title == "Bows"
}

test "a move in a tab that was frozen doesn't erase one that was made meanwhile" {
  tab = open_tab("/")
  var theirs = goat_tour()
  move = Choice { role: Part.driver.id(), actor: chidi }
  theirs.dates[DateId(1)].choices = [move]
  save_elsewhere(tab, theirs, is_heard: false)
  tab.click("Choose Ibrahim")
  expect saved_tour(tab).dates[DateId(1)].choices.has(move)
}

// Every way to change what's saved.
table Press    | address: Str         | before: List<Text>                      | button: Str {
  choose       | "/"                  | []                                      | "Choose Ngozi"
  take_back    | "/"                  | []                                      | "Take back move 1"
  start_over   | "/"                  | []                                      | "Start over"
  finish       | "/"                  | []                                      | "Finish it for me"
  miss_bus     | "/"                  | []                                      | "Bisi is on the bus"
  hold         | "/"                  | ["Bisi is on the bus"]                  | "Hold the show"
  remove_hold  | "/"                  | ["Bisi is on the bus", "Hold the show"] | "Remove the hold after The Gong"
  undo         | "/"                  | ["Bisi is on the bus"]                  | "Undo"
  redo         | "/"                  | ["Bisi is on the bus", "Undo"]          | "Redo"
  remove_scene | "/play"              | []                                      | "Remove The Gong"
  remove_role  | "/play?part=roles"   | []                                      | "Remove Town Crier"
  remove_actor | "/play?part=company" | []                                      | "Remove Chidi"
  remove_date  | "/play?part=tour"    | []                                      | "Remove Zaria"
  save_scene   | "/play"              | ["Edit The Gong"]                       | "Save"
  save_role    | "/play?part=roles"   | ["Edit Town Crier"]                     | "Save"
  save_actor   | "/play?part=company" | ["Edit Chidi"]                          | "Save"
  save_date    | "/play?part=tour"    | ["Edit Zaria"]                          | "Save"
  save_title   | "/play"              | ["More", "Rename the play"]             | "Save"
  replace_play | "/play"              | ["More", "Load the sample"]             | "Replace"
}

// It has the sample's ids, but each names something else, so any change to it would be a blind one.
fn another_tour() -> Production {
  var tour = goat_tour()
  tour.play.title = "Another Play"
  for edit scene in tour.play.scenes { scene.title = "Scene {Int(scene.id)}" }
  for id, edit part in tour.play.roles { part.name = "Role {Int(id)}" }
  for id, edit actor in tour.play.actors { actor.name = "Actor {Int(id)}" }
  for id, edit date in tour.dates {
    date.place = "Place {Int(id)}"
    date.choices = [Choice { role: Part.driver.id(), actor: chidi }]
  }

  tour
}

test "no press changes a production that its tab hasn't shown" {
  press = each(Press.all)
  tab = open_tab("/")
  tab.click("Choose Ibrahim")
  tab.visit(press.address)
  for button in press.before { tab.click(button) }
  save_elsewhere(tab, another_tour(), is_heard: false)
  tab.click(press.button)
  expect saved_tour(tab) == another_tour()

  // The tab catches up and says why nothing was done. A form keeps what's in it.
  expect tab.has_text(css("main"), "Another Play") and tab.is_disabled("Undo")
  expect tab.has_text(css("body"), "Another tab has changed the play")
  expect not tab.has_text(css("body"), "Undo brings it back")
  expect tab.is_visible("Save") == (press.button == "Save")
}
