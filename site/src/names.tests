// Every field where a name is typed, tried on names that are easy to mistake for each other.
import random
import test_tabs { BrowserTab, css, open_tab, role }
import ./helpers { centered, choose_date, find, open_play, pick, saved_tour }
import ./rules/edits
import ./rules/play { ActorId, Play, Role, RoleId }
import ./rules/production { Production }
import ./rules/sample { Member, Part, goat_tour }

const names: List<Text> = ["Ade", "Adé", "Ade Ola", "Baba Ade", "Sade"]

// It has an actor, a role and a scene of each name, in an order that the seed chooses.
fn play_of_namesakes(seed: u32) -> Play {
  var rng = random.new(seed), shuffled = copy names
  var tour = Production { ..goat_tour(), play: Play { title: "Namesakes" } }
  rng.shuffle(edit shuffled)
  for name in shuffled {
    role = Role {
      name,
      minutes_to_dress: 0,
      minutes_to_undress: 0,
      known_by: [],
      usual_actor: none,
    }

    edits.save_actor(edit tour.play, none, name, [])
    edits.save_role(edit tour.play, none, role, [])
    edits.save_scene(edit tour, none, name, 5, [])
  }

  tour.play
}

table Field | part: Str | button: Str    | label: Str {
  parts     | "company" | "Add an actor" | "Parts that they know"
  knowers   | "roles"   | "Add a role"   | "Also known by"
  scenes    | "roles"   | "Add a role"   | "On stage in"
  worn_in   | "roles"   | "Add a role"   | "Worn in"
  on_stage  | "scenes"  | "Add a scene"  | "Roles on stage"
}

// Opens a new item's form, and fills in all but this field.
fn open_form(tab: BrowserTab, field: Field) {
  tab.click(field.button)
  if field == :on_stage {
    tab.type("Title", "New")
    tab.type("Running time in minutes", "5")
  } else {
    tab.type("Name", "New")
  }

  if field == :worn_in {
    for name in names { pick(tab, "On stage in", name) }
    tab.click("Add a costume")
    tab.type("Costume’s name", "Cloak")
  }
}

// The names that the new item was saved with.
fn saved_names(tab: BrowserTab, field: Field) -> List<Text> {
  play = saved_tour(tab).play
  (actor, role) = (ActorId(names.size + 1), RoleId(names.size + 1))
  match field {
    :parts => play.roles.values().filter(it => it.known_by.has(actor)).map(it => it.name)
    :knowers => play.roles[role].known_by.map(id => play.actor_name(id))
    :scenes => play.scenes.filter(scene => scene.roles.has(role)).map(scene => scene.title)
    :worn_in => play.scenes
      .filter(scene => play.roles[role].costume_in(scene.id) == 0)
      .map(scene => scene.title)
    :on_stage => play.scenes[names.size].roles.map(id => play.role_name(id))
  }
}

// A phone's keyboard may change a name's case, or put a space after it.
fn as_typed(name: Str, seed: u32) -> Text {
  if seed % 2 == 0 { name } else { "{name.lower_ascii()} " }
}

test "a form is given the name that was typed in full, and no other" with test_tabs {
  set_time_limit(2m)
  (field, seed) = (each(Field.all), u32(each(0..2)))
  tab = open_play("/play?part={field.part}", play_of_namesakes(seed), [])
  for name in names {
    open_form(tab, field)
    pick(tab, field.label, as_typed(name, seed))
    tab.click("Save")
    expect saved_names(tab, field) == [name]
    tab.click("Undo")
  }
}

// The form is saved with anything that's left in the field cleared.
fn clear_and_save(tab: BrowserTab, label: Str) {
  tab.type(label, " ")
  tab.press("escape")
  tab.click("Save")
}

test "a name that's entered again leaves any list as it was" with test_tabs {
  set_time_limit(2m)
  (field, seed) = (each(Field.all), u32(each(0..2)))
  tab = open_play("/play?part={field.part}", play_of_namesakes(seed), [])

  // Each of these is in other names, or differs from one by an accent.
  for name in ["Ade", "Adé"] {
    open_form(tab, field)
    for _ in 0..2 { pick(tab, field.label, as_typed(name, seed)) }
    clear_and_save(tab, field.label)
    expect saved_names(tab, field) == [name]
    tab.click("Undo")
  }
}

test "a role's usual actor counts as chosen among those who know it" with test_tabs {
  tab = open_play("/play?part=roles", play_of_namesakes(0), [])
  open_form(tab, :knowers)
  tab.type("Usual actor", "Ade")
  pick(tab, Field.knowers.label, "Ade")
  clear_and_save(tab, Field.knowers.label)
  expect saved_names(tab, :knowers) == ["Ade"]
}

test "Enter on Risi doesn't give Funke Mama Risi, and Enter on Mama does" with test_tabs {
  set_time_limit(2m)
  (tab, label) = (open_tab("/play?part=company"), "Parts that they know")
  tab.click("Edit Funke")
  pick(tab, label, "Risi")
  clear_and_save(tab, label)
  expect saved_tour(tab) == goat_tour()
  tab.click("Recast")
  choose_date(tab, "Benin City")
  tab.click("Ngozi is on the bus")
  expect centered(tab) == "Mama Risi"
  expect tab.texts(css(".offer .actor-name")).sorted() == ["Adaeze", "Bisi"]

  tab.visit("/play?part=company")
  tab.click("Edit Funke")
  pick(tab, label, "Mama")
  tab.click("Save")
  expect saved_tour(tab).play.knows(Member.funke.id(), Part.mama.id())
}

test "Enter on Risi doesn't put Mama Risi in The Shrine, and Enter on Mama does" with test_tabs {
  set_time_limit(2m)
  (tab, label) = (open_tab("/play"), "Roles on stage")
  tab.click("Edit The Shrine")
  pick(tab, label, "Risi")
  clear_and_save(tab, label)
  expect saved_tour(tab) == goat_tour()
  tab.click("Edit The Shrine")
  pick(tab, label, "Mama")
  tab.click("Save")
  expect saved_tour(tab).play.scenes[8].roles == [Part.herbalist, :risi, :mama].map(it => it.id())
}

type Ending = save | tab_and_save | enter_twice

test "no form is saved without a name that was typed in it" with test_tabs {
  set_time_limit(2m)
  (field, ending) = (each(Field.all), each(Ending.all))
  tab = open_play("/play?part={field.part}", play_of_namesakes(0), [])
  for typed in ["Sade", "Baba", "Nobody"] {
    open_form(tab, field)
    tab.type(field.label, typed)
    if ending == :tab_and_save { tab.press("tab") }
    if ending == :enter_twice {
      tab.press("enter")
      if tab.is_visible("Save") { tab.press("enter") }
    } else {
      tab.click("Save")
    }

    if tab.is_visible("Save") {
      // What was typed is still there to put right, and the form saves once it's cleared.
      expect tab.value(field.label) == typed and tab.is_disabled("Undo")
      tab.type(field.label, " ")
      tab.press("escape")
      tab.click("Save")
      expect saved_names(tab, field).is_empty()
    } else {
      expect saved_names(tab, field).any(name => name.contains(typed))
    }

    tab.click("Undo")
  }
}

test "the stage centers the name that was typed in full" with test_tabs {
  seed = u32(each(0..2))
  tab = open_play("/", play_of_namesakes(seed), [])
  for name in names {
    find(tab, as_typed(name, seed))
    expect centered(tab) == name
  }
}

test "a name that's typed in full comes first, whatever their order" (seed: u32) {
  actors = play_of_namesakes(seed).actors.values()
  for name in names {
    expect matching(actors, as_typed(name, seed), actor => actor.name).first()?.name == name
  }
}

test "a name that's typed without its accents comes before those that only contain it" {
  listed: List<Text> = ["Bisi", "Fọlá", "Ọlá"]
  expect matching(listed, "ola", name => name) == ["Ọlá", "Fọlá"]
  expect matching(listed, "", name => name) == listed
}

test "a chosen name is repeated only if it's typed in full, and no other fits better" {
  expect already_chosen(" risi ", ["Goat", "Risi"], ["Mama Risi"]) == "Risi"
  expect already_chosen("ola", ["Ọlá"], ["Fọlá"]) == "Ọlá"
  expect already_chosen("Song", ["Song"], ["Song"]) == "Song"
  expect already_chosen("Ade", ["Adé"], ["Ade"]) is none
  expect already_chosen(each("", "Ris", "Mama Risi"), ["Risi"], ["Mama Risi"]) is none
}

test "a longer name can still be chosen while one that it contains is typed again" with test_tabs {
  (tab, label) = (open_tab("/play?part=company"), "Parts that they know")
  tab.click("Edit Funke")
  tab.type(label, "Risi")
  expect tab.texts(role(:option)) == ["Risi is already chosen", "Mama Risi"]
  if each(false, true) {
    tab.click(role(:option, "Mama Risi"))
  } else {
    for key in ["down", "enter"] { tab.press(key) }
  }

  tab.click("Save")
  expect saved_tour(tab).play.knows(Member.funke.id(), Part.mama.id())
}

test "a name can't be blank, or differ from another only in case" {
  expect name_problem("  ", []) == "Enter a name."
  expect name_problem(" ọlá ", ["Ọlá"]) == "There’s already one called Ọlá."
  expect name_problem("Ola", ["Ọlá"]) is none
}
