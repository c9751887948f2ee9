import test_tabs { BrowserTab, css, open_tab, role }
import ../helpers {
  centered, choose_date, cover_for_tunde, find, hold, holds_listed, make_moves, move_scene,
  open_date, reopen_download, row_of, run_in, save_elsewhere, saved_tour, set_minutes_to_dress,
  set_scene_minutes, sheet_of, shortened,
}
import ../rules/production { DateId }
import ../rules/sample { goat_tour }

with test_tabs

const field = "Run this scene in"
const short_interval: List<Text> = ["Interval: 11 min, usually 15", "The show ends at 21:00."]

fn benin_with_short_interval() -> BrowserTab {
  tab = open_date("Benin City")
  run_in(tab, "Interval", 11)
  tab
}

fn headings(tab: BrowserTab) -> List<Text> { tab.texts(css(".heading")) }

test "a shorter interval ends the show sooner, on its own date alone" {
  tab = benin_with_short_interval()
  expect shortened(tab) == short_interval
  expect centered(tab) == "Interval" and tab.is_visible("19:54–20:05, 11 min")
  expect headings(tab)[7] == "20:05 The Motorcade"
  expect sheet_of(tab, "Tunde").last() == "20:47 The Festival On as Governor until 21:00."
  tab.reload()
  expect shortened(tab) == short_interval

  var others = saved_tour(tab)
  others.dates[DateId(2)].shorter_times.clear()
  expect others == goat_tour()
  choose_date(tab, "Nsukka")
  expect shortened(tab) == [] and headings(tab)[7] == "19:09 The Motorcade"
  choose_date(tab, "Benin City")
  tab.click("The play")
  expect tab.is_visible("12 scenes, 124 minutes in all. Drag one to move it.")
  expect tab.texts(css(".length"))[6] == "15 min"
}

test "the last scene can be shortened, and removing its time is a step of Undo" {
  set_time_limit(2m)
  tab = open_date("Benin City")
  usual = headings(tab)
  run_in(tab, "The Festival", 9)
  expect headings(tab) == usual
  expect sheet_of(tab, "Funke").last() == "20:51 The Festival On as Masquerade until 21:00."
  find(tab, "The Festival")
  tab.click(each("Remove the shorter time for The Festival", "Remove the time"))
  expect saved_tour(tab) == goat_tour() and tab.value(field) == ""
  expect sheet_of(tab, "Funke").last() == "20:51 The Festival On as Masquerade until 21:04."
  tab.click("Undo")
  expect shortened(tab) == ["The Festival: 9 min, usually 13", "The show ends at 21:00."]
  find(tab, "Funke")
  expect tab.is_visible("On stage for 39 of 120 minutes.")
}

test "a hold follows its shortened scene, and the end of the show is said once" {
  tab = open_date("Benin City")
  hold(tab, "The Trial", 2)
  run_in(tab, "The Trial", 12)
  expect holds_listed(tab) == ["2 min after The Trial 20:38–20:40", "2 min in all."]
  expect shortened(tab) == ["The Trial: 12 min, usually 16", "The show ends at 21:02."]
  expect headings(tab)[10] == "20:40 The Drums"
  expect sheet_of(tab, "Adaeze")
    .join("|")
    .contains(
      "20:26 The Trial On as Constable until 20:38.|20:38 Hold The show waits 2 min after The Trial."
    )
}

test "the moves stay when a scene is shortened, and its time stays after starting over" {
  tab = open_date("Ile-Ife")
  cover_for_tunde(tab)
  moves = tab.texts(css(".ledger ol li"))
  run_in(tab, "Prologue", 3)
  expect moves.size == 4 and tab.texts(css(".ledger ol li")) == moves
  expect sheet_of(tab, "Adaeze")[..2]
    == ["18:57 Dress as Olori It takes 6 min.", "19:03 The Palace On as Olori until 19:15."]
  tab.click("Start over")
  expect shortened(tab) == ["Prologue: 3 min, usually 6", "The show ends at 21:01."]
  expect tab.is_visible("It can be finished in 4 moves.")
}

test "holding the show keeps a shorter time" {
  tab = open_date("Zaria")
  run_in(tab, "Prologue", 3)
  expect tab.is_visible("Hold 1 min after The Gong, and 7 moves would do it.")
  tab.click("Hold the show")
  expect holds_listed(tab)[0] == "1 min after The Gong 16:20–16:21"
  expect shortened(tab) == ["Prologue: 3 min, usually 6", "The show ends at 18:02."]
}

test "anything but whole minutes up to the play's is refused, and the play's removes it" {
  set_time_limit(2m)
  tab = benin_with_short_interval()
  for typed in ["0", "16", "12.5", "-1", "601", "two", ""] {
    tab.type(field, typed)
    expect tab.texts(role(:alert)) == []
    tab.click("Change the time")
    expect tab.texts(role(:alert)) == ["Enter whole minutes, from 1 to 15."]
    expect shortened(tab) == short_interval
  }

  run_in(tab, "Interval", 15)
  expect shortened(tab) == [] and saved_tour(tab) == goat_tour()
  find(tab, "The Festival")
  expect tab.is_visible("20:51–21:04, 13 min")
}

test "a time that would make someone late is refused, until a hold makes up for it" {
  tab = open_date("Benin City")
  run_in(tab, "The Drums", 7)
  expect tab.texts(role(:alert))
    == ["That’s too short. Adaeze’s change before The Festival needs 8 min, and would get 7."]
  expect saved_tour(tab) == goat_tour() and tab.is_disabled("Undo")
  hold(tab, "The Drums", 1)
  expect tab.texts(role(:alert)) == []
  tab.click("Set the time")
  expect sheet_of(tab, "Adaeze").has("20:42 Quick change to Olori It takes 8 min, and you have 8.")

  // Without the hold she can't play both, and nobody is sent on late.
  tab.click("Remove the hold after The Drums")
  expect tab.texts(css(".to-fill .role")) == ["Constable"] and sheet_of(tab, "Adaeze") == []
}

test "a time is refused if it would change which of their usual roles an actor starts with" {
  set_time_limit(2m)
  tab = open_date("Benin City")
  set_minutes_to_dress(tab, "Aide", 31)
  make_moves(tab, [("Halima", "Aide"), ("Ibrahim", "Goat")])
  run_in(tab, "The Gong", 4)
  expect tab.texts(role(:alert))
    == ["That’s too short. Two of an actor’s usual roles would clash, and change the cast."]
  expect tab.texts(css(".takes .role")) == ["Aide", "Goat"] and shortened(tab) == []
}

test "the offers and the costs of absences follow the open date's shorter times" {
  tab = open_date("Ile-Ife")
  run_in(tab, "The Drums", 8)
  find(tab, "Governor")
  expect tab.texts(css("li:has([aria-label='Choose Ibrahim']) .cost"))
    .has("Gives up Teacher The change before The Festival needs 9 min, and would get 8.")
  tab.visit("/play?part=company")
  expect row_of(tab, "Tunde").last() == "Can’t be covered"
  expect tab.is_visible("The cost of an absence counts the shorter times at Ile-Ife.")
  tab.click("Recast")
  hold(tab, "The Drums", 1)
  tab.visit("/play?part=company")
  expect tab.is_visible("The cost of an absence counts the holds and shorter times at Ile-Ife.")
  expect row_of(tab, "Tunde").last() == "4 moves"
}

test "a shorter time outlasts a longer one in the play, but not one that's as short" {
  tab = benin_with_short_interval()
  set_scene_minutes(tab, "Interval", 20)
  expect shortened(tab) == ["Interval: 11 min, usually 20", "The show ends at 21:00."]
  for minutes in [11, 15] { set_scene_minutes(tab, "Interval", minutes) }
  expect shortened(tab) == [] and saved_tour(tab) == goat_tour()
  expect sheet_of(tab, "Funke").last() == "20:51 The Festival On as Masquerade until 21:04."
}

test "a shorter time moves with its scene, even to the end, and goes when that's removed" {
  set_time_limit(2m)
  tab = benin_with_short_interval()
  move_scene(tab, 7, "down", 5)
  expect shortened(tab) == short_interval and headings(tab)[11] == "20:49 Interval"
  tab.click("The play")
  tab.click("Remove Interval")
  expect saved_tour(tab).dates[DateId(2)].shorter_times.is_empty()
  tab.click("Undo")
  tab.click("Recast")
  expect shortened(tab) == short_interval
}

test "a download that has a shorter interval ends at the same time when it's opened again" {
  tab = benin_with_short_interval()
  other = reopen_download(tab)
  choose_date(other, "Benin City")
  expect shortened(other) == short_interval
}

test "two tabs keep each other's shorter times, and a field follows the other's change" {
  (first, second) = (benin_with_short_interval(), open_date("Benin City"))
  run_in(second, "Prologue", 3)
  run_in(second, "Interval", 12)
  expect first.value(field) == "12" and shortened(first) == shortened(second)
  expect shortened(first)
    == ["Prologue: 3 min, usually 6", "Interval: 12 min, usually 15", "The show ends at 20:58."]
}

test "a tab that has missed a save catches up, in place of changing a time" {
  tab = benin_with_short_interval()
  tab.type(field, "12")
  var other = saved_tour(tab)
  other.play.scenes.retain(scene => scene.title != "Prologue")
  save_elsewhere(tab, other, is_heard: false)
  tab.click(each("Change the time", "Remove the time", "Remove the shorter time for Interval"))
  expect saved_tour(tab) == other and tab.has_text(css("body"), "Another tab has changed the play")
}
