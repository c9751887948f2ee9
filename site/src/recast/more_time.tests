// A covered date that's given more time keeps its cast.
import test_tabs { BrowserTab, css, open_tab }
import ../helpers {
  centered, chain_lines, choose_date, covered_nsukka, find, hold, make_moves, open_date,
  reopen_download, run_in, set_scene_minutes, sheet_of, status,
}

with test_tabs

// Each actor, and then their roles, as the sheets give them.
fn cast_of(tab: BrowserTab) -> List<Text> {
  tab.click("Running sheets")
  cast = tab.texts(css(".paper :is(h2, .roles)"))
  tab.click("Recast")
  cast
}

test "a hold leaves a covered date's cast, though fewer moves would now do" {
  set_time_limit(2m)
  tab = covered_nsukka()
  cast = cast_of(tab)
  hold(tab, "The Drums", 2)
  expect centered(tab) == "The Drums" and status(tab) == "Covered" and cast_of(tab) == cast
  tab.reload()
  expect sheet_of(tab, "Efosa").has("19:26 The Trial On as Magistrate until 19:42.")
  chidi = sheet_of(tab, "Chidi")
  expect chidi.has("19:19 The Shrine On as Herbalist until 19:26.")
  expect chidi.has("19:53 The Festival On as Goat until 20:06.")

  tab.click("Remove the hold after The Drums")
  expect cast_of(tab) == cast
  tab.click("Undo")
  tab.click("Halima is on the bus")
  expect status(tab) == "Usual cast"
  tab.click("Undo")
  tab.click("Start over")
  expect tab.is_visible("It can be finished in 3 moves.")
}

const kept_moves: List<Text> = [
  "Chidi takes Goat", "and gives up Town Crier", "Tunde takes Town Crier", "Efosa takes Magistrate",
  "from Chidi", "and gives up Herbalist", "Chidi takes Herbalist", "Bisi takes Reporter",
]

test "the chain says whom a role is taken from, once they no longer have to give it up" {
  set_time_limit(2m)
  tab = covered_nsukka()
  moves = chain_lines(tab)
  hold(tab, "The Drums", 2)
  expect moves.has("and gives up Magistrate") and chain_lines(tab) == kept_moves
  expect not tab.has_text(css(".ledger"), "fit any more")
  tab.click("Remove the hold")
  expect chain_lines(tab) == moves
}

test "a kept move stands through someone else's absence, and while the moves before it do" {
  set_time_limit(2m)
  tab = covered_nsukka()
  hold(tab, "The Drums", 2)
  for _ in 0..2 {
    tab.click("Adaeze is on the bus")
    expect chain_lines(tab) == kept_moves
  }

  tab.click("Take back move 5")
  expect chain_lines(tab) == kept_moves[..7]
  tab.click("Take back move 3")
  expect tab.texts(css(".to-fill .role")) == ["Reporter"]
}

test "a hold on a date that has an empty role just makes its moves again" {
  set_time_limit(2m)
  tab = covered_nsukka()
  tab.click("Take back move 5")
  hold(tab, "The Drums", 2)
  expect tab.texts(css(".takes .role")) == ["Goat", "Town Crier"]
  expect tab.is_visible("2 earlier moves don’t fit any more.")
}

test "a cast that was kept through a hold is in the download" {
  set_time_limit(2m)
  tab = covered_nsukka()
  cast = cast_of(tab)
  hold(tab, "The Drums", 2)
  other = reopen_download(tab)
  choose_date(other, "Nsukka")
  expect cast_of(other) == cast
}

test "a hold empties no role" {
  set_time_limit(2m)
  tab = open_date("Benin City")
  tab.click("Funke is on the bus")
  tab.click("Finish it for me")
  cast = cast_of(tab)
  hold(tab, "The Palace", 1)
  expect status(tab) == "Covered" and cast_of(tab) == cast
  halima = sheet_of(tab, "Halima")
  expect halima.has("19:06 The Palace On as Olori until 19:18.")
  expect halima.has("20:52 The Festival On as Olori until 21:05.")
}

test "removing a shorter time empties no role" {
  set_time_limit(2m)
  tab = open_date("Ile-Ife")
  make_moves(tab, [("Ibrahim", "Governor"), ("Ngozi", "Aide")])
  run_in(tab, "The Shrine", 6)
  tab.click("Start over")
  make_moves(tab, [
    ("Bisi", "Sergeant"), ("Ibrahim", "Governor"), ("Ngozi", "Aide"), ("Chidi", "Lorry Driver"),
  ])
  cast = cast_of(tab)
  find(tab, "The Shrine")
  tab.click("Remove the time")
  expect centered(tab) == "The Shrine" and status(tab) == "Covered" and cast_of(tab) == cast
  expect sheet_of(tab, "Bisi").has("20:09 The Motorcade On as Sergeant until 20:19.")
  tab.click("Tunde is on the bus")
  expect status(tab) == "Usual cast"
}

test "a scene that's made longer in the play leaves a covered date's cast" {
  set_time_limit(2m)
  tab = covered_nsukka()
  cast = cast_of(tab)
  set_scene_minutes(tab, "The Drums", 11)
  expect cast_of(tab) == cast
}

test "a cover for usual roles that clashed stays after a hold, until the move is taken back" {
  set_time_limit(2m)
  tab = open_date("Benin City")
  set_scene_minutes(tab, "The Gong", 4)
  make_moves(tab, [
    ("Ibrahim", "Palm-wine Tapper"), ("Efosa", "Teacher"), ("Tunde", "Chief"),
    ("Efosa", "Governor"), ("Tunde", "Herbalist"),
  ])
  hold(tab, "The Gong", 1)
  expect status(tab) == "Covered" and tab.is_visible("Everyone is on the bus to Benin City.")
  expect tab.count(css(".takes")) == 4
  expect chain_lines(tab)[..4]
    == ["Efosa takes Teacher", "from Ibrahim", "and gives up Chief", "and gives up Herbalist"]
  tab.click("Take back move 1")
  expect status(tab) == "Usual cast"
}
