import test_tabs { BrowserTab, css, open_tab }
import ../helpers { choose_date, cover_for_tunde, hold, open_date, open_play }
import ../rules/examples { play_with_costume }
import ../rules/play { Actor, ActorId }
import ../rules/sample { goat_play }

with test_tabs

fn finished_sheets() -> BrowserTab {
  tab = open_tab("/")
  cover_for_tunde(tab)
  tab.click("See the running sheets")
  tab
}

test "there are no sheets while a role is empty" {
  tab = open_tab("/")
  for name in ["Ibrahim", "Ngozi", "Bisi"] { tab.click("Choose {name}") }
  tab.click("Running sheets")
  expect tab.count(css(".paper")) == 0
  expect tab.is_visible("Nobody is playing Lorry Driver in Ile-Ife.")
}

test "everyone on the bus gets a sheet, and those with news come first" {
  tab = finished_sheets()
  expect tab.texts(css(".paper h2"))
    == ["Bisi", "Chidi", "Ibrahim", "Ngozi", "Adaeze", "Efosa", "Funke", "Halima"]
  expect tab.texts(css(".news")) == [
    "You cover Sergeant.",
    "You cover Lorry Driver.",
    "You cover Governor. Ngozi takes your Aide.",
    "You cover Aide. Bisi takes your Sergeant.",
  ]
}

test "a sheet has every entrance and change, at its time" {
  tab = finished_sheets()
  sheet = "[aria-label='Ibrahim’s sheet']"
  expect tab.texts(css("{sheet} .roles")) == ["Governor, Teacher, and Palm-wine Tapper"]
  expect tab.texts(css("{sheet} li")) == [
    "19:03 Dress as Teacher It takes 3 min.",
    "19:06 The Palace On as Teacher until 19:18.",
    "19:18 Quick change to Palm-wine Tapper It takes 5 min, and you have 5.",
    "19:23 Market Day On as Palm-wine Tapper until 19:37.",
    "19:37 Change to Governor It takes 9 min, and you have 32.",
    "20:09 The Motorcade On as Governor until 20:19.",
    "20:19 Quick change to Teacher It takes 6 min, and you have 7.",
    "20:26 The Trial On as Teacher until 20:42.",
    "20:42 Quick change to Governor It takes 9 min, and you have 9.",
    "20:51 The Festival On as Governor until 21:04.",
  ]
  expect tab.texts(css("{sheet} [data-kind=covered_scene] b")) == ["The Motorcade", "The Festival"]
}

test "a sheet can be copied as a message" {
  tab = finished_sheets()
  tab.click("Copy Ngozi’s sheet")
  expect tab.copied() == """
    Ngozi: Ile-Ife, Feb 12, 2027, curtain 19:00
    You cover Aide.
    Bisi takes your Sergeant.

    19:19 Dress as Mama Risi. It takes 4 min.
    19:23 Market Day. On as Mama Risi until 19:37.
    19:37 Change to Aide. It takes 5 min, and you have 32.
    20:09 The Motorcade. On as Aide until 20:19.
    20:19 Quick change to Mama Risi. It takes 6 min, and you have 7.
    20:26 The Trial. On as Mama Risi until 20:42.
    """
}

test "a date with the usual cast has sheets at once" {
  tab = open_tab("/sheets")
  choose_date(tab, "Benin City")
  expect tab.count(css(".paper")) == 9 and tab.count(css(".news")) == 0
  expect tab.texts(css("[aria-label='Bisi’s sheet'] li")).first()
    == "18:57 Dress as Storyteller It takes 3 min."
}

test "a sheet has its own date's place and curtain" {
  tab = open_tab("/")
  choose_date(tab, "Nsukka")
  tab.click("Halima is on the bus")
  tab.click("Running sheets")
  sheet = "[aria-label='Bisi’s sheet']"
  expect tab.texts(css("{sheet} time")) == ["17:57", "18:00", "18:06", "18:23", "18:37", "19:42"]
  tab.click("Copy Bisi’s sheet")
  expect tab.copied()?.lines().first() == "Bisi: Nsukka, Feb 18, 2027, curtain 18:00"

  // On paper, each sheet says which night it's for.
  tab.set_printing(true)
  expect tab.texts(css("{sheet} .occasion"))
    == ["A Goat for the Governor. Nsukka, Feb 18, 2027, curtain 18:00"]
  expect tab.count(css(".paper")) == 9 and tab.count(css("{sheet} li")) == 6
}

const funke = "[aria-label='Funke’s sheet'] li"

test "a change within a role has a cue, and the next change starts from that costume" {
  tab = open_play("/sheets", play_with_costume(:risi, "white wrapper", 6, 4, ["The Shrine"]), [])
  expect tab.texts(css(funke)) == [
    "19:20 Dress as Risi It takes 3 min.",
    "19:23 Market Day On as Risi until 19:37.",
    "19:37 The Motor Park On as Risi until 19:46.",
    "19:46 Change to Risi (white wrapper) It takes 8 min, and you have 33.",
    "20:19 The Shrine On as Risi until 20:26.",
    "20:26 Change to Masquerade It takes 16 min, and you have 25.",
    "20:51 The Festival On as Masquerade until 21:04.",
  ]
}

test "a further costume can make the next change a quick one" {
  tab = open_play("/sheets", play_with_costume(:risi, "white wrapper", 6, 13, ["The Shrine"]), [])
  expect tab.texts(css(funke))[5]
    == "20:26 Quick change to Masquerade It takes 25 min, and you have 25."
}

test "the night can start in a further costume, and go on to the first" {
  play = play_with_costume(:risi, "white wrapper", 6, 4, ["Market Day", "The Motor Park"])
  expect open_play("/sheets", play, []).texts(css(funke))[..4] == [
    "19:17 Dress as Risi (white wrapper) It takes 6 min.",
    "19:23 Market Day On as Risi until 19:37.",
    "19:37 The Motor Park On as Risi until 19:46.",
    "19:46 Change to Risi It takes 7 min, and you have 33.",
  ]
}

const adaeze = "[aria-label='Adaeze’s sheet'] li"

test "a hold is on the sheet, on paper and in the message, and gives a change its minutes" {
  tab = open_date("Benin City")
  hold(tab, "The Trial", 2)
  tab.click("Running sheets")
  tab.reload()
  tab.click("Copy Adaeze’s sheet")
  expect (tab.copied() else "").lines().reversed()[..4].reversed() == [
    "20:26 The Trial. On as Constable until 20:42.",
    "20:42 Hold. The show waits 2 min after The Trial.",
    "20:42 Change to Olori. It takes 8 min, and you have 11.",
    "20:53 The Festival. On as Olori until 21:06.",
  ]

  tab.set_printing(true)
  expect tab.texts(css(adaeze))[5..7] == [
    "20:42 Hold The show waits 2 min after The Trial.",
    "20:42 Change to Olori It takes 8 min, and you have 11.",
  ]
  expect tab.count(css("[data-kind=hold]")) == 9
}

// Tunde dresses for 2 minutes, so he starts just when the hold after Market Day does.
test "a sheet has the holds before its first cue and after its last, and an empty sheet has none" {
  var play = goat_play()
  play.actors[ActorId(99)] = Actor { name: "Ime" }
  tab = open_play("/", play, [])
  for scene in ["The Drums", "Market Day", "Prologue"] { hold(tab, scene, 2) }
  tab.click("Running sheets")
  expect tab.texts(css("[aria-label='Tunde’s sheet'] li"))[..4] == [
    "19:06 Hold The show waits 2 min after Prologue.",
    "19:39 Hold The show waits 2 min after Market Day.",
    "19:39 Dress as Lorry Driver It takes 2 min.",
    "19:41 The Motor Park On as Lorry Driver until 19:50.",
  ]
  expect tab.texts(css("[aria-label='Ngozi’s sheet'] li")).last()
    == "20:55 Hold The show waits 2 min after The Drums."
  expect tab.count(css("[aria-label='Ime’s sheet'] li")) == 0
  expect tab.is_visible("You aren’t on stage tonight.")
}

test "another date's sheets are as they were" {
  tab = open_date("Benin City")
  tab.click("Running sheets")
  before = tab.texts(css(".paper"))
  choose_date(tab, "Zaria")
  tab.click("Recast")
  hold(tab, "The Gong", 1)
  tab.click("Running sheets")
  choose_date(tab, "Benin City")
  expect tab.texts(css(".paper")) == before and before.size == 9
}
