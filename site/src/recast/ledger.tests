import test_tabs { css, open_tab }
import ../helpers { centered, choose_date, cover_for_tunde, open_play }
import ../rules/play { Play }
import ../rules/sample { Member, Part, goat_play }

with test_tabs

test "a chain is listed move by move, and is finished only by the last" {
  tab = open_tab("/")
  expect tab.is_visible("It can be finished in 4 moves.")
  for name in ["Ibrahim", "Ngozi", "Bisi"] { tab.click("Choose {name}") }
  expect tab.texts(css(".to-fill .role")) == ["Lorry Driver"]
  expect tab.is_visible("It can be finished in 1 move.") and not tab.is_visible("The show goes on.")

  tab.click("Choose Chidi")
  tab.reload()
  expect tab.is_visible("The show goes on.")
  expect tab.texts(css(".takes .actor-name")) == ["Ibrahim", "Ngozi", "Bisi", "Chidi"]
  expect tab.texts(css(".takes .role")) == ["Governor", "Aide", "Sergeant", "Lorry Driver"]
  expect tab.texts(css(".gives .role")) == ["Aide", "Sergeant"]
  expect tab.texts(css(".finale .new")) == ["Sergeant", "Lorry Driver", "Governor", "Aide"]
  expect tab.count(css(".finale .role")) == 20 and tab.count(css(".finale li")) == 8
  expect tab.texts(css(".ticket")).first() == "Ile-Ife Feb 12 Covered"
}

test "taking back a move takes back those after it" {
  tab = open_tab("/")
  cover_for_tunde(tab)
  tab.click("Take back move 2")
  expect tab.texts(css(".takes .role")) == ["Governor"] and centered(tab) == "Aide"
  tab.click("Start over")
  expect tab.count(css(".takes")) == 0 and centered(tab) == "Governor"
}

test "the page can finish a chain, and keeps the moves that were made" {
  tab = open_tab("/")
  tab.click("Choose Chidi")
  tab.click("Finish it for me")
  expect tab.texts(css(".takes .actor-name")).first() == "Chidi"
  expect tab.is_visible(
    "After 5 moves, every role has exactly one actor, and every change has its time."
  )
}

test "a dead end points back to the wrong turn" {
  tab = open_tab("/")
  tab.click("Choose Efosa")
  expect tab.is_visible("There’s no way to finish the chain after move 1.")
  tab.click("Go back to before move 1")
  expect centered(tab) == "Governor"
}

test "a date that can't be covered says who could learn what" {
  tab = open_tab("/")
  choose_date(tab, "Zaria")
  expect tab.texts(css(".forecast p")) == [
    "No chain can cover this date.",
    "Hold 1 min after The Gong, and 7 moves would do it.",
    "If Chidi learned Palm-wine Tapper, 8 moves would do it.",
    "If Adaeze learned Teacher, 10 moves would do it.",
    "If Chidi learned Pepper Seller, 10 moves would do it.",
  ]
}

fn play_without(forgotten: [(Member, Part)]) -> Play {
  var play = goat_play()
  for (member, part) in forgotten {
    play.roles[part.id()].known_by.retain(actor => actor != member.id())
  }

  play
}

test "the one lesson may be for a role that starts out with an actor" {
  play = play_without([(:tunde, :reporter), (:efosa, :magistrate)])
  expect open_play("/", play, [Member.halima.id()]).texts(css(".forecast p")) == [
    "No chain can cover this date.",
    "Hold 1 min after The Gong, and 7 moves would do it.",
    "If Efosa learned Magistrate, 5 moves would do it.",
  ]
}

test "the lesson that takes the fewest moves comes first" {
  play = play_without([(:ibrahim, :governor), (:halima, :herbalist)])
  expect open_play("/", play, [Member.chidi.id()]).texts(css(".forecast p")) == [
    "No chain can cover this date.",
    "Hold 1 min after The Gong, and 8 moves would do it.",
    "If Bisi learned Herbalist, 3 moves would do it.",
    "If Ngozi learned Governor, 5 moves would do it.",
    "If Halima learned Chief, 6 moves would do it.",
    "If Efosa learned Palm-wine Tapper, 13 moves would do it.",
    "If Efosa learned Pepper Seller, 14 moves would do it.",
  ]
}

test "moves are set aside if the missing actor turns up, and return if that was a slip" {
  tab = open_tab("/")
  cover_for_tunde(tab)
  tab.click("Tunde is on the bus")
  expect tab.is_visible("The usual cast goes on.")
  expect tab.is_visible("4 earlier moves don’t fit any more.")
  tab.click("Tunde is on the bus")
  expect tab.is_visible("The show goes on.")
}

test "a finished chain opens again if a cover misses the bus too" {
  tab = open_tab("/")
  cover_for_tunde(tab)
  tab.click("Chidi is on the bus")
  expect tab.texts(css(".to-fill .role")) == ["Town Crier", "Lorry Driver", "Magistrate"]
  expect tab.is_visible("1 earlier move doesn’t fit any more.")
}

test "a double click makes one move" {
  tab = open_tab("/")
  tab.double_click("Choose Ibrahim")
  expect tab.count(css(".takes")) == 1
}

test "going back from a later wrong turn keeps the moves before it" {
  tab = open_tab("/")
  tab.click(css(".to-fill .role", text: "Lorry Driver"))
  for name in ["Chidi", "Efosa"] { tab.click("Choose {name}") }
  expect tab.texts(css(".gives .role")) == ["Chief", "Herbalist"]
  expect tab.texts(css(".stuck p")) == ["There’s no way to finish the chain after move 2."]
  tab.click("Go back to before move 2")
  expect tab.texts(css(".takes .role")) == ["Lorry Driver"] and centered(tab) == "Governor"
}

test "the next move forgets those that were set aside" {
  tab = open_tab("/")
  cover_for_tunde(tab)
  tab.click("Chidi is on the bus")
  expect tab.is_visible("1 earlier move doesn’t fit any more.")
  tab.click("Choose Funke")
  expect not tab.has_text(css(".ledger"), "fit any more")
  tab.click("Chidi is on the bus")
  expect tab.texts(css(".to-fill .role")) == ["Lorry Driver"]
}

test "a finished chain shows each actor with their own roles" {
  tab = open_tab("/")
  cover_for_tunde(tab)
  expect tab.texts(css(".finale li :is(.actor-name, .role)")).join(", ")
    == [
      "Adaeze, Olori, Constable",
      "Bisi, Storyteller, Pepper Seller, Sergeant",
      "Chidi, Town Crier, Lorry Driver, Magistrate",
      "Efosa, Chief, Pastor, Herbalist",
      "Funke, Risi, Masquerade",
      "Halima, Goat, Reporter",
      "Ibrahim, Governor, Teacher, Palm-wine Tapper",
      "Ngozi, Mama Risi, Aide",
    ].join(", ")
}
