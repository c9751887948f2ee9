// Steps and questions that the page's tests share.
import test_tabs { BrowserTab, becomes_true, css, open_tab }
import ./rules/edits
import ./rules/play { ActorId, Play }
import ./rules/production { DateId, Production }
import ./rules/sample { goat_tour }
import ./rules/saving

pub fn centered(tab: BrowserTab) -> Text { tab.texts(css(".spotlight h2")).join("") }

pub fn find(tab: BrowserTab, name: Str) { pick(tab, "Find", name) }

// The target for a date's tab.
pub fn ticket(place: Str) -> Text { css(".ticket b", text: place) }

pub fn choose_date(tab: BrowserTab, place: Str) { tab.click(ticket(place)) }

pub fn open_date(place: Str) -> BrowserTab {
  tab = open_tab("/")
  choose_date(tab, place)
  tab
}

pub fn hold(tab: BrowserTab, scene: Str, minutes: Int) {
  find(tab, scene)
  tab.type("Hold after this scene", "{minutes}")
  tab.press_in("Hold after this scene", "enter")
}

// Each hold beside the chain, and then their total.
pub fn holds_listed(tab: BrowserTab) -> List<Text> { tab.texts(css(".holds :is(li > div, p)")) }

pub fn run_in(tab: BrowserTab, scene: Str, minutes: Int) {
  find(tab, scene)
  tab.type("Run this scene in", "{minutes}")
  tab.press_in("Run this scene in", "enter")
}

// Each shortened scene beside the chain, and then the end of the show.
pub fn shortened(tab: BrowserTab) -> List<Text> { tab.texts(css(".shortened :is(li > div, p)")) }

pub fn sheet_of(tab: BrowserTab, name: Str) -> List<Text> {
  tab.click("Running sheets")
  cues = tab.texts(css("[aria-label='{name}’s sheet'] li"))
  tab.click("Recast")
  cues
}

// Each move is an actor, and the empty role that they take.
pub fn make_moves(tab: BrowserTab, moves: [(Text, Text)]) {
  for (actor, part) in moves {
    tab.click(css(".to-fill .role", text: part))
    tab.click("Choose {actor}")
  }
}

// Who takes each role, from whom, and what they give up.
pub fn chain_lines(tab: BrowserTab) -> List<Text> { tab.texts(css(".ledger ol p")) }

// What the open date's tab says of it.
pub fn status(tab: BrowserTab) -> Text { tab.texts(css("[aria-selected=true] .status")).join("") }

pub fn move_scene(tab: BrowserTab, number: Int, key: Str, steps: Int) {
  tab.click("The play")
  tab.focus(css("li:nth-child({number}) > button"))
  tab.press("space")
  for _ in 0..steps { tab.press(key) }
  tab.press("space")
  tab.click("Recast")
}

pub fn set_minutes_to_dress(tab: BrowserTab, part: Str, minutes: Int) {
  for button in ["The play", "Roles", "Edit {part}"] { tab.click(button) }
  tab.type("Minutes to dress", "{minutes}")
  for button in ["Save", "Recast"] { tab.click(button) }
}

pub fn set_scene_minutes(tab: BrowserTab, scene: Str, minutes: Int) {
  for button in ["The play", "Edit {scene}"] { tab.click(button) }
  tab.type("Running time in minutes", "{minutes}")
  for button in ["Save", "Recast"] { tab.click(button) }
}

// One of the shortest chains for the sample's first date.
pub fn cover_for_tunde(tab: BrowserTab) {
  for name in ["Ibrahim", "Ngozi", "Bisi", "Chidi"] { tab.click("Choose {name}") }
}

// The sample's third date, with one of its shortest chains.
pub fn covered_nsukka() -> BrowserTab {
  tab = open_date("Nsukka")
  make_moves(tab, [
    ("Chidi", "Goat"), ("Tunde", "Town Crier"), ("Efosa", "Magistrate"), ("Chidi", "Herbalist"),
    ("Bisi", "Reporter"),
  ])
  tab
}

pub fn pick(tab: BrowserTab, field: Str, name: Str) {
  tab.type(field, name)
  tab.press_in(field, "enter")
}

// The cells of a table's row, without its buttons.
pub fn row_of(tab: BrowserTab, name: Str) -> List<Text> {
  tab.texts(css("tr:has([aria-label='Edit {name}']) > :not(:last-child)"))
}

// Opens the page on a play that has one date.
pub fn open_play(address: Str, play: Play, absent: [ActorId]) -> BrowserTab {
  var tour = Production { ..goat_tour(), play }
  for id in 2..=4 { edits.remove_date(edit tour, DateId(id)) }
  tour.dates[DateId(1)].absent = absent
  tab = open_tab("/play")
  save_elsewhere(tab, tour)
  tab.visit(address)
  tab
}

// Downloads the play, and opens that file in another browser, which is left on Recast.
pub fn reopen_download(tab: BrowserTab) -> BrowserTab {
  tab.click("The play")
  tab.click("Download")
  file = tab.downloads()[0]
  other = open_tab("/play", browser: "phone")
  other.add_file(file.name, "application/json", file.body)
  other.type("Open a file", file.name)
  expect becomes_true(5s, () => other.is_visible("Replace"))
  other.click("Replace")
  other.click("Recast")
  other
}

// What the next visit would open.
pub fn saved_tour(tab: BrowserTab) -> Production {
  text = tab.stored(:unsent, "production") else return goat_tour()
  saving.parse(text) else panic("the page saves only what it can read")
}

// Saves a production, as another tab would. A tab that the browser has frozen doesn't hear of it.
pub fn save_elsewhere(tab: BrowserTab, tour: Production, is_heard: Bool = true) {
  tab.store(:unsent, "production", saving.write(tour), is_heard: is_heard)
}
