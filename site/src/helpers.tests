import test_tabs { BrowserTab, css }

pub fn centered(tab: BrowserTab) -> Text { tab.texts(css(".spotlight h2")).join("") }

pub fn find(tab: BrowserTab, name: Str) { pick(tab, "Find", name) }

// One of the shortest chains for the sample's first date.
pub fn cover_for_tunde(tab: BrowserTab) {
  for name in ["Ibrahim", "Ngozi", "Bisi", "Chidi"] { tab.click("Choose {name}") }
}

pub fn pick(tab: BrowserTab, field: Str, name: Str) {
  tab.type(field, name)
  tab.press_in(field, "enter")
}

// The cells of a table's row, without its buttons.
pub fn row_of(tab: BrowserTab, name: Str) -> List<Text> {
  tab.texts(css("tr:has([aria-label='Edit {name}']) > :not(:last-child)"))
}
