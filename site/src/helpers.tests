import test_tabs { BrowserTab, css }

pub fn centered(tab: BrowserTab) -> Text { tab.texts(css(".spotlight h2")).join("") }

pub fn find(tab: BrowserTab, name: Str) {
  tab.type("Find", name)
  tab.press_in("Find", "enter")
}
