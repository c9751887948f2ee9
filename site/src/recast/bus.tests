import test_tabs { BrowserTab, css }
import ../helpers { open_date, status }

with test_tabs

fn benin_after_efosa_turns_up() -> BrowserTab {
  tab = open_date("Benin City")
  for button in ["Efosa is on the bus", "Finish it for me", "Efosa is on the bus"] {
    tab.click(button)
  }

  if each(false, true) { tab.reload() }
  tab
}

test "the moves for Efosa's absence don't come back for Tunde's" {
  set_time_limit(2m)
  tab = benin_after_efosa_turns_up()
  tab.click("Tunde is on the bus")
  expect tab.count(css(".takes")) == 0 and not tab.has_text(css(".ledger"), "fit any more")
  expect tab.texts(css(".to-fill .role")) == ["Governor", "Lorry Driver"]
  expect tab.is_visible("It can be finished in 4 moves.")
}

test "they do come back for Efosa's" {
  set_time_limit(2m)
  tab = benin_after_efosa_turns_up()
  expect tab.is_visible("13 earlier moves don’t fit any more.")
  tab.click("Efosa is on the bus")
  expect tab.count(css(".takes")) == 13 and status(tab) == "Covered"
}
