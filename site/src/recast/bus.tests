import test_tabs { BrowserTab, css }
import ../helpers { hold, open_date, save_elsewhere, saved_tour, status }
import ../rules/production { DateId }

with test_tabs

fn benin_after_efosa_turns_up() -> BrowserTab {
  tab = open_date("Benin City")
  for button in ["Efosa is on the bus", "Finish it for me", "Efosa is on the bus"] {
    tab.click(button)
  }

  if each(false, true) { tab.reload() }
  tab
}

test "the moves for Efosa's absence don't come back for Tunde's" {
  set_time_limit(2m)
  tab = benin_after_efosa_turns_up()
  tab.click("Tunde is on the bus")
  expect tab.count(css(".takes")) == 0 and not tab.has_text(css(".ledger"), "fit any more")
  expect tab.texts(css(".to-fill .role")) == ["Governor", "Lorry Driver"]
  expect tab.is_visible("It can be finished in 4 moves.")
}

test "they do come back for Efosa's" {
  set_time_limit(2m)
  tab = benin_after_efosa_turns_up()
  expect tab.is_visible("13 earlier moves don’t fit any more.")
  tab.click("Efosa is on the bus")
  expect tab.count(css(".takes")) == 13 and status(tab) == "Covered"
}

test "a hold in between doesn't lose them, and starting over does" {
  set_time_limit(2m)
  tab = benin_after_efosa_turns_up()
  hold(tab, "Prologue", 1)
  tab.click("Efosa is on the bus")
  expect tab.count(css(".takes")) == 13
  for button in ["Efosa is on the bus", "Start over", "Efosa is on the bus"] { tab.click(button) }
  expect tab.count(css(".takes")) == 0
}

// An earlier build left the moves that it had set aside among the rest.
test "the moves that an old save had set aside don't come back for someone else" {
  set_time_limit(2m)
  tab = open_date("Benin City")
  for button in ["Efosa is on the bus", "Finish it for me"] { tab.click(button) }
  var tour = saved_tour(tab)
  tour.dates[DateId(2)].absent.clear()
  save_elsewhere(tab, tour)
  expect tab.is_visible("13 earlier moves don’t fit any more.")
  tab.click("Tunde is on the bus")
  expect tab.count(css(".takes")) == 0 and tab.is_visible("It can be finished in 4 moves.")
}
