import test_tabs { css, open_tab }
import ./helpers { cover_for_tunde }

with test_tabs

// A test can't kill the browser, so this checks that the play is in the one area that outlasts
// that.
test "a chain is saved where a killed browser can't lose it" {
  tab = open_tab("/")
  cover_for_tunde(tab)
  saved = saving.parse(tab.stored(:unsent, "production") else "")
  expect saved.map(tour => tour.dates[DateId(1)].choices.size) == 4
}
