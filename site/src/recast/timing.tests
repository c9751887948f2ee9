// What a hold and a shorter time have in common, in their forms and their lists.
import test_tabs { BrowserTab, css, role }
import ../helpers { find, hold, holds_listed, open_date, run_in }

with test_tabs

const hold_field = "Hold after this scene"
const time_field = "Run this scene in"

fn benin_with_both() -> BrowserTab {
  tab = open_date("Benin City")
  hold(tab, "The Trial", 2)
  run_in(tab, "Interval", 11)
  tab
}

test "removing either from its list leaves the focus on the chain" {
  set_time_limit(2m)
  tab = benin_with_both()
  expect tab.texts(css("form > small")) == List.filled(2, "It’s for Benin City alone.")
  tab.click("Remove the shorter time for Interval")
  expect tab.is_focused(css("#ledger"))
  expect holds_listed(tab).last() == "2 min in all. The show ends at 21:06."
  find(tab, "The Trial")
  tab.click("Remove the hold after The Trial")
  expect tab.is_focused(css("#ledger")) and holds_listed(tab) == []
}

test "removing either on its scene leaves the focus on the stage" {
  set_time_limit(2m)
  tab = benin_with_both()
  for (scene, button) in [("Interval", "Remove the time"), ("The Trial", "Remove the hold")] {
    find(tab, scene)
    tab.click(button)
    expect tab.is_focused(css("#stage")) and not tab.is_visible(button)
  }
}

test "each field keeps what's typed in it, until another scene is centered" {
  set_time_limit(2m)
  tab = open_date("Benin City")
  find(tab, "The Drums")
  tab.type(hold_field, "3")
  tab.type(time_field, "7")
  tab.click("Set the time")
  expect tab.count(role(:alert)) == 1 and tab.value(hold_field) == "3"
  for scene in ["The Trial", "The Drums"] {
    find(tab, scene)
    expect tab.value(hold_field) == "" and tab.value(time_field) == ""
    expect tab.count(role(:alert)) == 0
  }

  expect tab.is_disabled("Undo")
}
