import test_tabs { css, open_tab }
import ./helpers { centered, choose_date, cover_for_tunde }
import ./rules/examples { crowded_play }
import ./rules/production { Production }
import ./rules/sample { goat_tour }
import ./rules/saving

with test_tabs

test "the README's example runs as it's shown" {
  tab = open_tab("/")
  expect tab.is_visible("Tunde missed the bus to Ile-Ife.")
  expect tab.texts(css(".to-fill .role")) == ["Governor", "Lorry Driver"]
  expect tab.texts(css(".cost")).first() == "Gives up Aide Both are on in The Motorcade."
  for (actor, part) in [
    ("Ibrahim", "Governor"), ("Ngozi", "Aide"), ("Bisi", "Sergeant"), ("Chidi", "Lorry Driver"),
  ] {
    expect centered(tab) == part
    tab.click("Choose {actor}")
  }

  expect tab.texts(css(".gives .role")) == ["Aide", "Sergeant"]
  expect tab.is_visible("The show goes on.")
  tab.click("See the running sheets")
  expect tab.texts(css("[aria-label='Ibrahim’s sheet'] li"))
    .has("20:42 Quick change to Governor It takes 9 min, and you have 9.")
}

test "Undo and Redo step through changes, and show the date that changed" {
  tab = open_tab("/")
  expect tab.is_disabled("Undo") and tab.is_disabled("Redo")
  cover_for_tunde(tab)
  tab.click("Start over")
  choose_date(tab, "Zaria")
  tab.click("Undo")
  expect tab.is_visible("Tunde missed the bus to Ile-Ife.") and tab.is_visible("The show goes on.")
  tab.press("ctrl+z")
  expect centered(tab) == "Lorry Driver"
  tab.press("ctrl+shift+z")
  tab.reload()
  expect tab.is_visible("The show goes on.")
}

test "two tabs share one chain, and neither can undo the other's work" {
  (first, second) = (open_tab("/"), open_tab("/"))
  first.click("Choose Ibrahim")
  second.click("Choose Ngozi")
  expect first.is_disabled("Undo") and not second.is_disabled("Undo")
  first.click("Choose Bisi")
  expect second.texts(css(".takes .actor-name")) == ["Ibrahim", "Ngozi", "Bisi"]
}

test "an unknown address leads back to the stage" {
  tab = open_tab("/wings")
  tab.click("Go to the stage")
  expect centered(tab) == "Governor"
}

test "a play that's too tangled to search still draws, and says so" {
  tab = open_tab("/play")
  tab.store(:unsent, "production", saving.write(Production {
    ..goat_tour(),
    play: crowded_play(15, 3),
  }))

  tab.click("Recast")
  expect tab.texts(css(".mark")) == List.filled(14, "Too tangled to tell")
}

test "every screen fits a phone" {
  tab = open_tab("/")
  tab.resize(360, 740)
  expect not tab.overflows_horizontally(css("html"))
  tab.click("Finish it for me")
  for address in [
    "/", "/sheets", "/play", "/play?part=roles", "/play?part=company", "/play?part=tour",
  ] {
    tab.visit(address)
    expect not tab.overflows_horizontally(css("html"))
  }
}

test "whatever has a tooltip can take the keyboard's focus" {
  tab = open_tab(
    each("/", "/sheets", "/play", "/play?part=roles", "/play?part=company", "/play?part=tour")
  )
  expect tab.count(css("[data-tip]")) > 0
  expect tab.count(css("[data-tip]:not(button, a[href], [tabindex='0'])")) == 0
  expect tab.count(css("[data-tip][aria-hidden], [aria-hidden] [data-tip]")) == 0
}

test "no order of presses breaks the page" {
  set_time_limit(3m)
  address = each("/", "/play", "/play?part=roles")
  open_tab(address).run_random_steps(60)
}
