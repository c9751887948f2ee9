// What the page says when a search stops early. It may be unsure, but it mustn't be wrong.
import test_tabs { css }
import ./helpers { open_play, row_of }
import ./rules/examples {
  play_with_hidden_way_out, play_with_long_way_out, play_with_missed_shortcut,
}
import ./rules/play { ActorId }

with test_tabs

const too_many_ways =
  "There are too many ways to try them all. Make a move, and the rest may become clear."

test "an ending that may not be the shortest is marked as an upper limit" {
  tab = open_play("/", play_with_long_way_out(), [ActorId(0)])
  expect tab.texts(css(".mark"))
    == ["Then 6 more moves"] + List<Text>.filled(9, "Then at most 7 more moves")
  expect tab.texts(css("li:has([aria-label=Promising]) .actor-name")) == ["Spare"]
  expect tab.texts(css(".forecast p")) == ["It can be finished in 7 moves."]
  tab.click("Finish it for me")
  expect tab.count(css(".takes")) == 7 and tab.is_visible("The show goes on.")
}

test "a cover that's too tangled to tell comes before a dead end, and isn't drawn as one" {
  tab = open_play("/", play_with_hidden_way_out(), [ActorId(0)])
  expect tab.texts(css(".mark"))
    == ["Then 2 more moves"] + List<Text>.filled(9, "Too tangled to tell") + ["Dead end"]
  expect tab.texts(css("li:has([aria-label=Promising]) .actor-name")) == ["Spare"]
  expect tab.texts(css("li[data-thread=faint] .actor-name")) == ["Soloist"]
}

test "a date isn't given up for lost because the search stopped" {
  tab = open_play("/", play_with_hidden_way_out(), [ActorId(0)])
  expect tab.texts(css(".forecast p")) == [too_many_ways] and tab.count(css(".stuck")) == 0

  tab.click("Choose Soloist")
  expect tab.texts(css(".stuck p")) == ["There’s no way to finish the chain after move 1."]
  tab.click("Go back to before move 1")
  tab.click("Choose Spare")
  tab.click("Finish it for me")
  expect tab.texts(css(".takes .actor-name")) == ["Spare", "Extra", "Extra"]
  expect tab.is_visible("The show goes on.")
}

test "the company doesn't call someone irreplaceable because the search stopped" {
  tab = open_play("/play?part=company", play_with_hidden_way_out(), [])
  expect row_of(tab, "Actor 0").last() == "Too tangled to tell"
  expect row_of(tab, "Soloist").last() == "Can’t be covered"
  expect tab.texts(css("tr:has(.badge.danger) b")) == ["Soloist"]
}

test "the company marks a count that may not be the fewest" {
  tab = open_play("/play?part=company", play_with_long_way_out(), [])
  expect row_of(tab, "Actor 0").last() == "At most 7 moves"
  expect row_of(tab, "Spare").last() == "6 moves"
}

test "the forecast doesn't pass off seven moves as the answer when three would do" {
  tab = open_play("/", play_with_missed_shortcut(), [ActorId(0)])
  expect tab.texts(css(".mark")).first() == "Then 2 more moves"
  expect tab.texts(css(".forecast p")) == ["It can be finished in at most 7 moves."]
}
