import ./examples { play_with_costume, tortoise_file }
import ./play { RoleId, SceneId }
import ./sample { goat_tour }

test "a production reads back as it was written" { expect parse(write(goat_tour())) == goat_tour() }

test "a file that was saved before is read in full" {
  expect parse(tortoise_file).map(tour => write(tour)) == tortoise_file
}

test "a further costume is saved, within the limits of the first" {
  play = play_with_costume(:risi, "white wrapper", 6, 119, ["The Shrine"])
  tour = Production { ..goat_tour(), play }
  expect parse(write(tour)) == tour
  expect parse(write(tour).replace(":119", ":121")) is none
}

test "text that isn't a whole production is refused" {
  expect parse("") is none
  expect parse(`{"play":{"title":"No Dates"},"dates":[]}`) is none
  expect parse(write(goat_tour()).replace(`"minutes":6`, `"minutes":-6`)) is none

  var twins = goat_tour()
  twins.play.scenes[1].id = SceneId(1)
  expect parse(write(twins)) is none
}

test "a role that's unknown or listed twice in a scene is dropped from it" {
  var untidy = goat_tour()
  untidy.play.scenes[0].roles += [RoleId(2), RoleId(99)]
  expect parse(write(untidy)) == goat_tour()
}
