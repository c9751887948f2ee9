import ./examples { play_with_costume, tortoise_file }
import ./play { RoleId, SceneId }
import ./production { DateId }
import ./sample { goat_tour }

test "a production reads back as it was written" { expect parse(write(goat_tour())) == goat_tour() }

test "a file that was saved before is read in full, and has no holds or shorter times" {
  expect parse(tortoise_file).map(tour => write(tour))
    == tortoise_file.replace(`"choices":[]`, `"choices":[],"holds":[],"shorter_times":[]`)
}

test "a date's holds are saved, within their limits" {
  var tour = goat_tour()
  tour.dates[DateId(2)].holds[SceneId(3)] = 15
  expect parse(write(tour)) == tour
  expect parse(write(tour).replace("[[3,15]]", each("[[3,0]]", "[[3,16]]", "[[3,2.5]]"))) is none
}

test "a file can't put a hold in the play, after the last scene or after an unknown one" {
  text = write(goat_tour())
  expect parse(text.replace(`"holds":[]`, `"holds":[[12,3],[99,3]]`)) == goat_tour()
  expect parse(text.replace(`"play":{`, `"play":{"holds":[[3,3]],`)) == goat_tour()
}

test "a date's shorter times are saved, in whole minutes from 1" {
  var tour = goat_tour()
  tour.dates[DateId(2)].shorter_times[SceneId(12)] = 1
  expect parse(write(tour)) == tour
  expect parse(write(tour).replace("[[12,1]]", each("[[12,0]]", "[[12,2.5]]"))) is none
}

test "a file can't give a date a time that isn't shorter, or one for an unknown scene" {
  times = `"shorter_times":[[7,15],[12,14],[99,3]]`
  expect parse(write(goat_tour()).replace(`"shorter_times":[]`, times)) == goat_tour()
}

test "a further costume is saved, within the limits of the first" {
  play = play_with_costume(:risi, "white wrapper", 6, 119, ["The Shrine"])
  tour = Production { ..goat_tour(), play }
  expect parse(write(tour)) == tour
  expect parse(write(tour).replace(":119", ":121")) is none
}

test "text that isn't a whole production is refused" {
  expect parse("") is none
  expect parse(`{"play":{"title":"No Dates"},"dates":[]}`) is none
  expect parse(write(goat_tour()).replace(`"minutes":6`, `"minutes":-6`)) is none

  var twins = goat_tour()
  twins.play.scenes[1].id = SceneId(1)
  expect parse(write(twins)) is none
}

test "a role that's unknown or listed twice in a scene is dropped from it" {
  var untidy = goat_tour()
  untidy.play.scenes[0].roles += [RoleId(2), RoleId(99)]
  expect parse(write(untidy)) == goat_tour()
}
