import ./play { SceneId }
import ./sample { goat_play, goat_tour }

test "the clock runs past midnight, and back before it" {
  var date = copy goat_tour().dates[DateId(1)]
  date.curtain = time.TimeOfDay { hour: 23, minute: 30, second: 0, ms: 0 }
  expect [0, 29, 35].map(minutes => date.clock(minutes)) == ["23:30", "23:59", "00:05"]
  date.curtain.hour = 0
  expect date.clock(-31) == "23:59"
}

test "a date's night goes by its shorter times and its holds" {
  var date = copy goat_tour().dates[DateId(2)]
  date.shorter_times[SceneId(10)] = 12
  date.holds[SceneId(10)] = 2
  night = date.chain(Frozen.of(goat_play())).cast.play
  expect [night.start_of(9), night.end_of(9), night.start_of(10), night.running_minutes()].map(
    minutes => date.clock(minutes)
  ) == ["20:26", "20:38", "20:40", "21:02"]
}

test "dates are in order of their day, and then their curtain" {
  var tour = goat_tour()
  tour.dates[DateId(4)].day = tour.dates[DateId(1)].day
  expect tour.dates_in_order() == [4, 1, 2, 3].map(id => DateId(id))
}
