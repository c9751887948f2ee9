import ./sample { goat_tour }

test "the clock runs past midnight, and back before it" {
  var date = copy goat_tour().dates[DateId(1)]
  date.curtain = time.TimeOfDay { hour: 23, minute: 30, second: 0, ms: 0 }
  expect [0, 29, 35].map(minutes => date.clock(minutes)) == ["23:30", "23:59", "00:05"]
  date.curtain.hour = 0
  expect date.clock(-31) == "23:59"
}

test "dates are in order of their day, and then their curtain" {
  var tour = goat_tour()
  tour.dates[DateId(4)].day = tour.dates[DateId(1)].day
  expect tour.dates_in_order() == [4, 1, 2, 3].map(id => DateId(id))
}
