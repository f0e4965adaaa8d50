fn hour(n: Int) -> Moment { Moment.epoch() + 1h * n }

fn forecast_of(level: Level, points: [(Km, Int)]) -> Forecast {
  Forecast { level, arrivals: points.map(((km, n)) => Point { km, at: hour(n) }) }
}

test "the water moves steadily between points, and only the stretch is affected" {
  forecast = forecast_of(:minor, [(10, 2), (20, 12), (60, 4)])
  expect forecast.arrival_at(9.9) is none and forecast.arrival_at(60.1) is none
  expect forecast.arrival_at(10) == hour(2)
  expect forecast.arrival_at(12.5) == hour(4) + 30m
  expect forecast.arrival_at(20) == hour(12)
  expect forecast.arrival_at(30) == hour(10)
  expect forecast.arrival_at(60) == hour(4)
}

test "an arrival is between its points' times, however far off" (a: Moment, b: Moment, km: Km) {
  forecast = Forecast {
    level: :minor,
    arrivals: [Point { km: 0, at: a }, Point { km: 10_000, at: b }],
  }

  at = forecast.arrival_at(km) else panic("the whole river is covered")
  expect min(a.seconds(), b.seconds()) <= at.seconds() <= max(a.seconds(), b.seconds())
}

// Returns whether someone who heard the first bulletin is still told after the rest. Each is a
// level and the minute that the water arrives.
fn is_still_told(bulletins: [(Level, Int)]) -> Bool {
  forecasts = bulletins.map(((level, minute)) => {
    at = hour(0) + 1m * minute
    Forecast { level, arrivals: [Point { km: 0, at }, Point { km: 1, at }] }
  })

  first = Bulletin.first(forecasts[0], hour(0))
  var last = copy first
  for forecast in forecasts[1..] { last = last.next(forecast, tell_again: false, hour(0)) }
  (first.message_at(0) else panic("covered")).still_covers(last.message_at(0) else panic("covered"))
}

test "a rise or a much earlier arrival outdates a message, and nothing else does" {
  expect is_still_told([(:major, 600), (:major, 600), (:minor, 900)])
  expect not is_still_told([(:minor, 600), (:moderate, 600)])
  expect not is_still_told([(:minor, 600), (:major, 600), (:minor, 600)])
  expect not is_still_told([(:major, 600), (:minor, 600), (:major, 600)])
  expect is_still_told([(:minor, 600), (:minor, 540)])
  expect not is_still_told([(:minor, 600), (:minor, 570), (:minor, 539)])
}
