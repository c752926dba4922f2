import ./reserve { Pond }
import ./samples { newt, pond }

// A row of ponds that dry this often, each with this many newts.
fn row(drynesses: [Dryness], newts: Newts) -> Model {
  Model(drynesses.map(dryness => Pond { ..pond(0.0, 0.0, 50, newts), dryness }), newt, 1.0)
}

// The droughts of some centuries, for a reach that stays as it starts.
fn droughts(model: Model, centuries: Int) -> List<Weather> {
  var weather = Weather(model, Stream(1, 0)), all = List<Weather>()
  while weather.due < 100.0 * F64(centuries) {
    all.push(weather)
    weather = weather.redrawn(weather.reach, weather.due)
  }

  all
}

// Whether a count of random moments is within four standard errors of its mean.
fn is_about(count: Int, mean: F64) -> Bool { F64(count).is_near(mean, 4.0 * mean.sqrt()) }

test "ponds with 20 and 5 dry together 5 times a century, and the first alone 15 times" {
  site = each(0.0, 0.01, 10.0, 100.0)
  all = droughts(row([20.0, 5.0, site], 1), 1000)
  expect is_about(all.count(weather => weather.would_dry(20.0) and weather.would_dry(5.0)), 5000.0)
  expect is_about(
    all.count(weather => weather.would_dry(20.0) and not weather.would_dry(5.0)),
    15_000.0,
  )
  expect all.all(weather => weather.would_dry(20.0) or not weather.would_dry(5.0))
  expect not all.any(weather => weather.would_dry(0.0))
}

test "the deepest pond that dries does so as often beside the shallowest" {
  var weather = Weather(row([0.01, 100.0], 1), Stream(2, 0)), count = 0
  while weather.due < 1e6 {
    count += Int(weather.would_dry(0.01))
    weather = weather.redrawn(weather.reach, weather.due)
  }

  expect is_about(count, 100.0)
}

test "no drought is due if it could kill no newt" {
  model = each(row([0.0], 3), row([20.0], 0), Model { ..row([20.0], 3), toll: 0 })
  expect Weather(model, Stream(1, 0)).due == F64.infinity()
}

test "ponds that dry together lose their newts independently" {
  model = Model { ..row([100.0, 100.0], 1), toll: 50 }
  all = droughts(model, 100)
  for fate in [(0, 0), (0, 1), (1, 0), (1, 1)] {
    count = all.count(weather => {
      weather.survivors(model, 0, 1) == fate.0 and weather.survivors(model, 1, 1) == fate.1
    })

    expect is_about(count, 2500.0)
  }
}
