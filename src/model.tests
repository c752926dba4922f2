import ./samples { newt, pond }

// A half and a seventeenth of this rate are both round numbers.
const wanderer = Species { ..newt, migration: 0.34 }

fn leaving_rates(ponds: [Pond]) -> List<Text> {
  Model(ponds, wanderer, 1.0).patches.map(patch => patch.leaving.to_fixed(4))
}

test "births fall in a straight line as a pond fills" {
  patch = Model([pond(0.0, 0.0, 8, 3)], Species { ..newt, birth: 2.0 }, 1.0).patches[0]
  expect [0, 2, 4, 8].map(newts => patch.birth_rate(F32(newts))) == [2.0, 1.5, 1.0, 0.0]
}

test "migration is halved at the range, and is a seventeenth at twice that" {
  home = pond(0.0, 0.0, 8, 3)
  expect leaving_rates([home]) == ["0.0000"]
  expect leaving_rates([home, home]) == ["0.3400", "0.3400"]
  expect leaving_rates([home, pond(-60.0, 80.0, 8, 3)]) == ["0.1700", "0.1700"]
  expect leaving_rates([home, pond(100.0, 0.0, 8, 3), pond(200.0, 0.0, 8, 3)])
    == ["0.1900", "0.3400", "0.1900"]
}

test "large map references lose no accuracy" {
  expect leaving_rates([pond(999_999_801.0, -9e8, 8, 3), pond(999_999_901.0, -9e8, 8, 3)])
    == ["0.1700", "0.1700"]
}

test "the farthest ponds still have a rate, and a tiny one" {
  corners = [pond(-1e9, -1e9, 8, 3), pond(1e9, 1e9, 8, 3)]
  expect 5e-39 < Model(corners, Species { ..wanderer, range: 1.0 }, 1.0).patches[0].leaving < 6e-39
}

// Two ponds that are a short walk apart, anywhere on the map.
data Neighbors { x: Inland, y: Inland, east: i8, north: i8 }
type Inland = Int where -999_999_000 <= it <= 999_999_000
type Neighborhoods = List<Neighbors> where it.size <= 6

test "newts move at README.md's rate, wherever the ponds are and whatever their order" (
  map: Neighborhoods,
  range: Distance,
) {
  var ponds = List<Pond>()
  for pair in map {
    (x, y) = (F64(pair.x), F64(pair.y))
    ponds.extend([pond(x, y, 8, 3), pond(x + F64(pair.east), y + F64(pair.north), 8, 3)])
  }

  model = Model(ponds, Species { ..wanderer, range }, 1.0)
  for from, patch in model.patches {
    var leaving = 0.0
    for to, other in model.patches {
      if to == from { continue }
      distance = (ponds[from].x - ponds[to].x).hypot(ponds[from].y - ponds[to].y)
      rate = wanderer.migration / (1.0 + (distance / range).powi(4))
      expect F64(model.move_rate(patch.place, other.place)).is_near(rate, rate * 1e-5)
      leaving += rate
    }

    expect F64(patch.leaving).is_near(leaving, leaving * 1e-5)
  }
}
