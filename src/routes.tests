import ./plain
import ./samples { Sketch, newt, pond }

fn expect_plain_destinations(model: Model, from: Size, numbers: [u32]) {
  routes = Routes(model, from)
  for bits in numbers {
    target = to_fraction(bits) * model.patches[from].leaving
    expect routes.destination(model, from, bits) == plain.choose_destination(model, from, target)
  }
}

test "a newt in any small reserve goes where the plain version sends it" (
  sketch: Sketch,
  numbers: List<u32>,
) {
  model = sketch.model()
  for from in 0..model.patches.size { expect_plain_destinations(model, from, numbers) }
}

test "a newt goes where the plain version sends it, across every band, among few ponds or many" {
  size = each(1, 2, 17, 300)
  ponds = List.filled_by(size, i => pond(F64(i % 7 * 40), F64(i), 5, 1))
  var numbers = List<u32>()
  for band in 0..256 {
    for rest in [u32(0), 0x7a_bcde, 0xff_ffff] { numbers.push((u32(band) << 24) | rest) }
  }

  expect_plain_destinations(Model(ponds, newt, 1.0), each(0, size / 2, size - 1), numbers)
}
