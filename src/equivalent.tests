fn pipe(length: F64, diameter: F64, roughness: F64 = 140.0, minor_loss: F64 = 0.0) -> Pipe {
  Pipe { length, diameter, roughness, minor_loss }
}

fn joined(run: [Pipe], formula: Str = "L / (C^1.852 * D^4.871)") -> Pipe {
  pipe_for(run, Formula.parse(formula))
}

test "like pipes keep their diameter, and their lengths and minor losses add up" {
  expect joined([pipe(0.1, 110.0, minor_loss: 0.5), pipe(0.2, 110.0, minor_loss: 1.0)])
    == pipe(0.3, 110.0, minor_loss: 1.5)
}

test "Dupuit's textbook example comes out right" {
  run = [pipe(800.0, 500.0), pipe(500.0, 400.0), pipe(400.0, 300.0)]
  expect joined(run, "L / D^5") == pipe(1700.0, 371.8748)
}

type Length = Int where 1 <= it <= 1_000_000
type Diameter = Int where 10 <= it <= 3000
type Roughness = Int where 40 <= it <= 160
data Sample { centimetres: Length, diameter: Diameter, roughness: Roughness, minor_loss: u8 }

// Friction and minor losses in metres, at 10 litres a second, from the textbook's formulas.
fn head_losses(run: [Pipe]) -> (F64, F64) {
  var friction = 0.0, minor = 0.0
  for each in run {
    metres = each.diameter / 1000.0
    velocity = 0.01 / (3.14159 * metres * metres / 4.0)
    friction += 10.67 * each.length * (0.01 / each.roughness).pow(1.852) / metres.pow(4.871)
    minor += each.minor_loss * velocity * velocity / (2.0 * 9.81)
  }

  (friction, minor)
}

test "the new pipe loses as much head as the run did" (first: Sample, rest: List<Sample>) {
  run = ([first] + rest).map(sample => {
    pipe(
      F64(sample.centimetres) / 100.0,
      F64(sample.diameter),
      F64(sample.roughness),
      F64(sample.minor_loss),
    )
  })

  (friction, minor) = head_losses(run)
  (new_friction, new_minor) = head_losses([joined(run)])
  expect (new_friction - friction).abs() <= friction * 1.001e-5
  expect (new_minor - minor).abs() <= minor * 1e-6
}

test "a formula that can't be met is refused" {
  run = [pipe(10.0, 50.0, 100.0), pipe(20.0, 75.0)]
  expect joined(run, "L * (70 - D)") fails Unsolvable.bad_resistance(1)
  expect joined(run, "L / (D - 50)") fails Unsolvable.bad_resistance(0)
  expect joined(run, each("L / C", "L * C", "L * D")) fails Unsolvable.no_diameter
}

test "extreme sizes are solved or refused" (sizes: (F64, F64, F64, F64)) {
  run = [pipe(sizes.0.abs(), sizes.1.abs()), pipe(sizes.2.abs(), sizes.3.abs())]
  result = joined(run) catch Unsolvable(_) { return }
  expect is_positive(result.length) and is_positive(result.diameter)
}
