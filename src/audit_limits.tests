import ./limits { Limits, ExactNumber }
import ./model { Model }
import ./plan { Plan }

// Tip is trimmed to Mid, which then goes along the run to West: 3 below Tip, and 12 from it.
const text = """
  [JUNCTIONS]
  West 10
  Mid 12
  East 10
  Tip 13 2
  Far 10
  [PIPES]
  1 West Mid 5 8 140
  2 Mid East 50 8 140
  3 Mid Tip 7 2 140
  4 West Far 900 2 140
  """

fn passes(demand: Str, height: Str, distance: Str, home: [Size] = [0, 0, 2, 0, 0]) -> Bool {
  model = Model.parse(text)
  given = Limits {
    demand: ExactNumber.read(demand),
    height: ExactNumber.read(height),
    distance: ExactNumber.read(distance),
  }

  are_met(Survey.of(model, given), model.network.links, Plan.find(model.network, 4.0).steps(), home)
}

test "each limit is measured to where a junction finally went" {
  expect passes("2", "3", "12")
  expect not passes("1.9", "3", "12")
  expect not passes("2", "2.9", "12")
  expect not passes("2", "3", "11.9")
}

test "the merges have to lead to the home" { expect not passes("2", "3", "12", [0, 0, 2, 2, 0]) }
