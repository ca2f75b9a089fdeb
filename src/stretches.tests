import decimal
import ./limits { Limits, ExactNumber }
import ./model { Model }

// Checks every stretch of a main of these lengths, whose junctions are listed from either end.
fn expect_same_survivors(lengths: [Text], is_reversed: Bool) {
  var text = "[JUNCTIONS]\n", nodes: List<Size> = List.filled_by(lengths.size + 1, at => at)
  for node in nodes { text.add("{node}\n") }
  if is_reversed { nodes.reverse() }
  text.add("[PIPES]\n")
  for at, length in lengths {
    text.add("{at} {nodes[at]} {nodes[at + 1]} {length} 160 140\n")
  }

  model = Model.parse(text)
  survey =
    Survey.of(model, Limits { distance: ExactNumber { number: decimal.Unbounded.of_int(0) } })
  pipes: List<Size> = List.filled_by(lengths.size, at => at)
  route = Stretch.whole(Chain { nodes, pipes }, 0, survey, _ => Extremes.empty()).route
  for start in 0..lengths.size {
    for end in start + 2..=lengths.size {
      var network = copy model.network
      for place in [start, end] { network.nodes[nodes[place]].is_kept = true }
      run = runs.find(network, []).first_where(run => run.pipes.has(start))
        else panic("the stretch is a run")
      expect route.survivor_between(start, end, network) == run.pipes[run.survivor]
    }
  }
}

type Tenths = Int where 1 <= it <= 6

test "a stretch is divided where the reduction would divide it" (
  lengths: [Tenths; 8],
  is_reversed: Bool,
) {
  expect_same_survivors(lengths.map(tenths => "0.{tenths}"), is_reversed)
}

// The middle junction is a ten-billionth of the run from halfway, where only rounding decides.
test "that's so even at the edge of a tie" {
  for scale in 1..200 {
    for offset in [-1, 1] {
      parts = [1_000_000_000, 4_000_000_000 + offset, 3_000_000_000 - offset, 2_000_000_000]
      for is_reversed in [false, true] {
        expect_same_survivors(parts.map(part => "{part * scale}e-7"), is_reversed)
      }
    }
  }
}
