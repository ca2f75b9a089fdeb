import ./dead_ends
import ./reduction as reducing
import ./sketch

// Audits a text that's meant to be the original without its dead ends.
fn is_accepted(original_text: Str, written: Str) -> Bool {
  original = Model.parse(original_text)
  network = original.network
  steps = dead_ends.find(network, 100.0)
  reduced = reducing.reduce(network.nodes, network.links, original.demands.entries, steps)
  is_faithful(Model.parse(written), original, reduced, Map())
}

// Audits a text that's meant to be R-a, a pump to b, and b-c, once c has been trimmed.
fn accepts(links: Str, demands: Str) -> Bool {
  is_accepted(
    sketch.model_text("R-a a>b b-c", "[DEMANDS]\nb 0.25 day\nc 0.75 day"),
    sketch.model_text(links, "[DEMANDS]\n{demands}"),
  )
}

test "the right text passes" { expect accepts("R-a a>b", "b 1 day") }

test "a wrong demand is caught" {
  wrong = each("", "b 1", "a 1 day", "b 1.00000000000000000001 day", "b 1 day\nb 1 night")
  expect not accepts("R-a a>b", wrong)
}

test "a wrong node or link is caught" {
  wrong = each("R-a a>b b-c", "R-a a-b", "R-a/75 a>b", "R-a b>a", "T-a a>b", "a>b")
  expect not accepts(wrong, "b 1 day")
}

test "a pipe whose status has changed is caught" {
  (before, after) = (each("Open", "Closed", "CV"), each("Open", "Closed", "CV"))
  model = sketch.model_text("R-a", "[PIPES]\n1 a T 9 50 140 0")
  expect is_accepted("{model} {before}", "{model} {after}") == (before == after)
}
