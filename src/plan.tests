import ./model { Model }
import ./helpers/sketch

fn node_named(network: Network, id: Str) -> Size {
  network.node_by_id.get(id) else panic("no {id}")
}

fn link_named(network: Network, id: Str) -> Size {
  network.link_by_id.get(id) else panic("no {id}")
}

fn run_named(network: Network, word: Str) -> Run {
  ids = word.split('-').list()
  pipes = List.filled_by(ids.size - 1, at => {
    network.link_by_id.get("{ids[at]}{ids[at + 1]}")
      else link_named(network, "{ids[at + 1]}{ids[at]}")
  })

  Run { nodes: ids.map(id => node_named(network, id)), pipes, survivor: 0 }
}

// Each word of `trimmed` is a junction and its pipe, such as "c/bc".
// Each word of `joined` is a run, such as "a-b-c", whose first pipe survives.
fn is_sound(links: Str, trimmed: Str, joined: Str = "", more: Str = "") -> Bool {
  text = sketch.model_text(links, more)
  network = Model.parse(text).network
  steps = trimmed.words().map(word => {
    Step { junction: node_named(network, word[..1]), pipe: link_named(network, word[2..]) }
  })

  pipe_runs = joined.words().map(word => run_named(network, word))
  Plan { trimmed: steps, max_diameter: 100.0, runs: pipe_runs }.is_sound(network)
}

test "a branch may be trimmed from its tips inward" {
  expect is_sound("R-a a-b/100 b-c d-b", "c/bc d/db b/ab")
}

test "a pipe that isn't a small dead end may not be trimmed" {
  (links, trimmed) = each(
    ("R-a a-b/100.1", "b/ab"),  // too wide
    ("R-a a>b", "b/ab"),        // a pump
    ("a-b b-c c-a", "b/ab"),    // in a loop
    ("a-b b-a", "b/ab"),        // beside another
    ("a-b b>c", "b/ab"),        // on the way to a pump
    ("a-b b-c", "b/ab c/bc"),   // before what hangs from it
    ("a-b c-d", "b/ab b/cd"),   // somewhere else
  )
  expect not is_sound(links, trimmed)
}

test "pipes in series may be joined, once what branches from them is trimmed" {
  expect is_sound("a-b c-b c-d d-e b-x", "x/bx", "a-b-c c-d-e")
}

test "a run that isn't in series may not be joined" {
  (links, trimmed, joined) = each(
    ("a-b b-c b-x", "", "a-b-c"),        // past a branch
    ("a-b b-c x>b", "", "a-b-c"),        // past a pump
    ("a-b b>c", "", "a-b-c"),            // through a pump
    ("a-b b-c", "c/bc", "a-b-c"),        // through what's trimmed
    ("a-b b-c c-d", "", "a-b-c b-c-d"),  // with a pipe in two runs
    ("a-b", "", "a-b-a"),                // with a pipe in one run twice
    ("b-a b-c", "", "a-b-c"),            // against the way that its survivor points
  )
  expect not is_sound(links, trimmed, joined)
}

test "a protected pipe may not be resized" {
  expect not is_sound("a-b b-c", "", "a-b-c", "[STATUS]\nab Closed")
}

test "a run's pipes have to lie between its nodes" {
  text = sketch.model_text("a-b b-c x-y")
  network = Model.parse(text).network
  var run = run_named(network, "a-b-c")
  run.nodes[each(0, 2)] = node_named(network, "x")
  expect not Plan { trimmed: [], max_diameter: 0.0, runs: [run] }.is_sound(network)
}
