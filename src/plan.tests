import ./model { Model }
import ./sketch

fn network_of(links: Str) -> Network {
  text = sketch.model_text(links)
  Model.parse(text).network
}

fn node_named(network: Network, id: Str) -> Size {
  network.node_by_id.get(id) else panic("no {id}")
}

fn link_named(network: Network, id: Str) -> Size {
  network.link_by_id.get(id) else panic("no {id}")
}

// Each word of `trimmed` is a junction and its pipe, such as "c/bc".
fn is_sound(links: Str, trimmed: Str) -> Bool {
  network = network_of(links)
  steps = trimmed.words().map(word => {
    Step { junction: node_named(network, word[..1]), pipe: link_named(network, word[2..]) }
  })

  Plan { trimmed: steps, max_diameter: 100.0, runs: [] }.is_sound(network)
}

test "a branch may be trimmed from its tips inward" {
  expect is_sound("R-a a-b/100 b-c d-b", "c/bc d/db b/ab")
}

test "a pipe that isn't a small dead end may not be trimmed" {
  (links, trimmed) = each(
    ("R-a a-b/100.1", "b/ab"),  // too wide
    ("R-a a>b", "b/ab"),        // a pump
    ("a-b b-c c-a", "b/ab"),    // in a loop
    ("a-b b-a", "b/ab"),        // beside another
    ("a-b b>c", "b/ab"),        // on the way to a pump
    ("a-b b-c", "b/ab c/bc"),   // before what hangs from it
    ("a-b c-d", "b/ab b/cd"),   // somewhere else
  )
  expect not is_sound(links, trimmed)
}
