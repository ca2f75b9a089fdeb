import sim
import tasks
import ./network { Pipe }

const nodes: List<Node> = [
  Node { id: "tank", kind: :tank },
  Node { id: "a", kind: :junction },
  Node { id: "b", kind: :junction },
  Node { id: "c", kind: :junction },
  Node { id: "d", kind: :junction },
]

fn pipe_between(from: Size, to: Size) -> Link {
  Link { id: "", from, to, kind: :pipe(Pipe { length: 1.0, diameter: 1.0, roughness: 1.0 }) }
}

// tank - a - b - c - pump - d
fn links() -> List<Link> {
  pump = Link { id: "", from: 3, to: 4, kind: :pump }
  [pipe_between(0, 1), pipe_between(1, 2), pipe_between(3, 2), pump]
}

test "a junction follows its neighbour into a later merge" {
  after = contract(nodes, links(), [Step { junction: 3, pipe: 2 }, Step { junction: 2, pipe: 1 }])
  expect after.home == [0, 1, 1, 1, 4]
  expect after.is_link_removed == [false, true, true, false]
  expect after.ends(links()[3]) == (1, 4)
}

test "a step that isn't allowed panics" {
  steps: List<Step> = each(
    [Step { junction: 0, pipe: 0 }],                                 // removes a tank
    [Step { junction: 1, pipe: 0 }],                                 // gives a tank demand
    [Step { junction: 4, pipe: 3 }],                                 // crosses a pump
    [Step { junction: 4, pipe: 1 }],                                 // jumps to a pipe elsewhere
    [Step { junction: 2, pipe: 1 }, Step { junction: 3, pipe: 2 }],  // merges into what's gone
  )
  sim.allow_panics(1)
  expect tasks.isolated(() => contract(nodes, links(), steps)) fails tasks.StopReport(_)
}
