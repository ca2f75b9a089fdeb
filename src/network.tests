import ./inp { Invalid }

fn network_of(text: Str) -> Network { Network.from_lines(inp.split_lines(text)) }

fn with_pipe(line: Str) -> Network { network_of("[JUNCTIONS]\nA\nB\n[PIPES]\n{line}") }

test "sections may come in any order, and a node and a link may share a name" {
  network =
    network_of("[PUMPS]\n1 R 1\n[VALVES]\nV 1 T\n[TANKS]\nT\n[JUNCTIONS]\n1\n[RESERVOIRS]\nR")
  expect network.nodes.map(node => node.kind) == [:tank, :junction, :reservoir]
  expect network.links == [
    Link { id: "1", from: 2, to: 1, kind: :pump },
    Link { id: "V", from: 1, to: 0, kind: :valve },
  ]
}

test "a pipe's minor loss and status are both optional" {
  (ending, minor_loss, status, is_kept) = each(
    ("", 0.0, Status.open, false),
    ("0.5", 0.5, Status.open, false),
    ("open", 0.0, Status.open, false),
    ("CV", 0.0, Status.check_valve, true),
    ("2 Open", 2.0, Status.open, false),
    ("2 Closed", 2.0, Status.closed, true),
  )
  pipe = Pipe { length: 10.0, diameter: 75.0, roughness: 140.0, minor_loss }
  expect with_pipe("P A B 10 75 140 {ending}").links
    == [Link { id: "P", from: 0, to: 1, kind: :pipe(pipe), status, is_kept }]
}

test "a bad pipe is refused" {
  (line, message) = each(
    ("P A C 10 75 140", "there's no node C"),
    ("P A a 10 75 140", "there's no node a"),
    ("P A A 10 75 140", "link P starts and ends at the same node"),
    ("P A B 10 75", "the roughness is missing"),
    ("P A B 0 75 140", "a pipe's length and diameter have to be above 0"),
    ("P A B 10 -75 140", "a pipe's length and diameter have to be above 0"),
    ("P A B 10 nan 140", "the diameter isn't a number: nan"),
    ("P A B 10 75 140 -1", "a pipe's roughness and minor loss can't be negative"),
    ("P A B 10 75 140 0 Shut", "a pipe's status has to be Open, Closed or CV"),
  )
  expect with_pipe(line) fails Invalid(problem) and problem == Invalid { line: 5, message }
}

test "a name can't be used twice" {
  expect network_of("[JUNCTIONS]\nA\n[TANKS]\nA") fails Invalid {
    line: 4,
    message: "there's already a node A",
  }

  expect with_pipe("P A B 10 75 140\n[PUMPS]\nP A B") fails Invalid {
    line: 7,
    message: "there's already a link P",
  }
}
