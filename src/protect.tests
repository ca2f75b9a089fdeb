import ./inp { Invalid }

// Nodes and links share their names here, so that a mix-up between the two shows.
const base = "[JUNCTIONS]\n1\n2\n10\n[PIPES]\n1 1 2 5 50 140\n2 2 10 5 50 140\n10 10 1 5 50 140\n"

fn marked(sections: Str) -> Network {
  text = base + sections
  lines = inp.split_lines(text)
  var network = Network.from_lines(lines)
  mark_dependencies(edit network, lines, :utf8)
  network
}

fn kept(sections: Str) -> Text {
  network = marked(sections)
  nodes = network.nodes.filter(node => node.is_kept).map(node => "node {node.id}")
  links = network.links.filter(link => link.is_kept).map(link => "link {link.id}")
  (nodes + links).join(", ")
}

test "a control keeps what it names, and its numbers aren't taken for names" {
  expect kept("[CONTROLS]\nLINK 1 CLOSED IF NODE 2 ABOVE 10") == "node 2, link 1"
  expect kept("[CONTROLS]\npipe 1 open if junction 2 below 10") == "node 2, link 1"
  expect kept("[CONTROLS]\nLINK 1 CLOSED AT TIME 2\nLINK 2 OPEN AT CLOCKTIME 10 AM")
    == "link 1, link 2"
}

test "every clause of a rule keeps what it names" {
  rule = """
    [RULES]
    RULE 2
    IF JUNCTION 1 PRESSURE BELOW 2
    AND SYSTEM CLOCKTIME >= 2 AM
    or node 10 head above 2
    THEN PIPE 1 STATUS IS OPEN
    ELSE LINK 10 STATUS IS CLOSED
    PRIORITY 2
    """
  expect kept(rule) == "node 1, node 10, link 1, link 10"
  expect not marked(rule).nodes.any(node => node.refuses_demand)
}

test "a name that begins like a keyword doesn't make the next field a name" {
  expect kept("[VALVES]\nValve3 1 2\n[CONTROLS]\nLINK Valve3 10 AT TIME 2") == "link Valve3"
}

test "a rule that reads a junction's demand makes it refuse any more" {
  network = marked("[RULES]\nRULE A" + each("\n", " ") + "IF JUNCTION 2 DEMAND > 5")
  expect network.nodes.map(node => node.refuses_demand) == [false, true, false]
}

test "other sections keep what they depend on" {
  expect kept("[STATUS]\n1 Open\n2 Closed") == "link 2"
  expect kept("[STATUS]\n2 10 Closed") == "link 2, link 10"
  expect kept("[STATUS]\n0 1z Closed") == "link 1, link 10"
  expect kept("[EMITTERS]\n1 0\n2 0.4") == "node 2"
  expect kept("[LEAKAGE]\n1 0 0\n2 0 0.1\n10 1 0") == "link 2, link 10"
  expect kept("[SOURCES]\n10 MASS 2") == "node 10"
  expect kept("[REPORT]\nNodes 1 2\nLinks All\nLinks 10\nPage 1") == "node 1, node 2, link 10"
  expect kept("[OPTIONS]\nQuality Trace 2\nTrials 10") == "node 2"
  expect kept("[METERS]\nM7 2") == "node 2, link 2"
  expect kept("[TAGS]\nNODE 1 x\n[QUALITY]\n2 1\n[END]\n10") == ""
}

test "a status that isn't last is refused, unless a link has exactly that name" {
  status = each("OPEN", "Closed", "active")
  line = "[STATUS]\n2 {status} " + each("Closed", "for repair")
  message = "only a comment may follow the status {status}"
  expect marked(line) fails Invalid(problem) and problem == Invalid { line: 10, message }
  expect marked("{line}\n[PIPES]\nopen 1 2 5 50 140\nCLOSED 1 2 5 50 140") fails Invalid {
    line: 10,
    ..,
  }

  expect kept("{line}\n[PIPES]\n{status} 1 2 5 50 140") == "link 2, link {status}"
  expect kept("[STATUS]\n2 {status}2 Closed\n1 Open ;for now") == "link 2"
}

test "a control or a rule that can't be understood is refused" {
  (sections, message) = each(
    ("[CONTROLS]\nLINK 3 OPEN AT TIME 1", "there's no link 3"),
    ("[CONTROLS]\nLINK 1 OPEN IF NODE 3 ABOVE 1", "there's no node 3"),
    ("[CONTROLS]\nLINK 1 OPEN", "the node is missing"),
    ("[RULES]\nWHEN NODE 1 HEAD > 1", "a rule's clause can't begin with WHEN"),
    (
      "[RULES]\nIF METER 1 FLOW > 1",
      "a rule's clause has to be about a node, a link or the system",
    ),
  )
  expect marked(sections) fails Invalid(problem) and problem == Invalid { line: 10, message }
}
