// Marks the nodes and links that the rest of the model depends on, so that they're kept.
import ./encoding { Charset }
import ./inp { Line }
import ./network { Network }
import ./statuses

pub fn mark_dependencies(edit network: Network, lines: [Line], charset: Charset) {
  claim if succeeds { keeps_what_is_controlled(network, lines) }

  for line in lines { mark_line(edit network, line, charset) }
}

fn mark_line(edit network: Network, line: Line, charset: Charset) {
  claim only_gains_marks(old network, network)
  claim if succeeds {
    keeps_subjects(network, line) and keeps_all_named(network, line)
  }

  if line.fields.is_empty() { return }
  match line.section {
    :controls => {
      mark_control(edit network, line)
      mark_other_clauses(edit network, line)
    }
    :rules => {
      mark_rule_clause(edit network, line)
      mark_other_clauses(edit network, line)
    }
    :status => mark_status(edit network, line, charset)
    :sources => keep_node(edit network, line, 0)
    :emitters => if line.float(1, "emitter coefficient") != 0.0 { keep_node(edit network, line, 0) }
    :leakage => if line.float(1, "leak area") != 0.0 or line.float(2, "leak expansion") != 0.0 {
      keep_link(edit network, line, 0)
    }
    :report => mark_report(edit network, line)
    :options => if line.has_keyword(0, "QUAL") and line.has_keyword(1, "TRACE") {
      keep_node(edit network, line, 2)
    }

    // EPANET shortens keywords, so it may take this junction's line in [DEMANDS] for MULTIPLY.
    :junctions => if line.has_keyword(0, "MULT") {
      node = network.node_in(line, 0)
      network.nodes[node].refuses_demand = true
    }

    // There's no telling how to update such a section, so nothing that it might name is removed.
    :unknown => for word in line.fields { _ = keep_named(edit network, word) }

    // These lines can go along with what they describe.
    :pipes | :demands | :quality | :reactions => {}
    :tags | :coordinates | :vertices | :labels => {}

    // These name nothing that could be removed.
    :reservoirs | :tanks | :pumps | :valves | :energy | :mixing => {}
    :title | :patterns | :curves | :times | :backdrop | :end => {}
  }
}

// Keeps whatever is linked to a node that can't take demand, once all of those have been marked.
pub fn mark_neighbours(edit network: Network) {
  claim only_gains_marks(old network, network)
  claim has_takers_all_round(network)

  for link in network.links {
    if not network.nodes[link.from].can_take_demand() { network.nodes[link.to].is_kept = true }
    if not network.nodes[link.to].can_take_demand() { network.nodes[link.from].is_kept = true }
  }
}

// Keeps the node and the link with this name, and returns whether there is either.
pub fn keep_named(edit network: Network, id: Str) -> Bool {
  claim only_gains_marks(old network, network)
  claim if has_takers_all_round(old network) { has_takers_all_round(network) }

  if network.node_by_id.get(id) is some(node) { network.nodes[node].is_kept = true }
  if network.link_by_id.get(id) is some(link) { network.links[link].is_kept = true }
  network.node_by_id.has(id) or network.link_by_id.has(id)
}

// A link of the same name isn't affected.
pub fn keep_junction(edit network: Network, junction: Size) {
  claim only_gains_marks(old network, network)
  claim if has_takers_all_round(old network) { has_takers_all_round(network) }

  network.nodes[junction].is_kept = true
}

fn keep_node(edit network: Network, line: Line, at: Int) {
  node = network.node_in(line, at)
  network.nodes[node].is_kept = true
}

fn keep_link(edit network: Network, line: Line, at: Int) {
  link = network.link_in(line, at)
  network.links[link].is_kept = true
}

// LINK id setting IF NODE id ABOVE|BELOW value, or LINK id setting AT TIME|CLOCKTIME time.
fn mark_control(edit network: Network, line: Line) {
  keep_link(edit network, line, 1)
  if not line.has_any_keyword(4, ["TIME", "CLOCKTIME"]) { keep_node(edit network, line, 5) }
}

// A clause such as IF TANK 1 LEVEL ABOVE 4, or THEN PIPE 12 STATUS IS CLOSED.
fn mark_rule_clause(edit network: Network, line: Line) {
  if line.has_any_keyword(0, ["RULE", "PRIORITY", "DISABLED", "ENABLED"]) { return }
  if not line.has_any_keyword(0, ["IF", "AND", "OR", "THEN", "ELSE"]) {
    fail line.invalid("a rule's clause can't begin with {line.fields[0]}")
  }

  if line.has_any_keyword(1, ["NODE", "JUNC", "RESER", "TANK"]) {
    keep_watched_node(edit network, line, 2)
  } else if line.has_any_keyword(1, ["LINK", "PIPE", "PUMP", "VALVE"]) {
    keep_link(edit network, line, 2)
  } else if not line.has_keyword(1, "SYST") {
    fail line.invalid("a rule's clause has to be about a node, a link or the system")
  }
}

// EPANET has one clause to a line, but a person may write more, and what those name stays too. Only
// a whole word counts here, so that the setting of a valve called Valve3 isn't taken for a name.
fn mark_other_clauses(edit network: Network, line: Line) {
  claim only_gains_marks(old network, network)
  claim if succeeds { keeps_all_named(network, line) }

  for at, id in line.fields {
    invariant every earlier in 1..at { keeps_named_at(network, line, earlier) }

    if line.has_any_word(at - 1, ["NODE", "JUNCTION", "RESERVOIR", "TANK"])
        and network.node_by_id.has(id) {
      keep_watched_node(edit network, line, at)
    }

    if line.has_any_word(at - 1, ["LINK", "PIPE", "PUMP", "VALVE"]) and network.link_by_id.has(id) {
      keep_link(edit network, line, at)
    }
  }
}

// The field after the node's name says what's read from it.
fn keep_watched_node(edit network: Network, line: Line, at: Int) {
  node = network.node_in(line, at)
  network.nodes[node].is_kept = true

  // With a neighbour's demand added, the rule would fire at different times.
  if line.has_keyword(at + 1, "DEMA") { network.nodes[node].refuses_demand = true }
}

fn mark_status(edit network: Network, line: Line, charset: Charset) {
  claim only_gains_marks(old network, network)

  held = statuses.held_by(line, network, charset)
  if held.link is some(link) { network.links[link].is_kept = true }
  if held.range is some(range) {
    for edit link in network.links {
      if range.has(link.id) { link.is_kept = true }
    }
  }
}

// NODES or LINKS, and then ALL, NONE or a list of names.
fn mark_report(edit network: Network, line: Line) {
  claim only_gains_marks(old network, network)

  for id in line.fields[1..] {
    if line.has_keyword(0, "NODE") and network.node_by_id.get(id) is some(node) {
      network.nodes[node].is_kept = true
    }

    if line.has_keyword(0, "LINK") and network.link_by_id.get(id) is some(link) {
      network.links[link].is_kept = true
    }
  }
}

// Whichever way a junction that may be removed is left, the next node can take its demand. So both
// ends of any run can, and demand never has to go to the farther one.
pub spec fn has_takers_all_round(network: Network) -> Bool {
  every link in network.links {
    network.nodes.get(link.from) is some(from)
      and network.nodes.get(link.to) is some(to)
      and (not from.can_be_removed() or to.can_take_demand())
      and (not to.can_be_removed() or from.can_take_demand())
  }
}

// Every node and link that a control or a rule names is marked to be kept.
pub spec fn keeps_what_is_controlled(network: Network, lines: [Line]) -> Bool {
  every line in lines {
    keeps_subjects(network, line) and keeps_all_named(network, line)
  }
}

// Wherever it is on the line, a name that follows a word such as JUNCTION or PIPE counts.
spec fn keeps_all_named(network: Network, line: Line) -> Bool {
  line.section is not (:controls | :rules)
    or every at in 1..line.fields.size { keeps_named_at(network, line, at) }
}

spec fn keeps_named_at(network: Network, line: Line, at: Int) -> Bool {
  some(id) = line.fields.get(at) else return true
  names_node = line.has_any_word(at - 1, ["NODE", "JUNCTION", "RESERVOIR", "TANK"])
    and network.node_by_id.has(id)
  names_link =
    line.has_any_word(at - 1, ["LINK", "PIPE", "PUMP", "VALVE"]) and network.link_by_id.has(id)
  (not names_node or is_node_kept(network, line, at))
    and (not names_link or is_link_kept(network, line, at))
}

spec fn keeps_subjects(network: Network, line: Line) -> Bool {
  if line.fields.is_empty() { return true }
  if line.section == :controls {
    return is_link_kept(network, line, 1)
      and (line.has_any_keyword(4, ["TIME", "CLOCKTIME"]) or is_node_kept(network, line, 5))
  }

  if line.section != :rules
      or line.has_any_keyword(0, ["RULE", "PRIORITY", "DISABLED", "ENABLED"]) {
    return true
  }

  if line.has_any_keyword(1, ["NODE", "JUNC", "RESER", "TANK"]) {
    return is_node_kept(network, line, 2)
  }

  line.has_keyword(1, "SYST") or is_link_kept(network, line, 2)
}

spec fn is_node_kept(network: Network, line: Line, at: Int) -> Bool {
  line.fields.get(at) is some(id)
    and network.node_by_id.get(id) is some(node)
    and network.nodes.get(node) is some(found)
    and found.is_kept
}

spec fn is_link_kept(network: Network, line: Line, at: Int) -> Bool {
  line.fields.get(at) is some(id)
    and network.link_by_id.get(id) is some(link)
    and network.links.get(link) is some(found)
    and found.is_kept
}

// No mark is ever taken back.
pub spec fn only_gains_marks(before: Network, after: Network) -> Bool {
  identical(after.node_by_id, before.node_by_id)
    and identical(after.link_by_id, before.link_by_id)
    and after.nodes.size == before.nodes.size
    and after.links.size == before.links.size
    and (every at, node in before.nodes { not node.is_kept or after.nodes[at].is_kept })
    and (every at, node in before.nodes {
      not node.refuses_demand or after.nodes[at].refuses_demand
    })
    and every at, link in before.links { not link.is_kept or after.links[at].is_kept }
}
