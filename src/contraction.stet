// The one way in which a network gets smaller: a pipe shrinks to nothing, and the junction at one
// end of it merges into the junction at the other. Trimming a dead end does that to each of its
// pipes, and joining a run does it to all but one. The rules are proved here for any such steps, so
// the searches that propose them need no proofs. Which pipes may go is checked in plan.stet.
//
// The claims speak of paths by way of labels. Two nodes are connected by some links exactly when
// every labelling that agrees across each of those links gives the two the same label.
import ./network { Link, Node }

// Merges the junction into whatever is at the pipe's other end.
pub data Step { junction: Size, pipe: Size }

pub type Contraction {
  pub readonly home: List<Size>,  // what each node merged into, or itself if it remains
  pub readonly is_link_removed: List<Bool>,
}

pub fn Contraction.is_node_removed(self, node: Size) -> Bool { @home[node] != node }

// A link that remains now runs between the homes of its ends.
pub fn Contraction.ends(self, link: Link) -> (Size, Size) { (@home[link.from], @home[link.to]) }

// Panics if a step isn't allowed, since only a bug in a search could propose it.
pub fn contract(nodes: [Node], links: [Link], steps: [Step]) -> Contraction {
  require every link in links { link.from < nodes.size and link.to < nodes.size }

  claim fits(result, nodes, links)
  claim spares_protected(result, nodes, links)
  claim only_closes_gaps(result, links)

  // Just what the steps name is removed.
  claim every at, is_removed in result.is_link_removed { is_removed == takes(steps, at) }
  claim every node, target in result.home {
    if target != node {
      any step in steps { step.junction == node }
    }
  }

  var home: List<Size> = List.filled_by(nodes.size, node => node)
  var is_link_removed = List.filled(links.size, false)

  // Going backward, a junction's neighbour already has its final home. A node is settled once a
  // later step has used it, so an earlier step can't have removed it.
  var is_settled = List.filled(nodes.size, false)
  for step in reverse steps {
    invariant every node, target in home {
      target == node
        or (is_settled[node]
          and is_settled[target]
          and nodes[node].can_be_removed()
          and nodes[target].can_take_demand())
    }

    // The pipes removed so far lead from each node to its home.
    invariant every label: [Int] {
      if agrees_across(label, links, is_link_removed) {
        every node, target in home { label.get(target) == label.get(node) }
      }
    }

    pipe = links[step.pipe]
    neighbour = pipe.other_end(step.junction)
    is_allowed = pipe.can_be_removed()
      and (pipe.from == step.junction or pipe.to == step.junction)
      and nodes[step.junction].can_be_removed()
      and nodes[neighbour].can_take_demand()
      and not is_settled[step.junction]
    if not is_allowed { panic("a search proposed a step that isn't allowed") }

    home[step.junction] = home[neighbour]
    is_link_removed[step.pipe] = true
    is_settled[step.junction] = true
    is_settled[neighbour] = true
  }

  Contraction { home, is_link_removed }
}

// One of the steps removes this link.
pub spec fn takes(steps: [Step], link: Int) -> Bool {
  any step in steps { step.pipe == link }
}

// Every node's home is a node that remains.
pub spec fn fits(contraction: Contraction, nodes: [Node], links: [Link]) -> Bool {
  home = contraction.home
  home.size == nodes.size
    and contraction.is_link_removed.size == links.size
    and (every link in links { link.from < nodes.size and link.to < nodes.size })
    and every target in home { target < home.size and home[target] == target }
}

// Only unprotected junctions and pipes go, and a junction only merges into one that can take
// demand.
pub spec fn spares_protected(contraction: Contraction, nodes: [Node], links: [Link]) -> Bool {
  fits(contraction, nodes, links)
    and (every node, target in contraction.home {
      if target != node {
        nodes[node].kind == :junction
          and not nodes[node].is_kept
          and not nodes[node].refuses_demand
          and nodes[target].kind == :junction
          and not nodes[target].refuses_demand
      }
    })
    and every at, link in links {
      if contraction.is_link_removed[at] { link.kind is :pipe(_) and not link.is_kept }
    }
}

// Two nodes share a home exactly when removed pipes connect them.
pub spec fn only_closes_gaps(contraction: Contraction, links: [Link]) -> Bool {
  home = contraction.home
  (every at, link in links {
    if contraction.is_link_removed.get(at) == true { home.get(link.from) == home.get(link.to) }
  })
    and every label: [Int] {
      if agrees_across(label, links, contraction.is_link_removed) {
        every node, target in home { label.get(target) == label.get(node) }
      }
    }
}

// Both ends of each chosen link have the same label.
pub spec fn agrees_across(label: [Int], links: [Link], is_chosen: [Bool]) -> Bool {
  every at, link in links {
    if is_chosen.get(at) == true { label.get(link.from) == label.get(link.to) }
  }
}

// The same, for the chosen links that remain, between their new ends.
spec fn agrees_after(label: [Int], links: [Link], is_chosen: [Bool], after: Contraction) -> Bool {
  every at, link in links {
    if is_chosen.get(at) == true and not after.is_link_removed[at] {
      label.get(after.ends(link).0) == label.get(after.ends(link).1)
    }
  }
}

// Whichever of the remaining links are shut, two nodes that remain are connected afterward exactly
// when they were before. The first claim says that no connection is gained, and the second that
// none is lost.
pub proof fn connections_are_kept(
  nodes: [Node],
  links: [Link],
  after: Contraction,
  is_open: [Bool],
  label: [Int],
) {
  require fits(after, nodes, links), only_closes_gaps(after, links)
  require is_open.size == links.size, label.size == nodes.size
  require every at, is_removed in after.is_link_removed {
    if is_removed { is_open[at] }
  }

  claim if agrees_across(label, links, is_open) { agrees_after(label, links, is_open, after) }
  claim if agrees_after(label, links, is_open, after) {
    agrees_across(after.home.map(target => label[target]), links, is_open)
  }
}
