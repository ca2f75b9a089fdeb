// What a plan does to a model's connections, pipes and demands.
import ./contraction { Contraction, takes }
import ./demand_map { Move }
import ./demands { Demand }
import ./equivalent
import ./formula { Formula }
import ./link_ends
import ./network { Link, Network, Node, Pipe }
import ./plan { Plan, joins_unbranched_runs, trims_small_dead_ends }

pub type Reduction {
  pub readonly contraction: Contraction,
  pub readonly joined: Map<Size, Pipe>,  // the new sizes of each pipe that now stands for a run
  pub readonly demands: List<Demand>,
  pub readonly moves: List<Move>,  // the rows of the map
}

// Panics if the plan isn't sound, since only a bug in a search could propose it.
pub fn reduce(network: Network, before: [Demand], plan: Plan, formula: Formula) -> Reduction {
  require every demand in before { demand.junction < network.nodes.size }

  // Only small dead ends are trimmed, and each run's resistance goes whole into one pipe.
  claim trims_small_dead_ends(plan, network.links), joins_unbranched_runs(plan, network.links)
  claim if succeeds {
    equivalent.has_joined_sizes(result.joined, plan.runs, network.links, formula)
  }

  // No other link is removed, or has an end moved.
  claim if succeeds { removes_just_the_plan(result.contraction, plan) }
  claim if succeeds {
    link_ends.are_as_planned(result.contraction, plan, network.links)
  }

  claim if succeeds {
    contraction.spares_protected(result.contraction, network.nodes, network.links)
      and contraction.only_closes_gaps(result.contraction, network.links)
  }

  // Each pattern's total is unchanged in the whole network, and in each part of it that pumps,
  // valves and protected pipes cut off.
  claim every pattern: Text, is_inside: [Bool] {
    if succeeds and is_zone(is_inside, network.nodes, network.links) {
      demands.total(result.demands, pattern, is_inside) == demands.total(before, pattern, is_inside)
    }
  }

  // Each demand goes to its junction's home.
  claim if succeeds {
    every pattern: Text, is_inside: [Bool] {
      demands.total(result.demands, pattern, is_inside) == before.sum(demand => {
        demands.share(demand, result.contraction.home[demand.junction], pattern, is_inside)
      })
    }
  }

  // So do its pattern and its category, which totals wouldn't show of a placeholder.
  claim if succeeds {
    every demand in before {
      demands.has_entry_like(result.demands, demand, result.contraction.home[demand.junction])
    }
  }

  // No demand is left at a junction that's gone.
  claim if succeeds {
    every demand in result.demands {
      result.contraction.home.get(demand.junction) == demand.junction
    }
  }

  // The map lists just the removed junctions, and explains the whole change in demand at any set of
  // junctions.
  claim if succeeds {
    demand_map.lists_removed_junctions(result.moves, result.contraction.home)
  }

  claim if succeeds {
    every pattern: Text, is_inside: [Bool] {
      demands.total(result.demands, pattern, is_inside)
        == demands.total(before, pattern, is_inside)
          - demand_map.taken_from(result.moves, pattern, is_inside)
          + demand_map.brought_to(result.moves, pattern, is_inside)
    }
  }

  if not plan.is_sound(network) { panic("a search proposed a plan that isn't sound") }
  nodes = network.nodes
  links = network.links
  steps = plan.steps()
  after = contraction.contract(nodes, links, steps)
  proof link_ends.follow_the_plan(after, plan, steps, nodes, links)
  prove every is_inside: [Bool] {
    if is_zone(is_inside, nodes, links) {
      every node, target in after.home { is_inside[target] == is_inside[node] }
    }
  } by {
    stays_in_zone(nodes, links, after, is_inside)
  }

  joined = equivalent.join(network, plan.runs, formula)
  Reduction {
    contraction: after,
    joined,
    demands: demands.gather(before, after.home),
    moves: demand_map.list_moves(before, after.home),
  }
}

// A link is removed exactly when it's trimmed, or is in a run and isn't the survivor.
spec fn removes_just_the_plan(after: Contraction, plan: Plan) -> Bool {
  every link, is_removed in after.is_link_removed {
    is_removed
      == (takes(plan.trimmed, link) or any run in plan.runs {
        any at, pipe in run.pipes { pipe == link and at != run.survivor }
      })
  }
}

// A set of nodes that no ordinary pipe leads out of.
spec fn is_zone(is_inside: [Bool], nodes: [Node], links: [Link]) -> Bool {
  is_inside.size == nodes.size and every link in links {
    if link.kind is :pipe(_) and not link.is_kept {
      is_inside.get(link.from) == is_inside.get(link.to)
    }
  }
}

proof fn stays_in_zone(nodes: [Node], links: [Link], after: Contraction, is_inside: [Bool]) {
  require contraction.spares_protected(after, nodes, links)
  require contraction.only_closes_gaps(after, links)

  claim if is_zone(is_inside, nodes, links) {
    every node, target in after.home { is_inside[target] == is_inside[node] }
  }

  if is_zone(is_inside, nodes, links) {
    spec label = is_inside.map(inside => if inside { 1 } else { 0 })
    prove contraction.agrees_across(label, links, after.is_link_removed)
    prove every node, target in after.home { label.get(target) == label.get(node) }
  }
}
