// What the searches propose, and the check that it only removes pipes that may go. A merge alone
// could shrink any ordinary pipe to nothing, even a main in a loop.
import ./contraction { Step }
import ./dead_ends
import ./network { Link, Network }
import ./runs { Run }

pub data Plan { trimmed: List<Step>, max_diameter: F64, runs: List<Run> }

pub fn Plan.find(network: Network, max_diameter: F64) -> Plan {
  trimmed = dead_ends.find(network, max_diameter)
  Plan { trimmed, max_diameter, runs: runs.find(network, trimmed) }
}

pub fn Plan.steps(self) -> List<Step> { @trimmed + @runs.flat_map(run => run.steps()) }

pub fn Plan.is_sound(self, network: Network) -> Bool {
  claim if result { trims_small_dead_ends(self, network.links) }

  links_at = network.links_at_nodes()
  var is_trimmed = List.filled(network.links.size, false)
  for turn, step in @trimmed {
    invariant is_trimmed.size == network.links.size
    invariant every at, is_gone in is_trimmed { is_gone == takes(@trimmed[..turn], at) }
    invariant every earlier in 0..turn { is_small_dead_end(self, earlier, network.links) }

    link = network.links[step.pipe]
    if not (link.kind is :pipe(pipe) and pipe.diameter <= @max_diameter) { return false }
    if link.from != step.junction and link.to != step.junction { return false }
    is_trimmed[step.pipe] = true
    if not links_at[step.junction].all(at => is_trimmed[at]) { return false }
  }

  true
}

pub spec fn trims_small_dead_ends(plan: Plan, links: [Link]) -> Bool {
  every turn in 0..plan.trimmed.size { is_small_dead_end(plan, turn, links) }
}

// By its turn, the step's pipe is the only link that its junction has left.
pub spec fn is_small_dead_end(plan: Plan, turn: Int, links: [Link]) -> Bool {
  plan.trimmed.get(turn) is some(step)
    and links.get(step.pipe) is some(link)
    and (link.kind is :pipe(pipe) and pipe.diameter <= plan.max_diameter)
    and touches(link, step.junction)
    and every at, other in links {
      if touches(other, step.junction) { takes(plan.trimmed[..turn + 1], at) }
    }
}

pub spec fn touches(link: Link, node: Int) -> Bool { link.from == node or link.to == node }

pub spec fn takes(steps: [Step], link: Int) -> Bool {
  any step in steps { step.pipe == link }
}

// No trimmed pipe is in a loop, or on any route between two nodes that weren't trimmed. The links
// of a loop or such a route never meet a trimmed junction just once, and that's all that's assumed.
pub proof fn no_route_is_cut(plan: Plan, links: [Link], is_on_route: [Bool], turn: Int) {
  require trims_small_dead_ends(plan, links), 0 <= turn < plan.trimmed.size
  require every step in plan.trimmed {
    if is_on_route.get(step.pipe) == true {
      any at, link in links {
        at != step.pipe and is_on_route.get(at) == true and touches(link, step.junction)
      }
    }
  }

  claim is_on_route.get(plan.trimmed[turn].pipe) != true
  decreases turn

  prove every earlier in 0..turn { is_on_route.get(plan.trimmed[earlier].pipe) != true } by {
    no_route_is_cut(plan, links, is_on_route, earlier)
  }

  prove is_small_dead_end(plan, turn, links)
}
